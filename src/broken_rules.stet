// Tells an author which rule a body's HTML broke. HTML is checked a stretch at a time, so a tag
// that goes on to an address's next line, or that's meant to be a link, only looks unclosed there.
// Telling those apart takes the rest of the body. Nothing here decides what's refused.
import ./anchors
import ./markup
import ./open_markup { Finding }
import ./tokens { Gap, Problem }

// Each finding may take a pass over the body.
pub fn explain(findings: [Finding], body: Str) -> List<Problem> {
  if findings.is_empty() { return [] }

  gaps = tokens.find_gaps(body, :html) catch _ { panic("the body has been parsed") }
  findings.map(finding => {
    complaint: Text = match finding.flaw {
      :ambiguous => "can be read in more than one way"
      :forbidden(rule) => "breaks a rule: {rule}"
      :unclosed => match rule_for(finding, body, gaps) {
        some(rule) => "breaks a rule: {rule}"
        none => "must be closed before the next tag in braces"
      }
    }

    Problem { at: finding.at, message: "the HTML that begins {finding.opening} {complaint}" }
  })
}

// Returns none if the HTML only has to be closed.
fn rule_for(finding: Finding, body: Str, gaps: [Gap]) -> Text? {
  next = gaps.partition_point(gap => gap.at <= finding.at)
  html = body[finding.at..gaps.get(next)?.at else body.size]

  // A plural's form ends inside its own tag.
  if gaps[..next].last() is some(gap) and html.size > gap.after.size { return none }
  anchors.broken_rule(html, gaps[next..], finding.is_in_address) else one_line_rule(html)
}

// Only an address line's end can cut short HTML that's closed before the next tag in braces.
fn one_line_rule(html: Str) -> Text? {
  what: Text = match markup.first_kind(html) {
    :text | :unclosed => return none
    :forbidden(rule) => return rule
    :start_tag(_) | :end_tag(_) | :declaration => "an HTML tag"
    :comment => "a comment"
    :raw_element(name, _) => "all from <{name}> to </{name}>"
    :cdata(_) => "a CDATA section"
  }

  "{what} in an address must be on one line"
}
