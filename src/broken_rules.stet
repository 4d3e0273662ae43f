// Tells an author which rule a body's HTML broke. HTML is checked a stretch at a time, so a tag
// that goes on to an address's next line, or that's meant to be a link, only looks unclosed there.
// Telling those apart takes the rest of the body. Nothing here decides what's refused.
import ./anchors
import ./markup
import ./tokens { Gap }

// Returns the rule that's broken by the HTML that begins at `at`, or none if it only has to be
// closed. `gaps` has the body's tags in braces.
pub fn find(body: Str, gaps: [Gap], at: Size, is_in_address: Bool) -> Text? {
  next = gaps.partition_point(gap => gap.at <= at)
  html = body[at..gaps.get(next)?.at else body.size]

  // HTML in a plural's form ends there, before the wording that follows its tag.
  if gaps[..next].last() is some(gap) and html.size > gap.after.size { return none }
  anchors.broken_rule(html, gaps[next..], is_in_address) else one_line_rule(html)
}

// Only an address line's end can cut short HTML that's closed before the next tag in braces.
fn one_line_rule(html: Str) -> Text? {
  what: Text = match markup.first_kind(html) {
    :text | :unclosed => return none
    :forbidden(rule) => return rule
    :start_tag(_) | :end_tag(_) | :declaration => "an HTML tag"
    :comment => "a comment"
    :raw_element(name, _) => "all from <{name}> to </{name}>"
    :cdata(_) => "a CDATA section"
  }

  "{what} in an address must be on one line"
}
