// Tells an author which rule a body's HTML broke. HTML is checked a stretch at a time, so a tag
// that goes on to an address's next line, or that's meant to be a link, only looks unclosed there.
// Telling those apart takes the rest of the body. Nothing here decides what's refused.
import ./markup
import ./open_markup { Finding }
import ./tokens { Problem, Token }

// A body's HTML, with a mark for each tag in braces, and no other brace. `starts` has where each
// token begins in `text`.
type Outline { tokens: List<Token>, text: Text, starts: List<Size> }

const value_mark = `{`
const other_mark = ` } `  // The spaces keep it out of an element's or an attribute's name.
const marks = ascii_set(`{}`)

const no_other_tag = "a link's <a> can't have another tag in braces"

// Each finding may take a pass over the body.
pub fn explain(findings: [Finding], body: Str) -> List<Problem> {
  if findings.is_empty() { return [] }

  outline = Outline(body)
  findings.map(finding => {
    complaint: Text = match finding.flaw {
      :ambiguous => "can be read in more than one way"
      :forbidden(rule) => "breaks a rule: {rule}"
      :unclosed => match outline.rule_for(finding) {
        some(rule) => "breaks a rule: {rule}"
        none => "must be closed before the next tag in braces"
      }
    }

    Problem { at: finding.at, message: "the HTML that begins {finding.opening} {complaint}" }
  })
}

fn Outline.new(body: Str) -> Outline {
  all = tokens.split(body, :html) catch _ { panic("the body has been parsed") }
  var text = "", starts = List<Size>()
  for token in all {
    starts.push(text.size)
    match token.item {
      :wording(wording) => text.add(wording.replace(`{`, "_").replace(`}`, "_"))
      :line_break => text.add("\n")
      :value(_, _, _) => text.add(value_mark)
      else => text.add(other_mark)
    }
  }

  Outline { tokens: all, text, starts }
}

// Returns none if the HTML only has to be closed.
fn Outline.rule_for(self, finding: Finding) -> Text? {
  index = @tokens.partition_point(token => token.at <= finding.at) - 1
  token = @tokens[index]
  if token.item is not :wording(_) { return none }  // It's in a plural's form, which ends there.

  rest = @text[@starts[index] + finding.at - token.at..]
  link_rule(rest, finding.is_in_address) else one_line_rule(rest)
}

// This is for an <a> that has a value in its href.
fn link_rule(html: Str, is_in_address: Bool) -> Text? {
  anchor = try markup.read_anchor(html)
  href = try anchor.hrefs.first_where(it => it.value.contains(value_mark))
  tag = html[..anchor.size]
  if is_in_address { return "a link can't stand in an address" }
  if tag.contains(other_mark) { return no_other_tag }  // Its passages may each have an href.
  if anchor.hrefs.size > 1 { return "a link can't have a second href" }
  if href.value is not `"{"` | `'{'` { return "a value must be the whole href, in quotes" }
  if tag.count(value_mark) > 1 { no_other_tag } else { none }
}

// Only an address line's end can cut short HTML that's closed before the next tag in braces.
fn one_line_rule(html: Str) -> Text? {
  what: Text = match markup.first_kind(html[..html.find_in(marks) else html.size]) {
    :text | :unclosed => return none
    :forbidden(rule) => return rule
    :start_tag(_) | :end_tag(_) | :declaration => "an HTML tag"
    :comment => "a comment"
    :raw_element(name, _) => "all from <{name}> to </{name}>"
    :cdata(_) => "a CDATA section"
  }

  "{what} in an address must be on one line"
}
