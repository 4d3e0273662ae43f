// Escaping only makes a value safe in HTML's ordinary text. Inside a tag, a comment or a script it
// could still act as markup or code. So every stretch of a template's wording has to close what it
// opens, and then a value is in ordinary text whichever passages come before it.
import scan
import ./syntax { Part }
import ./tokens { Problem }

// A browser reads what's inside these as something other than HTML, as far as their end tags.
const raw_elements: List<Text> = [
  "script", "style", "xmp", "iframe", "noembed", "noframes", "noscript", "plaintext",
]

const spaces = ascii_set(" \t\n\r\u{c}")
const markup_start = ascii_set("<&")
const name_end = ascii_set(" \t\n\r\u{c}/>")
const attribute_name_end = ascii_set(" \t\n\r\u{c}/>=")
const bare_value_end = ascii_set(" \t\n\r\u{c}>")
const reference_bytes = ascii_set_where(c => c.is_letter() or c.is_digit() or c == '#')

pub fn report(parts: [Part], edit problems: List<Problem>) {
  claim problems.size >= old problems.size

  for part in parts {
    match part {
      :wording(wording) => if find(wording.text) is some(start) {
        markup = wording.text[start..].first_bytes(40)
        message = "the HTML that begins {markup} must be closed before the next tag in braces"
        problems.push(Problem { at: wording.at, message })
      }
      :value(_, _) => {}
      :address_line(inner) => report(inner, edit problems)
      :passage(passage) => {
        report(passage.then, edit problems)
        report(passage.otherwise, edit problems)
      }
    }
  }
}

// Returns the offset of the tag, comment, element or character reference that's left open, if any.
fn find(wording: Str) -> Size? {
  lowered = wording.lower_ascii()
  var input = scan.new(lowered)
  loop {
    _ = input.eat_until_one_of(markup_start)
    if input.is_at_end() { return none }

    start = input.offset()
    if not skip_markup(edit input) { return start }
  }
}

// Skips what begins at a < or an &, and returns whether it's closed.
fn skip_markup(edit input: scan.Scanner) -> Bool {
  if input.eat("&") {
    input.skip_while(reference_bytes)
    return not input.is_at_end()
  }

  if input.rest.starts_with("<!--") { return skip_past(edit input, "-->") }
  if input.eat("<![cdata[") { return skip_past(edit input, "]]>") }
  if input.eat("<!") or input.eat("<?") { return skip_past(edit input, ">") }
  if input.eat("</") { return skip_attributes(edit input) }

  _ = input.eat("<")
  next = input.peek_byte() else return false
  if not next.is_letter() { return true }  // as in "a < b"

  name = input.eat_until_one_of(name_end)
  if not skip_attributes(edit input) { return false }
  if not raw_elements.any(raw => raw == name) { return true }
  skip_raw_content(edit input, name)
}

fn skip_past(edit input: scan.Scanner, ending: Str) -> Bool {
  _ = input.eat_until_text(ending)
  input.eat(ending)
}

// Skips to the end of a tag. A quote is special only where it begins an attribute's value.
fn skip_attributes(edit input: scan.Scanner) -> Bool {
  while not input.is_at_end() {
    input.skip_while(spaces)
    if input.eat(">") { return true }
    if input.eat("/") { continue }

    _ = input.eat("=")  // A name may begin with one.
    _ = input.eat_until_one_of(attribute_name_end)
    input.skip_while(spaces)
    if input.eat("=") { skip_attribute_value(edit input) }
  }

  false
}

fn skip_attribute_value(edit input: scan.Scanner) {
  input.skip_while(spaces)
  if input.eat(`"`) {
    _ = skip_past(edit input, `"`)
  } else if input.eat("'") {
    _ = skip_past(edit input, "'")
  } else {
    _ = input.eat_until_one_of(bare_value_end)
  }
}

fn skip_raw_content(edit input: scan.Scanner, name: Str) -> Bool {
  end_tag = "</{name}>"
  content = input.eat_until_text(end_tag)

  // A browser may end the element at another spelling of its end tag, and in a script that holds
  // "<!--" it may go on past this one.
  is_ambiguous = content.contains("</{name}") or (name == "script" and content.contains("<!--"))
  input.eat(end_tag) and not is_ambiguous
}
