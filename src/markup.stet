// Splits a template's HTML wording into tags, comments and text.
import scan

// An element's name is in lower case, and so is any content.
pub type Kind =
  | text  // which may be a character reference
  | comment
  | start_tag(name: Text)
  | end_tag(name: Text)
  | raw_element(name: Text, content: Text)  // all of a script or the like, with its two tags
  | cdata(content: Text)
  | declaration  // such as <!DOCTYPE html>, or whatever else only looks like a tag
  | unclosed

// `source` is the piece as it's written, and `at` is its byte offset in the wording.
pub data Piece { kind: Kind, source: Str, at: Size }

// A browser reads what's inside these as something other than HTML, as far as their end tags.
const raw_elements: List<Text> = [
  "script", "style", "xmp", "iframe", "noembed", "noframes", "noscript", "plaintext",
]

const spaces = ascii_set(" \t\n\r\u{c}")
const markup_start = ascii_set("<&")
const name_end = ascii_set(" \t\n\r\u{c}/>")
const attribute_name_end = ascii_set(" \t\n\r\u{c}/>=")
const bare_value_end = ascii_set(" \t\n\r\u{c}>")
const reference_bytes = ascii_set_where(c => c.is_letter() or c.is_digit() or c == '#')

pub fn split(wording: Str) -> List<Piece> {
  lowered = wording.lower_ascii()
  var input = scan.new(lowered), pieces = List<Piece>()
  while not input.is_at_end() {
    at = input.offset()
    kind = read_piece(edit input) else :unclosed
    pieces.push(Piece { kind, source: wording[at..input.offset()], at })
  }

  pieces
}

// If what stands between two stretches of wording is the whole of an <a>'s only href, in quotes,
// returns where that start tag ends in `after`. `before` has to begin in ordinary text.
pub fn find_link_end(before: Str, after: Str) -> Size? {
  quote = try after.get(0)
  if quote is not '"' | '\'' or before.bytes.last() != quote { return none }

  opening = (try split(before).last()).source
  tag = (opening + after).lower_ascii()
  var input = scan.new(tag), hrefs = List<Size?>()
  if input.eat_until_one_of(name_end) != "<a" { return none }

  is_closed = read_attributes(edit input, (name, value_at) => {
    if name == "href" { hrefs.push(value_at) }
  })

  if is_closed and hrefs is [some(at)] and at == opening.size - 1 {
    input.offset() - opening.size
  } else {
    none
  }
}

// Returns none if the piece isn't closed.
fn read_piece(edit input: scan.Scanner) -> Kind? {
  if not input.eat_until_one_of(markup_start).is_empty() { return :text }
  if input.eat("&") {
    input.skip_while(reference_bytes)
    return if input.is_at_end() { none } else { :text }
  }

  if input.rest.starts_with("<!--") { return read_comment(edit input) }
  if input.eat("<![cdata[") { return read_cdata(edit input) }
  if input.eat("<!") or input.eat("<?") { return read_declaration(edit input) }
  if input.eat("</") { return read_end_tag(edit input) }

  _ = input.eat("<")
  next = try input.peek_byte()
  if not next.is_letter() { return :text }  // as in "a < b"

  name = input.eat_until_one_of(name_end)
  if not skip_attributes(edit input) { return none }
  if not raw_elements.any(raw => raw == name) { return :start_tag(name) }
  read_raw_content(edit input, name)
}

fn read_declaration(edit input: scan.Scanner) -> Kind? {
  if skip_past(edit input, ">") { :declaration } else { none }
}

fn read_cdata(edit input: scan.Scanner) -> Kind? {
  content = input.eat_until_text("]]>")
  if input.eat("]]>") { :cdata(content) } else { none }
}

// A browser also ends a comment at "--!>", but not every mail program does.
fn read_comment(edit input: scan.Scanner) -> Kind? {
  comment = input.eat_until_text("-->")
  is_ambiguous = comment.trim_prefix("<!--").contains("--!>")
  if input.eat("-->") and not is_ambiguous { :comment } else { none }
}

fn read_end_tag(edit input: scan.Scanner) -> Kind? {
  // With no name it isn't a tag, so no quote can hide its end.
  if not (try input.peek_byte()).is_letter() { return read_declaration(edit input) }

  name = input.eat_until_one_of(name_end)
  if skip_attributes(edit input) { :end_tag(name) } else { none }
}

fn skip_past(edit input: scan.Scanner, ending: Str) -> Bool {
  _ = input.eat_until_text(ending)
  input.eat(ending)
}

fn skip_attributes(edit input: scan.Scanner) -> Bool {
  read_attributes(edit input, (_, _) => {})
}

// Reads to the end of a tag, and gives `visit` each attribute's name and where its value begins. A
// quote is special only there.
fn read_attributes(edit input: scan.Scanner, visit: fn(Str, Size?)) -> Bool {
  while not input.is_at_end() {
    input.skip_while(spaces)
    if input.eat(">") { return true }
    if input.eat("/") { continue }

    start = input.offset()
    _ = input.eat("=")  // A name may begin with one.
    _ = input.eat_until_one_of(attribute_name_end)
    name = input.text_since(start)
    input.skip_while(spaces)
    if input.eat("=") {
      input.skip_while(spaces)
      visit(name, input.offset())
      skip_attribute_value(edit input)
    } else {
      visit(name, none)
    }
  }

  false
}

fn skip_attribute_value(edit input: scan.Scanner) {
  if input.eat(`"`) {
    _ = skip_past(edit input, `"`)
  } else if input.eat("'") {
    _ = skip_past(edit input, "'")
  } else {
    _ = input.eat_until_one_of(bare_value_end)
  }
}

fn read_raw_content(edit input: scan.Scanner, name: Str) -> Kind? {
  end_tag = "</{name}>"
  content = input.eat_until_text(end_tag)

  // A browser may end the element at another spelling of its end tag, and in a script that holds
  // "<!--" it may go on past this one. Nothing ends a <plaintext>.
  is_ambiguous = content.contains("</{name}")
    or (name == "script" and content.contains("<!--"))
    or name == "plaintext"
  if input.eat(end_tag) and not is_ambiguous { :raw_element(name, content) } else { none }
}
