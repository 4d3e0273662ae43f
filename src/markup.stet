// Splits a template's HTML wording into tags, comments and text.
import scan

// An element's name is in lower case, and so is any content.
pub type Kind =
  | text  // which may be a character reference
  | comment
  | start_tag(name: Text)
  | end_tag(name: Text)
  | raw_element(name: Text, content: Text)  // all of a script or the like, with its two tags
  | cdata(content: Text)
  | declaration            // such as <!DOCTYPE html>, or whatever else only looks like a tag
  | forbidden(rule: Text)  // It isn't certain where a browser would end it.
  | unclosed

// `source` is the piece as it's written, and `at` is its byte offset in the wording.
pub data Piece { kind: Kind, source: Str, at: Size }

// A browser reads what's inside these as something other than HTML, as far as their end tags.
const raw_elements: List<Text> = [
  "script", "style", "xmp", "iframe", "noembed", "noframes", "noscript", "plaintext",
]

const spaces = ascii_set(" \t\n\r\u{c}")
const markup_start = ascii_set("<&")
const name_end = ascii_set(" \t\n\r\u{c}/>")
const attribute_name_end = ascii_set(" \t\n\r\u{c}/>=")
const bare_value_end = ascii_set(" \t\n\r\u{c}>")
const reference_bytes = ascii_set_where(c => c.is_letter() or c.is_digit() or c == '#')

pub fn split(wording: Str) -> List<Piece> {
  lowered = wording.lower_ascii()
  var input = scan.new(lowered), pieces = List<Piece>()
  while not input.is_at_end() {
    at = input.offset()
    kind = read_piece(edit input) else :unclosed
    pieces.push(Piece { kind, source: wording[at..input.offset()], at })
  }

  pieces
}

// Returns the kind of the wording's first piece, without reading the others.
pub fn first_kind(wording: Str) -> Kind {
  lowered = wording.lower_ascii()
  var input = scan.new(lowered)
  read_piece(edit input) else :unclosed
}

// If what stands between two stretches of wording is the whole of an <a>'s only href, in quotes,
// returns where that start tag ends in `after`. `before` has to begin in ordinary text.
pub fn find_link_end(before: Str, after: Str) -> Size? {
  quote = try after.get(0)
  if quote is not '"' | '\'' or before.bytes.last() != quote { return none }

  opening = (try split(before).last()).source
  tag = try read_anchor(opening + after)
  if tag.hrefs is [href] and href.at == opening.size - 1 and not href.value.is_empty() {
    tag.size - opening.size
  } else {
    none
  }
}

// An <a>'s start tag. A value has its quotes, or is empty if there's no =. `at` is its byte offset.
pub data Anchor { size: Size, hrefs: List<Href> }
pub data Href { value: Text, at: Size }

// Returns none unless the wording begins with the whole of an <a>'s start tag.
pub fn read_anchor(wording: Str) -> Anchor? {
  lowered = wording.lower_ascii()
  var input = scan.new(lowered), hrefs = List<Href>()
  if input.eat_until_one_of(name_end) != "<a" { return none }

  is_closed = read_attributes(edit input, (name, value, at) => {
    if name == "href" { hrefs.push(Href { value, at }) }
  })

  if is_closed { Anchor { size: input.offset(), hrefs } } else { none }
}

// Returns none if the piece isn't closed.
fn read_piece(edit input: scan.Scanner) -> Kind? {
  if not input.eat_until_one_of(markup_start).is_empty() { return :text }
  if input.eat("&") {
    input.skip_while(reference_bytes)
    return if input.is_at_end() { none } else { :text }
  }

  if input.rest.starts_with("<!--") { return read_comment(edit input) }
  if input.eat("<![cdata[") { return read_cdata(edit input) }
  if input.eat("<!") or input.eat("<?") { return read_declaration(edit input) }
  if input.eat("</") { return read_end_tag(edit input) }

  _ = input.eat("<")
  next = try input.peek_byte()
  if not next.is_letter() { return :text }  // as in "a < b"

  name = input.eat_until_one_of(name_end)
  if not skip_attributes(edit input) { return none }
  if not raw_elements.any(raw => raw == name) { return :start_tag(name) }
  read_raw_content(edit input, name)
}

fn read_declaration(edit input: scan.Scanner) -> Kind? {
  if skip_past(edit input, ">") { :declaration } else { none }
}

fn read_cdata(edit input: scan.Scanner) -> Kind? {
  content = input.eat_until_text("]]>")
  if input.eat("]]>") { :cdata(content) } else { none }
}

// A browser also ends a comment at "--!>", but not every mail program does.
fn read_comment(edit input: scan.Scanner) -> Kind? {
  comment = input.eat_until_text("-->")
  if not input.eat("-->") { return none }
  if comment.trim_prefix("<!--").contains("--!>") { return :forbidden("a comment can't hold --!>") }
  :comment
}

fn read_end_tag(edit input: scan.Scanner) -> Kind? {
  // With no name it isn't a tag, so no quote can hide its end.
  if not (try input.peek_byte()).is_letter() { return read_declaration(edit input) }

  name = input.eat_until_one_of(name_end)
  if skip_attributes(edit input) { :end_tag(name) } else { none }
}

fn skip_past(edit input: scan.Scanner, ending: Str) -> Bool {
  _ = input.eat_until_text(ending)
  input.eat(ending)
}

fn skip_attributes(edit input: scan.Scanner) -> Bool {
  read_attributes(edit input, (_, _, _) => {})
}

// Reads to the end of a tag, and gives `visit` each attribute's name, its value and where that
// begins. A quote is special only there.
fn read_attributes(edit input: scan.Scanner, visit: fn(Str, Str, Size)) -> Bool {
  while not input.is_at_end() {
    input.skip_while(spaces)
    if input.eat(">") { return true }
    if input.eat("/") { continue }

    start = input.offset()
    _ = input.eat("=")  // A name may begin with one.
    _ = input.eat_until_one_of(attribute_name_end)
    name = input.text_since(start)
    input.skip_while(spaces)
    has_value = input.eat("=")
    input.skip_while(spaces)
    value_at = input.offset()
    if has_value { skip_attribute_value(edit input) }
    visit(name, input.text_since(value_at), value_at)
  }

  false
}

fn skip_attribute_value(edit input: scan.Scanner) {
  if input.eat(`"`) {
    _ = skip_past(edit input, `"`)
  } else if input.eat("'") {
    _ = skip_past(edit input, "'")
  } else {
    _ = input.eat_until_one_of(bare_value_end)
  }
}

fn read_raw_content(edit input: scan.Scanner, name: Str) -> Kind? {
  end_tag = "</{name}>"
  content = input.eat_until_text(end_tag)
  is_closed = input.eat(end_tag)
  if name == "plaintext" {
    return :forbidden("a body can't have a <plaintext>, since nothing ends one")
  }

  // A browser may end the element at another spelling of its end tag.
  if content.contains("</{name}") {
    return :forbidden("write {end_tag} to end it, and no other </{name}")
  }

  if not is_closed { return none }

  // A browser may go on past the end tag of such a script.
  if name == "script" and content.contains("<!--") { return :forbidden("a script can't hold <!--") }
  :raw_element(name, content)
}
