// Splits a template's HTML wording into tags, comments and text.
import scan

// An element's name is in lower case, and so is any content.
pub type Kind =
  | text  // which may be a character reference
  | comment
  | start_tag(name: Text)
  | end_tag(name: Text)
  | raw_element(name: Text, content: Text)  // all of a script or the like, with its two tags
  | cdata(content: Text)
  | declaration            // such as <!DOCTYPE html>, or whatever else only looks like a tag
  | forbidden(rule: Text)  // It isn't certain where a browser would end it.
  | unclosed

// `source` is the piece as it's written, and `at` is its byte offset in the wording.
pub data Piece { kind: Kind, source: Str, at: Size }

// A browser reads what's inside these as something other than HTML, as far as their end tags.
const raw_elements: List<Text> = [
  "script", "style", "xmp", "iframe", "noembed", "noframes", "noscript", "plaintext",
]

const markup_start = ascii_set("<&")
pub const name_end = ascii_set(" \t\n\r\u{c}/>")
const reference_bytes = ascii_set_where(c => c.is_letter() or c.is_digit() or c == '#')

pub fn split(wording: Str) -> List<Piece> {
  lowered = wording.lower_ascii()
  var input = scan.new(lowered), pieces = List<Piece>()
  while not input.is_at_end() {
    at = input.offset()
    kind = read_piece(edit input) else :unclosed
    pieces.push(Piece { kind, source: wording[at..input.offset()], at })
  }

  pieces
}

// Returns the kind of the wording's first piece, without reading the others.
pub fn first_kind(wording: Str) -> Kind {
  lowered = wording.lower_ascii()
  var input = scan.new(lowered)
  read_piece(edit input) else :unclosed
}

// Returns none if the piece isn't closed.
fn read_piece(edit input: scan.Scanner) -> Kind? {
  if not input.eat_until_one_of(markup_start).is_empty() { return :text }
  if input.eat("&") {
    input.skip_while(reference_bytes)
    return if input.is_at_end() { none } else { :text }
  }

  if input.rest.starts_with("<!--") { return read_comment(edit input) }
  if input.eat("<![cdata[") { return read_cdata(edit input) }
  if input.eat("<!") or input.eat("<?") { return read_declaration(edit input) }
  if input.eat("</") { return read_end_tag(edit input) }

  _ = input.eat("<")
  next = try input.peek_byte()
  if not next.is_letter() { return :text }  // as in "a < b"

  name = input.eat_until_one_of(name_end)
  if not skip_attributes(edit input) { return none }
  if not raw_elements.any(raw => raw == name) { return :start_tag(name) }
  read_raw_content(edit input, name)
}

fn read_declaration(edit input: scan.Scanner) -> Kind? {
  if skip_past(edit input, ">") { :declaration } else { none }
}

fn read_cdata(edit input: scan.Scanner) -> Kind? {
  content = input.eat_until_text("]]>")
  if input.eat("]]>") { :cdata(content) } else { none }
}

// A browser also ends a comment at "--!>", but not every mail program does.
fn read_comment(edit input: scan.Scanner) -> Kind? {
  comment = input.eat_until_text("-->")
  if not input.eat("-->") { return none }
  if comment.trim_prefix("<!--").contains("--!>") { return :forbidden("a comment can't hold --!>") }
  :comment
}

fn read_end_tag(edit input: scan.Scanner) -> Kind? {
  // With no name it isn't a tag, so no quote can hide its end.
  if not (try input.peek_byte()).is_letter() { return read_declaration(edit input) }

  name = input.eat_until_one_of(name_end)
  if skip_attributes(edit input) { :end_tag(name) } else { none }
}

fn skip_past(edit input: scan.Scanner, ending: Str) -> Bool {
  _ = input.eat_until_text(ending)
  input.eat(ending)
}

// Where a browser is in a tag, once it has read the element's name.
pub type Spot = between | name | after_name | before_value | quoted(Ascii) | bare | ended

// A quote is special only at the start of a value, and an attribute's name may begin with =.
pub inline fn Spot.after(self, c: Char) -> Spot {
  if self is :quoted(quote) {
    return if c == Char(quote) { :between } else { self }
  }

  is_space = c is ' ' | '\t' | '\n' | '\r' | '\u{c}'
  match (self, c) {
    (_, '>') => :ended
    (:name, _) if is_space => :after_name
    (:bare, _) if is_space => :between
    (_, _) if is_space => self
    (:before_value, '"') => :quoted('"')
    (:before_value, '\'') => :quoted('\'')
    (:before_value | :bare, _) => :bare
    (_, '/') => :between
    (:name | :after_name, '=') => :before_value
    else => :name
  }
}

// Reads to the end of a tag, and returns false if it has none.
fn skip_attributes(edit input: scan.Scanner) -> Bool {
  var spot: Spot = :between
  while spot is not :ended {
    if spot is :quoted(quote) { _ = input.eat_until(quote) }
    spot = spot.after(input.next() else return false)
  }

  true
}

fn read_raw_content(edit input: scan.Scanner, name: Str) -> Kind? {
  end_tag = "</{name}>"
  content = input.eat_until_text(end_tag)
  is_closed = input.eat(end_tag)
  if name == "plaintext" {
    return :forbidden("a body can't have a <plaintext>, since nothing ends one")
  }

  // A browser may end the element at another spelling of its end tag.
  if content.contains("</{name}") {
    return :forbidden("write {end_tag} to end it, and no other </{name}")
  }

  if not is_closed { return none }

  // A browser may go on past the end tag of such a script.
  if name == "script" and content.contains("<!--") { return :forbidden("a script can't hold <!--") }
  :raw_element(name, content)
}
