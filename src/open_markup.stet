// Escaping only makes a value safe in HTML's ordinary text. Inside a tag, a comment or a script it
// could still act as markup or code. So every stretch of a template's wording has to close what it
// opens, and then a value is in ordinary text whichever passages come before it.
//
// How a browser reads some pieces depends on its settings, or on the elements around them. Those
// have to close what they open in each reading.
import ./markup { Piece }
import ./syntax { Part }
import ./tokens { Problem }

// Inside these, a browser may take the content of a style or the like for HTML. Only a whole tree
// of elements could say where one ends, so each counts for the rest of the body.
const unusual_parents: List<Text> = ["svg", "math", "select", "frameset", "template"]

// What the wording so far may have opened, in any choice of passages.
type Context { has_unusual_parent: Bool = false }

table Flaw  | complaint: Str {
  unclosed  | "must be closed before the next tag in braces"
  ambiguous | "can be read in more than one way"
}

// `at` is a byte offset in the wording.
data Fault { at: Size, flaw: Flaw }

pub fn report(parts: [Part], edit problems: List<Problem>) {
  claim problems.size >= old problems.size

  var context = Context {}
  context.check_parts(parts, edit problems)
}

fn Context.check_parts(edit self, parts: [Part], edit problems: List<Problem>) {
  claim problems.size >= old problems.size

  for part in parts {
    match part {
      :wording(wording) => if @find_fault(wording.text) is some(fault) {
        opening = wording.text[fault.at..].first_bytes(40)
        message = "the HTML that begins {opening} {fault.flaw.complaint}"
        problems.push(Problem { at: wording.at, message })
      }
      :value(_, _) => {}
      :address_line(line) => @check_parts(line.parts, edit problems)
      :passage(passage) => {
        @check_parts(passage.then, edit problems)
        @check_parts(passage.otherwise, edit problems)
      }
    }
  }
}

// Finds the first tag, comment, element or character reference that is or may be left open.
// allow(may-not-terminate): A piece's content can't hold a whole piece of the same kind and name.
fn Context.find_fault(edit self, wording: Str) -> Fault? {
  for piece in markup.split(wording) {
    if piece.kind is :unclosed { return Fault { at: piece.at, flaw: :unclosed } }
    if @may_keep_code_open(piece)
        or (@content_as_html(piece) is some(content) and @find_fault(content) is not none) {
      return Fault { at: piece.at, flaw: :ambiguous }
    }

    if piece.kind is :start_tag(name) and unusual_parents.has(name) { @has_unusual_parent = true }
  }

  none
}

// Returns what a browser may read as HTML, of a piece whose content we don't.
fn Context.content_as_html(self, piece: Piece) -> Text? {
  match piece.kind {
    // Outside SVG and MathML, a CDATA section is a comment that ends at its first >.
    :cdata(content) => try content.cut('>').1
    // A mail program has scripts turned off.
    :raw_element(name, content) => if name == "noscript" or @has_unusual_parent {
      content
    } else {
      none
    }
    :text | :comment | :start_tag(_) | :end_tag(_) | :declaration | :unclosed => none
  }
}

// In SVG, an element that starts inside a script or a style can keep its end tag from ending it.
fn Context.may_keep_code_open(self, piece: Piece) -> Bool {
  @has_unusual_parent
    and piece.kind is :raw_element("script" | "style", content)
    and any at in 1..content.size { content[at - 1] == '<' and content[at].is_letter() }
}
