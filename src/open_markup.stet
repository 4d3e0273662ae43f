// Escaping only makes a value safe in HTML's ordinary text. Inside a tag, a comment or a script it
// could still act as markup or code. So every stretch of a template's wording has to close what it
// opens, and then a value is in ordinary text whichever passages come before it. The one exception
// is a link, whose quoted href no escaped value can leave. A stretch runs on through its links.
//
// How a browser reads some pieces depends on its settings, or on the elements around them. Those
// have to close what they open in each reading.
import ./markup { Piece }
import ./syntax { Part, Wording }

// Inside these, a browser may take the content of a style or the like for HTML. Only a whole tree
// of elements could say where one ends, so each counts for the rest of the body.
const unusual_parents: List<Text> = ["svg", "math", "select", "frameset", "template"]

// A value may stand in these, since they hold only text. A browser sees no tag or comment in one,
// and so it finds the end tag wherever that's written.
const text_elements: List<Text> = ["title", "textarea"]

// What the wording so far may have opened, in any choice of passages.
type Context { has_unusual_parent: Bool = false, open_text_elements: List<Text> = [] }

pub type Flaw = unclosed | ambiguous | forbidden(rule: Text)

// `at` is a byte offset in the wording.
data Fault { at: Size, flaw: Flaw }

// `at` is a byte offset in the body, and `opening` is the start of the HTML there.
pub data Finding { at: Size, opening: Text, flaw: Flaw, is_in_address: Bool = false }

// Returns the first fault in each stretch, in the body's order.
pub fn check(parts: [Part]) -> List<Finding> {
  var context = Context {}, findings = List<Finding>()
  context.check_parts(parts, true, edit findings)
  findings
}

// `is_certain` is true if every letter has this wording, and every browser reads it as HTML.
fn Context.check_parts(edit self, parts: [Part], is_certain: Bool, edit findings: List<Finding>) {
  for at, part in parts {
    match part {
      :wording(_) => if not syntax.is_link(parts, at - 1)
          and @check_wording(stretch_from(parts, at), is_certain) is some(finding) {
        findings.push(finding)
      }
      :value(_, _) => {}
      :repeat(repeat) => findings.append(@check_repeated(repeat.parts))
      :address_line(line) => {
        first = findings.size
        @check_parts(line.parts, false, edit findings)
        for edit finding in findings[first..] { finding.is_in_address = true }
      }
      :passage(passage) => {
        @check_parts(passage.then, false, edit findings)

        // What remains of an address line is some of its tags, which have just been checked.
        if passage.test is not :is_supplied {
          @check_parts(passage.otherwise, false, edit findings)
        }
      }
    }
  }
}

// Returns the wording that begins at `start`, as it would be if its links' addresses were empty.
fn stretch_from(parts: [Part], start: Size) -> Wording {
  :wording(first) = parts[start] else panic("a stretch begins with wording")
  var stretch = copy first, at = start
  while syntax.is_link(parts, at + 1) {
    at += 2
    :wording(next) = parts[at] else panic("a link stands between quotes")
    stretch.append(next)
  }

  stretch
}

fn Context.check_wording(edit self, wording: Wording, is_certain: Bool) -> Finding? {
  fault = try @find_fault(wording.text, is_certain)
  opening = wording.text[fault.at..].first_bytes(40)
  Finding { at: wording.offset_in_body(fault.at), opening, flaw: fault.flaw }
}

// A row's HTML follows the rows before it, so it's checked again until it opens nothing new. That
// takes only a few rounds, since a passage can't close anything.
fn Context.check_repeated(edit self, parts: [Part]) -> List<Finding> {
  loop {
    before = copy self
    var findings = List<Finding>()
    @check_parts(parts, false, edit findings)
    if self == before { return findings }
  }
}

// Finds the first tag, comment, element or character reference that is or may be left open.
// allow(may-not-terminate): A piece's content can't hold a whole piece of the same kind and name.
fn Context.find_fault(edit self, wording: Str, is_certain: Bool) -> Fault? {
  for piece in markup.split(wording) {
    if piece.kind is :unclosed { return Fault { at: piece.at, flaw: :unclosed } }
    if piece.kind is :forbidden(rule) { return Fault { at: piece.at, flaw: :forbidden(rule) } }
    if @hides_end_tag(piece)
        or @may_keep_code_open(piece)
        or (@content_as_html(piece) is some(content) and @find_fault(content, false) is not none) {
      return Fault { at: piece.at, flaw: :ambiguous }
    }

    if piece.kind is :start_tag(name) {
      if unusual_parents.has(name) { @has_unusual_parent = true }
      if text_elements.has(name) { @open_text_elements.push_unique(name) }
    } else if piece.kind is :end_tag(name) and is_certain {
      @open_text_elements.retain(open => open != name)
    }
  }

  none
}

// True if a title or a text area could end in the middle of the piece.
fn Context.hides_end_tag(self, piece: Piece) -> Bool {
  @open_text_elements.any(name => piece.source.bytes[1..].lower_ascii().contains("</{name}"))
}

// Returns what a browser may read as HTML, of a piece whose content we don't.
fn Context.content_as_html(self, piece: Piece) -> Text? {
  match piece.kind {
    // Outside SVG and MathML, a CDATA section is a comment that ends at its first >.
    :cdata(content) => try content.cut('>').1
    // A mail program has scripts turned off.
    :raw_element(name, content) => if name == "noscript" or @has_unusual_parent {
      content
    } else {
      none
    }
    :comment => conditional_content(piece.source.lower_ascii())
    :text | :start_tag(_) | :end_tag(_) | :declaration | :forbidden(_) | :unclosed => none
  }
}

// Outlook reads the HTML in a comment such as <!--[if mso]><table><![endif]-->.
fn conditional_content(comment: Str) -> Text? {
  if not is_conditional(comment.trim_prefix("<!--")) { return none }

  rest = try comment.cut_text("]>").1
  content = rest.trim_suffix("-->")
  if content.trim_end().strip_suffix("<![endif]") is some(before) { return before }

  // An ordinary comment inside this one ends along with it, as in <!--[if !mso]><!-->.
  if rest.cut_text("<!--") is (before, some(inner)) and not is_conditional(inner) { return before }
  content
}

fn is_conditional(comment_text: Str) -> Bool { comment_text.trim_start().starts_with("[if") }

// In SVG, an element that starts inside a script or a style can keep its end tag from ending it.
fn Context.may_keep_code_open(self, piece: Piece) -> Bool {
  @has_unusual_parent
    and piece.kind is :raw_element("script" | "style", content)
    and any at in 1..content.size { content[at - 1] == '<' and content[at].is_letter() }
}
