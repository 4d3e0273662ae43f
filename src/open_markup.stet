// Escaping only makes a value safe in HTML's ordinary text. Inside a tag, a comment or a script it
// could still act as markup or code. So every stretch of a template's wording has to close what it
// opens, and then a value is in ordinary text whichever passages come before it. The one exception
// is a link, whose quoted href no escaped value can leave. A stretch runs on through its links.
//
// How a browser reads some pieces depends on its settings, or on the elements around them. Those
// have to close what they open in each reading.
import ./broken_rules
import ./markup { Piece }
import ./syntax { Part, Wording }
import ./tokens { Gap, Problem }

// Inside these, a browser may take the content of a style or the like for HTML. Only a whole tree
// of elements could say where one ends, so each counts for the rest of the body.
const unusual_parents: List<Text> = ["svg", "math", "select", "frameset", "template"]

// A value may stand in these, since they hold only text. A browser sees no tag or comment in one,
// and so it finds the end tag wherever that's written.
const text_elements: List<Text> = ["title", "textarea"]

// What the wording so far may have opened, in any choice of passages.
type Context { has_unusual_parent: Bool = false, open_text_elements: List<Text> = [] }

// A piece of HTML that is or may be left open. `at` is its byte offset in the body, and `opening`
// is how it begins.
data Fault { at: Size, opening: Text, kind: markup.Kind, place: Place }

// Wording is certain if every letter has it.
type Place = certain | passage | address_line

// Returns the first problem in each stretch, in the body's order, up to `max_count` of them.
pub fn check(parts: [Part], body: Str, max_count: Size) -> List<Problem> {
  var context = Context {}, faults = List<Fault>()
  context.check_parts(parts, :certain, edit faults)
  if faults.is_empty() { return [] }

  // Each of these may take a pass over the body, so it's only done for those that are reported.
  gaps = tokens.find_gaps(body, :html) catch _ { panic("the body has been parsed") }
  faults.first_items(max_count).map(fault => Problem {
    at: fault.at,
    message: "the HTML that begins {fault.opening} {fault.complaint(body, gaps)}",
  })
}

fn Fault.complaint(self, body: Str, gaps: [Gap]) -> Text {
  rule: Text = match @kind {
    :forbidden(rule) => rule
    :unclosed => broken_rules.find(body, gaps, @at, @place is :address_line)
      else return "must be closed before the next tag in braces"
    else => return "can be read in more than one way"
  }

  "breaks a rule: {rule}"
}

fn Context.check_parts(edit self, parts: [Part], place: Place, edit faults: List<Fault>) {
  var stretch: Wording? = none  // as it would be if its links were empty
  for part in parts {
    if not is_in_stretch(part) { @check_stretch(stretch.take(), place, edit faults) }
    match part {
      :wording(wording) => if edit stretch is some(earlier) {
        earlier.append(wording)
      } else {
        stretch = wording
      }
      :value(_) => {}
      :repeat(repeat) => faults.append(@check_repeated(repeat.parts))
      // What remains of a line that goes is some of the tags that are checked here.
      :address_line(line) => @check_parts(line.parts, :address_line, edit faults)
      :passage(passage) => {
        inside: Place = if place is :certain { :passage } else { place }
        @check_parts(passage.then, inside, edit faults)
        @check_parts(passage.otherwise, inside, edit faults)
      }
    }
  }

  @check_stretch(stretch, place, edit faults)
}

fn is_in_stretch(part: Part) -> Bool {
  part is :wording(_) or (part is :value(mention) and mention.reading is :link)
}

fn Context.check_stretch(edit self, stretch: Wording?, place: Place, edit faults: List<Fault>) {
  if stretch is some(wording) and @find_open(wording.text, place is :certain) is some(piece) {
    opening = wording.text[piece.at..].first_bytes(40)
    faults.push(Fault { at: wording.offset_in_body(piece.at), opening, kind: piece.kind, place })
  }
}

// A row's HTML follows the rows before it, so it's checked again until it opens nothing new. That
// takes only a few rounds, since a passage can't close anything.
fn Context.check_repeated(edit self, parts: [Part]) -> List<Fault> {
  loop {
    before = copy self
    var faults = List<Fault>()
    @check_parts(parts, :passage, edit faults)
    if self == before { return faults }
  }
}

// Finds the first tag, comment, element or character reference that is or may be left open.
// `is_certain` is true if every letter has this wording, and every browser reads it as HTML.
// allow(may-not-terminate): A piece's content can't hold a whole piece of the same kind and name.
fn Context.find_open(edit self, wording: Str, is_certain: Bool) -> Piece? {
  from wording

  for piece in markup.split(wording) {
    if piece.kind is :unclosed | :forbidden(_)
        or @hides_end_tag(piece)
        or @may_keep_code_open(piece)
        or (@content_as_html(piece) is some(content) and @find_open(content, false) is not none) {
      return piece
    }

    if piece.kind is :start_tag(name) {
      if unusual_parents.has(name) { @has_unusual_parent = true }
      if text_elements.has(name) { @open_text_elements.push_unique(name) }
    } else if piece.kind is :end_tag(name) and is_certain {
      @open_text_elements.retain(open => open != name)
    }
  }

  none
}

// True if a title or a text area could end in the middle of the piece.
fn Context.hides_end_tag(self, piece: Piece) -> Bool {
  @open_text_elements.any(name => piece.source.bytes[1..].lower_ascii().contains("</{name}"))
}

// Returns what a browser may read as HTML, of a piece whose content we don't.
fn Context.content_as_html(self, piece: Piece) -> Text? {
  match piece.kind {
    // Outside SVG and MathML, a CDATA section is a comment that ends at its first >.
    :cdata(content) => try content.cut('>').1
    // A mail program has scripts turned off.
    :raw_element(name, content) => if name == "noscript" or @has_unusual_parent {
      content
    } else {
      none
    }
    :comment => conditional_content(piece.source.lower_ascii())
    :text | :start_tag(_) | :end_tag(_) | :declaration | :forbidden(_) | :unclosed => none
  }
}

// Outlook reads the HTML in a comment such as <!--[if mso]><table><![endif]-->.
fn conditional_content(comment: Str) -> Text? {
  if not is_conditional(comment.trim_prefix("<!--")) { return none }

  rest = try comment.cut_text("]>").1
  content = rest.trim_suffix("-->")
  if content.trim_end().strip_suffix("<![endif]") is some(before) { return before }

  // An ordinary comment inside this one ends along with it, as in <!--[if !mso]><!-->.
  if rest.cut_text("<!--") is (before, some(inner)) and not is_conditional(inner) { return before }
  content
}

fn is_conditional(comment_text: Str) -> Bool { comment_text.trim_start().starts_with("[if") }

// In SVG, an element that starts inside a script or a style can keep its end tag from ending it.
fn Context.may_keep_code_open(self, piece: Piece) -> Bool {
  @has_unusual_parent
    and piece.kind is :raw_element("script" | "style", content)
    and any at in 1..content.size { content[at - 1] == '<' and content[at].is_letter() }
}
