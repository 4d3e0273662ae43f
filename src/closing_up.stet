// Whether an empty address line may go, and what a letter keeps of it. Both depend only on the
// line's own wording, which is what stands outside its tags in braces and its passages. So it makes
// no difference what a value looks like.
import ./markup { Piece }
import ./styles { Output }
import ./white_space

// These never have an end tag. The last five are obsolete, but browsers still read them so.
const void_elements: List<Text> = [
  "area", "base", "br", "col", "embed", "hr", "img", "input", "link", "meta", "source", "track",
  "wbr", "basefont", "bgsound", "frame", "keygen", "param",
]

// True if the wording is no reason to keep its line. HTML on a line with no tag in braces, such as
// a logo, is there for its own sake.
pub fn is_bare(wording: Str, has_tag_in_braces: Bool, output: Output) -> Bool {
  white_space.is_blank(wording, output)
    or (output is :html and has_tag_in_braces and markup.split(wording).all(is_wordless))
}

fn is_wordless(piece: Piece) -> Bool {
  match piece.kind {
    :text => piece.source.is_blank()
    :comment | :start_tag(_) | :end_tag(_) => true
    :raw_element(_, content) => content.is_blank()
    :cdata(_) | :declaration | :forbidden(_) | :unclosed => false
  }
}

// Returns the start and end tags whose partners aren't in the wording. The rest of the letter
// needs them.
pub fn remains(wording: Str, output: Output) -> Text {
  if output is :text { return "" }

  tags = markup.split(wording).filter(needs_partner)
  var is_paired = List.filled(tags.size, false)
  var open = Map<Text, List<Size>>()  // where each element's start tags await their partners
  for index, tag in tags {
    if tag.kind is :start_tag(name) {
      open.get_or_insert(name, []).push(index)
    } else if tag.kind is :end_tag(name) and open.get_or_insert(name, []).pop() is some(start) {
      is_paired[start] = true
      is_paired[index] = true
    }
  }

  var unpaired = ""
  for index, tag in tags {
    if not is_paired[index] { unpaired.add(tag.source) }
  }

  unpaired
}

fn needs_partner(piece: Piece) -> Bool {
  match piece.kind {
    :start_tag(name) | :end_tag(name) =>
      not void_elements.has(name) and not piece.source.ends_with("/>")
    else => false
  }
}
