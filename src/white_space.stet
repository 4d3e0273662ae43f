// What counts as white space in a template's body. The library's always has the form feed, but in
// plain text that starts a new page, so there it counts as a word would.
import ./styles { Output }

const in_text = ascii_set(" \t\n\r")
const in_html = ascii_set(" \t\n\r\u{c}")

// The characters that may stand around a tag's words and a plural's forms.
pub fn in_tags(output: Output) -> AsciiSet {
  if output is :text { in_text } else { in_html }
}

pub fn is_blank(wording: Str, output: Output) -> Bool {
  wording.is_blank() and not (output is :text and wording.has('\u{c}'))
}
