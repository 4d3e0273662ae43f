// Escaping only makes a value safe in HTML's ordinary text. Inside a tag, a comment or a script it
// could still act as markup or code. So every stretch of a template's wording has to close what it
// opens, and then a value is in ordinary text whichever passages come before it.
import ./markup
import ./syntax { Part }
import ./tokens { Problem }

pub fn report(parts: [Part], edit problems: List<Problem>) {
  claim problems.size >= old problems.size

  for part in parts {
    match part {
      :wording(wording) => if find(wording.text) is some(start) {
        opening = wording.text[start..].first_bytes(40)
        message = "the HTML that begins {opening} must be closed before the next tag in braces"
        problems.push(Problem { at: wording.at, message })
      }
      :value(_, _) => {}
      :address_line(line) => report(line.parts, edit problems)
      :passage(passage) => {
        report(passage.then, edit problems)
        report(passage.otherwise, edit problems)
      }
    }
  }
}

// Returns the offset of the tag, comment, element or character reference that's left open, if any.
fn find(wording: Str) -> Size? {
  markup.split(wording).first_where(piece => piece.kind is :unclosed)?.at
}
