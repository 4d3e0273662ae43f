// A template's body as a tree of parts.
import ./tokens { Problem }

// A place where the template names a field. `at` is a byte offset in the body.
pub data Mention { field: Text, at: Size }

pub data Wording { text: Text, at: Size }

pub type Part = wording(Wording) | value(Mention)

pub fn parse(body: Str) -> List<Part> fails Problem {
  var parts = List<Part>()
  for token in tokens.split(body) {
    match token.item {
      :wording(text) => add_wording(edit parts, text, token.at)
      :line_break => add_wording(edit parts, "\n", token.at)
      :value(field) => parts.push(:value(Mention { field, at: token.at }))
    }
  }

  parts
}

// Wording that no tag interrupts is kept as one part.
fn add_wording(edit parts: List<Part>, text: Str, at: Size) {
  if not parts.is_empty() and edit parts[parts.size - 1] is :wording(last) {
    last.text.add(text)
  } else {
    parts.push(:wording(Wording { text, at }))
  }
}
