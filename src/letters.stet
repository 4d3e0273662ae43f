// Writes one record's letter. Values are copied into the finished text, which nothing reads again,
// so they can't act as tags.
import ./records { Record, Value }
import ./syntax { Part }
import ./templates { Template }

// A short template can repeat a long value many times.
pub const max_letter_size = 4 << 20

pub type Unfinished = missing(fields: List<Text>) | too_large

// The writing goes on after a missing value, so that a rejection can name them all.
type Draft { text: Text = "", missing: Set<Text> = Set() }

pub fn write(template: Template, record: Record) -> Text fails Unfinished {
  var draft = Draft {}
  draft.add_parts(template.parts, record)
  if not draft.missing.is_empty() { fail Unfinished.missing(draft.missing.keys()) }
  draft.text
}

fn Draft.add_parts(edit self, parts: [Part], record: Record) fails Unfinished {
  for part in parts {
    match part {
      :wording(wording) => @text.add(wording.text)
      :value(mention) => if record.get(mention.field) is some(value) {
        @text.add(spell(value))
      } else {
        @missing.add(mention.field)
      }
    }

    if @text.size > max_letter_size { fail Unfinished.too_large }
  }
}

fn spell(value: Value) -> Text {
  match value {
    :text(text) => text
    :count(count) => count.with_commas()
    :flag(_) | :list(_) => panic("a template that prints one is refused")
  }
}
