// Writes one record's letter. Values are copied into the finished text, which nothing reads again,
// so they can't act as tags.
import ./fields { Fields }
import ./letter_rules {
  all_values, choice, gives_blank, goes, is_complete, lacks, markup_in, segments, shows_value,
  text_of, values_in, without_values,
}
import ./lists { Conjunction }
import ./money
import ./records { Record, Value }
import ./syntax { AddressLine, Part, Passage }
import ./templates { Output, Style, Template }

// A short template can repeat a long value many times.
pub const max_letter_size = 4 << 20

pub type Unfinished = missing(fields: List<Text>) | too_large

// The writing goes on after a missing value, so that a rejection can name them all.
type Draft { text: Text = "", missing: Set<Text> = Set() }

pub fn write(template: Template, record: Record) -> Text fails Unfinished {
  // **No half-filled letter.** Nor is a record said to lack something when it doesn't.
  claim if succeeds { is_complete(template.parts, template.declared, record) }
  claim if fails Unfinished.missing(_) {
    not is_complete(template.parts, template.declared, record)
  }

  // A rejection names each value that's missing, and no other.
  claim if fails Unfinished.missing(names) {
    every name: Text {
      names.has(name) == lacks(name, template.parts, template.declared, record)
    }
  }

  // **The whole letter.** Each value is escaped, and only the lines that go are left out.
  claim if succeeds { result == letter_rules.letter(template, record) }

  // A complete record gets its letter, unless that would be over 4 MiB.
  claim if is_complete(template.parts, template.declared, record) {
    succeeds == (letter_rules.letter(template, record).size <= 4 * 1024 * 1024)
  }

  // **Data isn't markup.** Each angle bracket and quote in an HTML letter is the template's own.
  spec stretches = segments(template.parts, template, record)
  claim if succeeds and template.style.output is :html {
    markup_in(result) == markup_in(without_values(stretches))
  } by {
    letter_rules.values_add_no_markup(stretches)
  }

  // **No value is closed up.** The letter shows all that it would if every address line stayed.
  claim if succeeds {
    values_in(stretches) == all_values(template.parts, template, record)
  } by {
    letter_rules.no_value_is_left_out(template.parts, template, record)
  }

  var draft = Draft {}
  draft.add_parts(template.parts, template, record)
  if not draft.missing.is_empty() { fail Unfinished.missing(draft.missing.keys()) }
  draft.text
}

fn Draft.add_parts(edit self, parts: [Part], template: Template, record: Record) fails Unfinished {
  claim if succeeds {
    @missing.is_empty()
      == (old @missing.is_empty() and is_complete(parts, template.declared, record))
  }

  claim if succeeds {
    every name: Text {
      @missing.has(name)
        == (old @missing.has(name) or lacks(name, parts, template.declared, record))
    }
  }

  claim if succeeds and @missing.is_empty() {
    @text == old @text + text_of(segments(parts, template, record), template.style.output)
  }

  claim if fails { fails Unfinished.too_large and @text.size > max_letter_size }
  claim if succeeds and old @text.size <= max_letter_size { @text.size <= max_letter_size }
  claim if fails and old @missing.is_empty() and is_complete(parts, template.declared, record) {
    old @text.size + text_of(segments(parts, template, record), template.style.output).size
      > max_letter_size
  }

  for at, part in parts {
    // The text is the letter so far.
    invariant if @missing.is_empty() {
      @text == old @text + text_of(segments(parts[..at], template, record), template.style.output)
    }

    match part {
      :wording(wording) => @text.add(wording.text)
      :value(mention, conjunction) => if record.get(mention.name.field) is some(value)
          and is_printable(value) {
        add_escaped(edit @text, spell(value, conjunction, template.style), template.style.output)
      } else {
        @missing.add(mention.name.field)
      }
      :address_line(line) => if is_closed_up(line, template.declared, record) {
        @text.add(line.remains)
      } else {
        @add_parts(line.parts, template, record)
      }
      :passage(passage) => match decide(passage, template.declared, record) {
        some(true) => @add_parts(passage.then, template, record)
        some(false) => @add_parts(passage.otherwise, template, record)
        none => @missing.add(passage.mention.name.field)
      }
    }

    if @text.size > max_letter_size { fail Unfinished.too_large }
  }
}

fn is_closed_up(line: AddressLine, declared: Fields, record: Record) -> Bool {
  claim result == goes(line, declared, record)

  // **Closing up hides nothing,** neither a customer's value nor the lack of one.
  claim if result { not shows_value(line.parts, declared, record) }
  claim if result { is_complete(line.parts, declared, record) }
  claim if result {
    every name: Text { not lacks(name, line.parts, declared, record) }
  }

  line.is_bare and tags_give_nothing(line.parts, declared, record)
}

// A value is never blank. One that's missing keeps its line too, so that the writing finds it.
fn tags_give_nothing(parts: [Part], declared: Fields, record: Record) -> Bool {
  claim result == every part in parts { part is :wording(_) or gives_blank(part, declared, record) }
  claim if result { not shows_value(parts, declared, record) }
  claim if result { is_complete(parts, declared, record) }
  claim if result {
    every name: Text { not lacks(name, parts, declared, record) }
  }

  parts.all(part => match part {
    :wording(_) => true
    :value(_, _) | :address_line(_) => false
    :passage(passage) => match decide(passage, declared, record) {
      none => false
      some(true) =>
        has_blank_wording(passage.then) and tags_give_nothing(passage.then, declared, record)
      some(false) => has_blank_wording(passage.otherwise)
        and tags_give_nothing(passage.otherwise, declared, record)
    }
  })
}

fn has_blank_wording(parts: [Part]) -> Bool {
  not parts.any(part => part is :wording(wording) and not wording.text.is_blank())
}

// Returns none if the record lacks the value that would decide. Only an optional field's absence
// means no, so a forgotten flag can't silently drop a passage.
fn decide(passage: Passage, declared: Fields, record: Record) -> Bool? {
  // **The right passage.**
  claim result == choice(passage, declared, record)

  spec given = record.get(passage.mention.name.field)
  spec may_be_absent = declared.get(passage.mention.name.field)?.is_optional == true

  // A passage is never chosen by a guess, and an optional value that's absent means no.
  claim (result is none) == (given is none and not may_be_absent)
  claim if given is none { result != true }

  // The singular is for a count of one, or a list of one.
  claim if passage.test is :is_one and given is some(:count(count)) { result == (count == 1) }
  claim if passage.test is :is_one and given is some(:list(items)) { result == (items.size == 1) }

  // An address line that depends on its only value goes only if that's optional and empty.
  claim if passage.test is :is_supplied and given is some(value) {
    result == true or (may_be_absent and value is :list(items) and items.size == 0)
  }

  name = passage.mention.name.field
  is_optional = declared.get(name) is some(field) and field.is_optional
  value = record.get(name) else return if is_optional { false } else { none }
  match passage.test {
    :is_set => is_set(value)
    :is_one => is_one(value)
    :is_negative => value is :money(cents) and cents < 0
    :is_supplied => is_printable(value) or not is_optional
  }
}

fn is_set(value: Value) -> Bool {
  match value {
    :text(_) => true
    :count(count) => count > 0
    :flag(flag) => flag
    :list(items) => not items.is_empty()
    :money(cents) => cents > 0
    :table(table) => not table.rows.is_empty()
  }
}

// English has the singular for exactly one, and the plural for every other count, including none.
fn is_one(value: Value) -> Bool {
  value is :count(1)
    or (value is :list(items) and items.size == 1)
    or (value is :table(table) and table.rows.size == 1)
}

// An empty list would leave a hole in its sentence, so it counts as missing.
fn is_printable(value: Value) -> Bool { not (value is :list(items) and items.is_empty()) }

fn spell(value: Value, conjunction: Conjunction, style: Style) -> Text {
  claim result == letter_rules.spelled(value, conjunction, style)

  match value {
    :text(text) => text
    :count(count) => count.with_commas()
    :list(items) => lists.join(items, conjunction, style.has_serial_comma)
    :money(cents) => money.spell(cents, style.currency)
    :table(table) => table.rows.size.with_commas()  // Only {count} may print one.
    :flag(_) => panic("a template that prints a flag is refused")
  }
}

// Plain text needs no escapes, since a record's values have no line breaks or control characters.
fn add_escaped(edit letter: Text, value: Str, output: Output) {
  claim letter.starts_with(old letter)
  claim if output is :html { has_no_markup(letter.bytes[old letter.size..]) }
  claim if output is :html { letter == old letter + value.bytes.html_escaped() }
  claim if output is :text { letter == old letter + value }

  match output {
    :text => letter.add(value)
    :html => letter.add_html_escaped(value)
  }
}
