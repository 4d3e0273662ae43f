// Writes one record's letter. Values are copied into the finished text, which nothing reads again,
// so they can't act as tags.
import ./fields { Fields, Name }
import ./letter_rules {
  all_values, can_print, choice, gives_blank, goes, has_bad_link, is_blamed, is_complete,
  is_excused, lacks, markup_in, row_segments, segments, shows_value, text_of, values_in,
  without_values,
}
import ./links
import ./lists { Conjunction }
import ./money
import ./records { Record, Value }
import ./styles { Output, Style }
import ./syntax { AddressLine, Mention, Part, Passage }
import ./tables { Table }
import ./templates { Template }
import ./tokens { Reading }
import ./white_space

// A short template can repeat a long value many times.
pub const max_letter_size = 4 << 20

pub type Unfinished = missing(fields: List<Text>) | too_large | bad_link(field: Text)

// The writing goes on after a missing value, so that a rejection can name them all. `missing` has
// the index of the lowest row that lacks each column, and 0 for a field. `bad_link` names the
// first link that isn't allowed.
type Draft { text: Text = "", missing: Map<Name, Size> = Map(), bad_link: Text? = none }

spec fn is_noted(missing: Map<Name, Size>, name: Name, last_row: Size) -> Bool {
  missing.get(name) is some(row) and row <= last_row
}

pub fn write(template: Template, record: Record) -> Text fails Unfinished {
  // **No half-filled letter.** Nor is a record said to lack something when it doesn't.
  claim if succeeds { is_complete(template.parts, template.declared, record, 0) }
  claim if fails Unfinished.missing(_) {
    not is_complete(template.parts, template.declared, record, 0)
  }

  // A rejection names each value that's missing, and no other. A column has its lowest row.
  claim if fails Unfinished.missing(labels) {
    every text: Text {
      labels.has(text) == any name: Name, row: Size {
        letter_rules.first_lacks(name, row, template, record)
          and text == letter_rules.labeled(name, row)
      }
    }
  }

  // **The whole letter.** Each value is escaped, and only the lines that go are left out.
  claim if succeeds { result == letter_rules.letter(template, record) }

  // **No bad link.** No letter has a link that isn't allowed, nor is one said to when it doesn't.
  spec is_link_bad = has_bad_link(template.parts, template.declared, record, 0)
  claim if succeeds { not is_link_bad }
  claim if fails Unfinished.bad_link(_) { is_link_bad }

  // Any other complete record gets its letter, unless that would be over 4 MiB.
  claim if is_complete(template.parts, template.declared, record, 0) and not is_link_bad {
    succeeds == (letter_rules.letter(template, record).size <= 4 * 1024 * 1024)
  }

  // **Data isn't markup.** Each angle bracket and quote in an HTML letter is the template's own.
  spec stretches = segments(template.parts, template, record, 0)
  claim if succeeds and template.style.output is :html {
    markup_in(result) == markup_in(without_values(stretches))
  } by {
    letter_rules.values_add_no_markup(stretches)
  }

  // **No value is closed up.** The letter shows all that it would if every address line stayed.
  claim if succeeds {
    values_in(stretches) == all_values(template.parts, template, record, 0)
  } by {
    letter_rules.no_value_is_left_out(template.parts, template, record, 0)
  }

  var draft = Draft {}
  draft.add_parts(template.parts, template, record, 0)
  if not draft.missing.is_empty() { fail Unfinished.missing(draft.missing.map(label)) }
  if draft.bad_link is some(field) { fail Unfinished.bad_link(field) }
  draft.text
}

// Gives `name`, or `invoices[2].amount`.
fn label(name: Name, row: Size) -> Text {
  claim result == letter_rules.labeled(name, row)

  if name.column is some(column) { "{name.field}[{row + 1}].{column}" } else { name.field }
}

// `row` is the index of the row that an {each} has come to, and 0 outside one.
fn Draft.add_parts(edit self, parts: [Part], template: Template, record: Record, row: Size)
    fails Unfinished {
  claim if succeeds {
    @missing.is_empty()
      == (old @missing.is_empty() and is_complete(parts, template.declared, record, row))
  }

  claim if succeeds {
    every name: Name, last_row: Size {
      is_noted(@missing, name, last_row)
        == (is_noted(old @missing, name, last_row)
          or lacks(name, last_row, parts, template.declared, record, row))
    }
  }

  claim if succeeds {
    (@bad_link is none)
      == (old @bad_link is none and not has_bad_link(parts, template.declared, record, row))
  }

  claim if succeeds and @missing.is_empty() {
    @text == old @text + text_of(segments(parts, template, record, row), template.style.output)
  }

  claim if fails { fails Unfinished.too_large and @text.size > max_letter_size }
  claim if succeeds and old @text.size <= max_letter_size { @text.size <= max_letter_size }
  claim if fails
      and old @missing.is_empty()
      and is_complete(parts, template.declared, record, row) {
    old @text.size + text_of(segments(parts, template, record, row), template.style.output).size
      > max_letter_size
  }

  for at, part in parts {
    // The text is the letter so far.
    invariant if @missing.is_empty() {
      @text
        == old @text + text_of(segments(parts[..at], template, record, row), template.style.output)
    }

    proof letter_rules.later_parts_add_to_the_end(parts, template, record, row, at)
    match part {
      :wording(wording) => @text.add(wording.text)
      :value(mention) => if look_up(mention, record, row) is some(value)
          and is_printable(value)
          and (mention.reading is not :total or row_count(mention, record) > 0) {
        if mention.reading is :link { @note_link(mention.name, row, value) }
        add_escaped(
          edit @text,
          spell(value, mention.reading, template.style),
          template.style.output,
        )
      } else {
        @note_missing(mention, record, row)
      }
      :repeat(repeat) => if row_count(repeat.mention, record) > 0 {
        @add_rows(repeat.parts, template, record, row_count(repeat.mention, record))
      } else {
        @note_missing(repeat.mention, record, row)
      }
      :address_line(line) => match fate_of(line, template, record, row) {
        :stays => @add_parts(line.parts, template, record, row)
        :goes => @text.add(line.remains)
        :awaits(mention) => @note_missing(mention, record, row)
      }
      :passage(passage) => match decide(passage, template.declared, record, row) {
        some(true) => @add_parts(passage.then, template, record, row)
        some(false) => @add_parts(passage.otherwise, template, record, row)
        none => @note_missing(passage.mention, record, row)
      }
    }

    if @text.size > max_letter_size { fail Unfinished.too_large }
  }
}

// Adds the parts once for each row. Its claims are those of `add_parts`, for all the rows together.
fn Draft.add_rows(edit self, parts: [Part], template: Template, record: Record, count: Size)
    fails Unfinished {
  spec is_whole = every row in 0..count { is_complete(parts, template.declared, record, row) }
  spec added = text_of(row_segments(parts, template, record, count), template.style.output)
  claim if succeeds {
    @missing.is_empty() == (old @missing.is_empty() and is_whole)
  }

  claim if succeeds {
    every name: Name, last_row: Size {
      is_noted(@missing, name, last_row)
        == (is_noted(old @missing, name, last_row)
          or any row in 0..count { lacks(name, last_row, parts, template.declared, record, row) })
    }
  }

  claim if succeeds {
    (@bad_link is none)
      == (old @bad_link is none
        and every row in 0..count { not has_bad_link(parts, template.declared, record, row) })
  }

  claim if succeeds and @missing.is_empty() { @text == old @text + added }
  claim if fails { fails Unfinished.too_large and @text.size > max_letter_size }
  claim if fails and old @missing.is_empty() and is_whole {
    old @text.size + added.size > max_letter_size
  }

  for row in 0..count {
    invariant if @missing.is_empty() {
      @text
        == old @text + text_of(row_segments(parts, template, record, row), template.style.output)
    }

    proof letter_rules.more_rows_are_no_shorter(parts, template, record, row + 1, count)
    @add_parts(parts, template, record, row)
  }
}

fn Draft.note_missing(edit self, mention: Mention, record: Record, row: Size) {
  claim not @missing.is_empty() and @text == old @text and @bad_link == old @bad_link
  claim if not can_print(mention, record, row) or row_count(mention, record) == 0 {
    every name: Name, last_row: Size {
      is_noted(@missing, name, last_row)
        == (is_noted(old @missing, name, last_row)
          or is_blamed(name, last_row, mention, record, row))
    }
  }

  column = mention.name.column else return @note_row(mention.name, 0)
  if mention.reading is not :total { return @note_row(mention.name, row) }
  if table_of(mention, record) is some(table) and not table.rows.is_empty() {
    @note_row(mention.name, table.first_gap(column))
  } else {
    @note_row(Name { field: mention.name.field }, 0)
  }
}

// A later tag may find a column missing from an earlier row.
fn Draft.note_row(edit self, name: Name, row: Size) {
  if @missing.get(name) is some(lowest) and lowest <= row { return }
  @missing[name] = row
}

fn Draft.note_link(edit self, name: Name, row: Size, value: Value) {
  if @bad_link is none and value is :text(url) and not links.may_link_to(url) {
    @bad_link = label(name, row)
  }
}

fn look_up(mention: Mention, record: Record, row: Size) -> read Value? {
  column = mention.name.column else return record.get(mention.name.field)
  table = try table_of(mention, record)
  if mention.reading is :total {
    table.total(column)
  } else {
    (try table.rows.get(row)).get(column)
  }
}

fn table_of(mention: Mention, record: Record) -> read Table? {
  if record.get(mention.name.field) is some(:table(table)) { table } else { none }
}

fn row_count(mention: Mention, record: Record) -> Size {
  if table_of(mention, record) is some(table) { table.rows.size } else { 0 }
}

// What becomes of an address line. If it awaits its only value, the record is rejected, and the
// line's wording doesn't count toward the letter's size.
type Fate = stays | goes | awaits(read Mention)

fn fate_of(line: AddressLine, template: Template, record: Record, row: Size) -> Fate {
  from line
  spec declared = template.declared
  claim (result is :goes) == goes(line, template, record, row)

  // A line awaits a value only if that's all it lacks, and the letter does need it.
  claim if result is :awaits(mention) {
    not can_print(mention, record, row)
      and not is_complete(line.parts, declared, record, row)
      and every name: Name, last_row: Size {
        lacks(name, last_row, line.parts, declared, record, row)
          == is_blamed(name, last_row, mention, record, row)
      }
  }

  // **Closing up hides nothing,** neither a customer's value nor the lack of one.
  claim if result is :goes { not shows_value(line.parts, declared, record, row) }
  claim if result is not :stays { not has_bad_link(line.parts, declared, record, row) }
  claim if result is :goes and not is_excused(line, declared, record, row) {
    is_complete(line.parts, declared, record, row) and every name: Name, last_row: Size {
      not lacks(name, last_row, line.parts, declared, record, row)
    }
  }

  // Whatever `is_excused` says, a line never goes for want of a value that isn't optional.
  claim if result is :goes and line.only_value is some(mention) {
    letter_rules.may_be_absent(mention.name, declared)
  }

  mention = line.only_value else {
    is_empty = line.is_bare and tags_give_nothing(line.parts, template, record, row)
    return if is_empty { :goes } else { :stays }
  }

  value = look_up(mention, record, row)
  if value is some(given) and is_printable(given) { return :stays }
  if is_optional(mention.name, template.declared) { return :goes }
  if value is none { :awaits(mention) } else { :stays }
}

fn is_optional(name: Name, declared: Fields) -> Bool {
  fields.find(declared, name) is some(field) and field.is_optional
}

// A value is never blank. One that's missing keeps its line too, so that the writing finds it.
fn tags_give_nothing(parts: [Part], template: Template, record: Record, row: Size) -> Bool {
  claim result == every part in parts {
    part is :wording(_) or gives_blank(part, template, record, row)
  }

  claim if result { not shows_value(parts, template.declared, record, row) }
  claim if result { is_complete(parts, template.declared, record, row) }
  claim if result { not has_bad_link(parts, template.declared, record, row) }
  claim if result {
    every name: Name, last_row: Size {
      not lacks(name, last_row, parts, template.declared, record, row)
    }
  }

  parts.all(part => match part {
    :wording(_) => true
    :value(_) | :repeat(_) | :address_line(_) => false
    :passage(passage) => match decide(passage, template.declared, record, row) {
      none => false
      some(true) => has_blank_wording(passage.then, template.style.output)
        and tags_give_nothing(passage.then, template, record, row)
      some(false) => has_blank_wording(passage.otherwise, template.style.output)
        and tags_give_nothing(passage.otherwise, template, record, row)
    }
  })
}

fn has_blank_wording(parts: [Part], output: Output) -> Bool {
  not parts.any(
    part => part is :wording(wording) and not white_space.is_blank(wording.text, output)
  )
}

// Returns none if the record lacks the value that would decide. Only an optional field's absence
// means no, so a forgotten flag can't silently drop a passage.
fn decide(passage: Passage, declared: Fields, record: Record, row: Size) -> Bool? {
  // **The right passage.**
  claim result == choice(passage, declared, record, row)

  // A passage is never chosen by a guess, and an optional value that's absent means no. These hold
  // whatever the test, so they'd catch a slip in `choice` that the code had copied.
  spec is_absent = letter_rules.given(passage.mention, record, row) is none
  claim (result is none)
    == (is_absent and not letter_rules.may_be_absent(passage.mention.name, declared))
  claim if is_absent { result != true }

  value = look_up(passage.mention, record, row)
    else return if is_optional(passage.mention.name, declared) { false } else { none }
  match passage.test {
    :is_set => is_set(value)
    :is_one => is_one(value)
    :is_negative => value is :money(cents) and cents < 0
  }
}

fn is_set(value: Value) -> Bool {
  match value {
    :text(_) => true
    :count(count) => count > 0
    :flag(flag) => flag
    :list(items) => not items.is_empty()
    :money(cents) => cents > 0
    :table(table) => not table.rows.is_empty()
  }
}

// English has the singular for exactly one, and the plural for every other count, including none.
fn is_one(value: Value) -> Bool {
  value is :count(1)
    or (value is :list(items) and items.size == 1)
    or (value is :table(table) and table.rows.size == 1)
}

// An empty list would leave a hole in its sentence, so it counts as missing.
fn is_printable(value: Value) -> Bool { not (value is :list(items) and items.is_empty()) }

fn spell(value: Value, reading: Reading, style: Style) -> Text {
  claim result == letter_rules.spelled(value, reading, style)

  match value {
    :text(text) => text
    :count(count) => count.with_commas()
    :list(items) => {
      conjunction: Conjunction = if reading is :alternatives { :either } else { :all }
      lists.join(items, conjunction, style.has_serial_comma)
    }
    :money(cents) => money.spell(cents, style.currency)
    :table(table) => table.rows.size.with_commas()  // Only {count} may print one.
    :flag(_) => panic("a template that prints a flag is refused")
  }
}

// Plain text needs no escapes, since a record's values have no line breaks or control characters.
fn add_escaped(edit letter: Text, value: Str, output: Output) {
  claim if output is :html { letter == old letter + value.bytes.html_escaped() }
  claim if output is :text { letter == old letter + value }

  match output {
    :text => letter.add(value)
    :html => letter.add_html_escaped(value)
  }
}
