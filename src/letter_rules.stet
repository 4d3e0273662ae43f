// What README.md says of a letter, as terms for claims. This module is never built, and it mustn't
// call the code that writes letters, or one slip would change both.
part proofs/letter_rules

import ./fields { Fields, Name }
import ./links
import ./lists
import ./money
import ./records { Record, Value }
import ./styles { Output, Style }
import ./syntax { AddressLine, Mention, Part, Passage }
import ./tables { has_amount }
import ./templates { Template }
import ./tokens { Reading }

// Below, `row` is the index of the row that an {each} has come to. Outside an {each} it's 0, and
// nothing there can name a row's value.

// The value that a tag stands for. A column's is the one in this row, and no other.
pub spec fn given(mention: Mention, record: Record, row: Size) -> Value? {
  column = mention.name.column else return record.get(mention.name.field)
  some(:table(table)) = record.get(mention.name.field) else return none
  if mention.reading is :total {
    total_of(table.rows, column)
  } else {
    (try table.rows.get(row)).get(column)
  }
}

// The sum here is exact, however large. No table that's been read has one that's too large to keep.
spec fn total_of(rows: [Record], column: Str) -> Value? {
  if any row in rows { not has_amount(row, column) } { return none }
  cents = tables.sum_of(rows, column)
  if Int.min_value() <= cents <= Int.max_value() { :money(cents) } else { none }
}

// True if the tag has something to print. An empty list doesn't, and nor does an empty table's
// total.
pub spec fn can_print(mention: Mention, record: Record, row: Size) -> Bool {
  given(mention, record, row) is not none | some(:list([]))
    and (mention.reading is not :total or rows_of(mention, record).size > 0)
}

pub spec fn rows_of(mention: Mention, record: Record) -> [Record] {
  if record.get(mention.name.field) is some(:table(table)) { table.rows } else { [] }
}

pub spec fn may_be_absent(name: Name, declared: Fields) -> Bool {
  field = declared.get(name.field) else return false
  column = name.column else return field.is_optional
  field.columns.get(column)?.is_optional == true
}

// True if the letter has the first of two passages, and false if it has the second. It's none if
// the record doesn't say.
pub spec fn choice(passage: Passage, declared: Fields, record: Record, row: Size) -> Bool? {
  is_optional = may_be_absent(passage.mention.name, declared)
  match (passage.test, given(passage.mention, record, row)) {
    (_, none) => if is_optional { false } else { none }

    // {if late}
    (:is_set, some(:flag(flag))) => flag
    (:is_set, some(:count(count))) => count >= 1
    (:is_set, some(:list(items))) => items.size >= 1
    (:is_set, some(:text(_))) => true
    (:is_set, some(:money(cents))) => cents >= 1
    (:is_set, some(:table(table))) => table.rows.size >= 1

    // {if negative balance}
    (:is_negative, some(:money(cents))) => cents <= -1
    (:is_negative, some(_)) => false

    // {if one days} and {plural days|day|days}
    (:is_one, some(:count(count))) => count == 1
    (:is_one, some(:list(items))) => items.size == 1
    (:is_one, some(:table(table))) => table.rows.size == 1
    (:is_one, some(_)) => false
  }
}

// True if an address line's only tag is an optional value that's missing, which an empty list is.
pub spec fn is_excused(line: AddressLine, declared: Fields, record: Record, row: Size) -> Bool {
  line.only_value is some(mention)
    and may_be_absent(mention.name, declared)
    and given(mention, record, row) is none | some(:list([]))
}

// True if the record has every value that its letter needs: each one that's printed, and each one
// that chooses a passage, in the passages that are chosen and in every row.
pub spec fn is_complete(parts: [Part], declared: Fields, record: Record, row: Size) -> Bool {
  every part in parts {
    match part {
      :wording(_) => true
      :value(mention) => can_print(mention, record, row)
      :repeat(repeat) => rows_of(repeat.mention, record).size > 0
        and every index in 0..rows_of(repeat.mention, record).size {
          is_complete(repeat.parts, declared, record, index)
        }
      :address_line(line) =>
        is_excused(line, declared, record, row) or is_complete(line.parts, declared, record, row)
      :passage(passage) => match choice(passage, declared, record, row) {
        none => false
        some(true) => is_complete(passage.then, declared, record, row)
        some(false) => is_complete(passage.otherwise, declared, record, row)
      }
    }
  }
}

// True if the letter needs this field, and the record has no value for it. For a column, that has
// to be so in a row up to `last_row`. Nothing is needed inside a passage that can't be chosen.
pub spec fn lacks(
  name: Name,
  last_row: Size,
  parts: [Part],
  declared: Fields,
  record: Record,
  row: Size,
) -> Bool {
  any part in parts {
    match part {
      :wording(_) => false
      :value(mention) =>
        not can_print(mention, record, row) and is_blamed(name, last_row, mention, record, row)
      :repeat(repeat) => if rows_of(repeat.mention, record).size == 0 {
        is_blamed(name, last_row, repeat.mention, record, row)
      } else {
        any index in 0..rows_of(repeat.mention, record).size {
          lacks(name, last_row, repeat.parts, declared, record, index)
        }
      }
      :address_line(line) => not is_excused(line, declared, record, row)
        and lacks(name, last_row, line.parts, declared, record, row)
      :passage(passage) => match choice(passage, declared, record, row) {
        none => is_blamed(name, last_row, passage.mention, record, row)
        some(true) => lacks(name, last_row, passage.then, declared, record, row)
        some(false) => lacks(name, last_row, passage.otherwise, declared, record, row)
      }
    }
  }
}

// True if this name is to blame when the tag has nothing to go on.
pub spec fn is_blamed(
  name: Name,
  last_row: Size,
  mention: Mention,
  record: Record,
  row: Size,
) -> Bool {
  column = mention.name.column else return name == mention.name
  if mention.reading is not :total { return name == mention.name and row <= last_row }

  rows = rows_of(mention, record)
  if rows.size == 0 { return name == Name { field: mention.name.field } }
  name == mention.name
    and any index in 0..rows.size { index <= last_row and not has_amount(rows[index], column) }
}

// True if the letter lacks this field, or if this is the lowest row in which it lacks this column.
pub spec fn first_lacks(name: Name, row: Size, template: Template, record: Record) -> Bool {
  lacks(name, row, template.parts, template.declared, record, 0)
    and (row == 0 or not lacks(name, row - 1, template.parts, template.declared, record, 0))
}

// How a rejection names a value. It counts rows from 1.
pub spec fn labeled(name: Name, row: Size) -> [u8] {
  column = name.column else return name.field
  name.field + "[" + decimal(row + 1) + "]." + column
}

// True if the parts print a value, in the passages that are chosen.
pub spec fn shows_value(parts: [Part], declared: Fields, record: Record, row: Size) -> Bool {
  any part in parts {
    match part {
      :wording(_) => false
      :value(mention) => given(mention, record, row) is not none | some(:list([]))
      :repeat(repeat) => any index in 0..rows_of(repeat.mention, record).size {
        shows_value(repeat.parts, declared, record, index)
      }
      :address_line(line) => shows_value(line.parts, declared, record, row)
      :passage(passage) => match choice(passage, declared, record, row) {
        none => false
        some(true) => shows_value(passage.then, declared, record, row)
        some(false) => shows_value(passage.otherwise, declared, record, row)
      }
    }
  }
}

// True if one of the links isn't allowed, in the passages that are chosen and in any row.
pub spec fn has_bad_link(parts: [Part], declared: Fields, record: Record, row: Size) -> Bool {
  any part in parts {
    match part {
      :wording(_) => false
      :value(mention) => mention.reading is :link
        and given(mention, record, row) is some(:text(url))
        and not links.is_allowed(url)
      :repeat(repeat) => any index in 0..rows_of(repeat.mention, record).size {
        has_bad_link(repeat.parts, declared, record, index)
      }
      :address_line(line) => has_bad_link(line.parts, declared, record, row)
      :passage(passage) => match choice(passage, declared, record, row) {
        none => false
        some(true) => has_bad_link(passage.then, declared, record, row)
        some(false) => has_bad_link(passage.otherwise, declared, record, row)
      }
    }
  }
}

// True if an address line is left out. Its own wording has been judged already, in `is_bare`.
pub spec fn goes(line: AddressLine, template: Template, record: Record, row: Size) -> Bool {
  is_excused(line, template.declared, record, row)
    or (line.is_bare and every part in line.parts {
      part is :wording(_) or gives_blank(part, template, record, row)
    })
}

// In plain text a form feed is a page break, which isn't blank.
pub spec fn gives_blank(part: Part, template: Template, record: Record, row: Size) -> Bool {
  match part {
    :wording(wording) =>
      wording.text.is_blank() and (template.style.output is :html or not wording.text.has('\u{c}'))
    :value(_) | :repeat(_) | :address_line(_) => false
    :passage(passage) => match choice(passage, template.declared, record, row) {
      none => false
      some(true) => every inner in passage.then { gives_blank(inner, template, record, row) }
      some(false) => every inner in passage.otherwise { gives_blank(inner, template, record, row) }
    }
  }
}

// A stretch of a letter, which is either the template's or the customer's. It isn't escaped yet.
pub spec type Segment = wording([u8]) | value([u8])

// The letter for a complete record.
pub spec fn letter(template: Template, record: Record) -> [u8] {
  text_of(segments(template.parts, template, record, 0), template.style.output)
}

pub spec fn segments(parts: [Part], template: Template, record: Record, row: Size) -> [Segment] {
  parts.flat_map(part => match part {
    :wording(wording) => [:wording(wording.text)]
    :value(mention) => match given(mention, record, row) {
      none => []
      some(value) => [:value(spelled(value, mention.reading, template.style))]
    }
    :repeat(repeat) =>
      row_segments(repeat.parts, template, record, rows_of(repeat.mention, record).size)
    :address_line(line) => if goes(line, template, record, row) {
      [:wording(line.remains)]
    } else {
      segments(line.parts, template, record, row)
    }
    :passage(passage) => match choice(passage, template.declared, record, row) {
      none => []
      some(true) => segments(passage.then, template, record, row)
      some(false) => segments(passage.otherwise, template, record, row)
    }
  })
}

// The parts once for each of the first `count` rows, in order.
pub spec fn row_segments(
  parts: [Part],
  template: Template,
  record: Record,
  count: Size,
) -> [Segment] {
  if count == 0 { return [] }
  row_segments(parts, template, record, count - 1) + segments(parts, template, record, count - 1)
}

pub spec fn spelled(value: Value, reading: Reading, style: Style) -> [u8] {
  match value {
    :text(text) => text
    :count(count) => decimal_with_commas(count)
    :list(items) if reading is :alternatives => lists.prose(items, :either, style.has_serial_comma)
    :list(items) => lists.prose(items, :all, style.has_serial_comma)
    :money(cents) => money.printed(cents, style.currency)
    :table(table) => decimal_with_commas(table.rows.size)  // {count invoices}
    :flag(_) => []
  }
}

pub spec fn text_of(stretches: [Segment], output: Output) -> [u8] {
  stretches.flat_map(segment => match segment {
    :wording(text) => text
    :value(text) => if output is :html { text.html_escaped() } else { text }
  })
}

// The angle brackets and quotes, without which text can't begin or end a tag or an attribute.
pub spec fn markup_in(text: [u8]) -> [u8] { text.filter(byte => byte is '<' | '>' | '"' | '\'') }

// The letter with none of the customer's values in it.
pub spec fn without_values(stretches: [Segment]) -> [u8] {
  stretches.flat_map(segment => if segment is :wording(text) { text } else { [] })
}

pub spec fn values_in(stretches: [Segment]) -> [Segment] {
  stretches.filter(segment => segment is :value(_))
}

// The values that the letter would show, in order, if no address line were ever left out.
pub spec fn all_values(parts: [Part], template: Template, record: Record, row: Size) -> [Segment] {
  parts.flat_map(part => match part {
    :wording(_) => []
    :value(mention) => match given(mention, record, row) {
      none | some(:list([])) => []
      some(value) => [:value(spelled(value, mention.reading, template.style))]
    }
    :repeat(repeat) =>
      row_values(repeat.parts, template, record, rows_of(repeat.mention, record).size)
    :address_line(line) => all_values(line.parts, template, record, row)
    :passage(passage) => if choice(passage, template.declared, record, row) == true {
      all_values(passage.then, template, record, row)
    } else {
      all_values(passage.otherwise, template, record, row)
    }
  })
}

spec fn row_values(parts: [Part], template: Template, record: Record, count: Size) -> [Segment] {
  if count == 0 { return [] }
  row_values(parts, template, record, count - 1) + all_values(parts, template, record, count - 1)
}
