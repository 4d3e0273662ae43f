// What README.md says of a letter, as terms for claims. This module is never built, and it mustn't
// call the code that writes letters, or one slip would change both.
part proofs/letter_rules

import ./fields { Fields }
import ./lists { Conjunction }
import ./money
import ./records { Record, Value }
import ./syntax { AddressLine, Part, Passage }
import ./templates { Output, Style, Template }

// True if the letter has the first of two passages, and false if it has the second. It's none if
// the record doesn't say.
pub spec fn choice(passage: Passage, declared: Fields, record: Record) -> Bool? {
  may_be_absent = declared.get(passage.mention.name.field)?.is_optional == true
  match (passage.test, record.get(passage.mention.name.field)) {
    (_, none) => if may_be_absent { false } else { none }

    // {if late}
    (:is_set, some(:flag(flag))) => flag
    (:is_set, some(:count(count))) => count >= 1
    (:is_set, some(:list(items))) => items.size >= 1
    (:is_set, some(:text(_))) => true
    (:is_set, some(:money(cents))) => cents >= 1
    (:is_set, some(:table(table))) => table.rows.size >= 1

    // {if negative balance}
    (:is_negative, some(:money(cents))) => cents <= -1
    (:is_negative, some(_)) => false

    // {if one days} and {plural days|day|days}
    (:is_one, some(:count(count))) => count == 1
    (:is_one, some(:list(items))) => items.size == 1
    (:is_one, some(:table(table))) => table.rows.size == 1
    (:is_one, some(_)) => false

    // An address line whose only tag is this value
    (:is_supplied, some(:list(items))) => items.size >= 1 or not may_be_absent
    (:is_supplied, some(_)) => true
  }
}

// True if the record has every value that its letter needs: each one that's printed, and each one
// that chooses a passage, in the passages that are chosen.
pub spec fn is_complete(parts: [Part], declared: Fields, record: Record) -> Bool {
  every part in parts {
    match part {
      :wording(_) => true
      :value(mention, _) => match record.get(mention.name.field) {
        none => false
        some(:list(items)) => items.size > 0
        else => true
      }
      :address_line(line) => is_complete(line.parts, declared, record)
      :passage(passage) => match choice(passage, declared, record) {
        none => false
        some(true) => is_complete(passage.then, declared, record)
        some(false) => is_complete(passage.otherwise, declared, record)
      }
    }
  }
}

// True if the letter needs this field, and the record has no value for it. Nothing is needed inside
// a passage that can't be chosen.
pub spec fn lacks(name: Text, parts: [Part], declared: Fields, record: Record) -> Bool {
  any part in parts {
    match part {
      :wording(_) => false
      :value(mention, _) =>
        mention.name.field == name and record.get(name) is none | some(:list([]))
      :address_line(line) => lacks(name, line.parts, declared, record)
      :passage(passage) => match choice(passage, declared, record) {
        none => passage.mention.name.field == name
        some(true) => lacks(name, passage.then, declared, record)
        some(false) => lacks(name, passage.otherwise, declared, record)
      }
    }
  }
}

// True if the parts print a value, in the passages that are chosen.
pub spec fn shows_value(parts: [Part], declared: Fields, record: Record) -> Bool {
  any part in parts {
    match part {
      :wording(_) => false
      :value(_, _) => true
      :address_line(line) => shows_value(line.parts, declared, record)
      :passage(passage) => match choice(passage, declared, record) {
        none => false
        some(true) => shows_value(passage.then, declared, record)
        some(false) => shows_value(passage.otherwise, declared, record)
      }
    }
  }
}

// True if an address line is left out. Its own wording has been judged already, in `is_bare`.
pub spec fn goes(line: AddressLine, declared: Fields, record: Record) -> Bool {
  line.is_bare
    and every part in line.parts { part is :wording(_) or gives_blank(part, declared, record) }
}

pub spec fn gives_blank(part: Part, declared: Fields, record: Record) -> Bool {
  match part {
    :wording(wording) => wording.text.is_blank()
    :value(_, _) | :address_line(_) => false
    :passage(passage) => match choice(passage, declared, record) {
      none => false
      some(true) => every inner in passage.then { gives_blank(inner, declared, record) }
      some(false) => every inner in passage.otherwise { gives_blank(inner, declared, record) }
    }
  }
}

// A stretch of a letter, which is either the template's or the customer's. It isn't escaped yet.
pub spec type Segment = wording([u8]) | value([u8])

// The letter for a complete record.
pub spec fn letter(template: Template, record: Record) -> [u8] {
  text_of(segments(template.parts, template, record), template.style.output)
}

pub spec fn segments(parts: [Part], template: Template, record: Record) -> [Segment] {
  parts.flat_map(part => match part {
    :wording(wording) => [:wording(wording.text)]
    :value(mention, conjunction) => match record.get(mention.name.field) {
      none => []
      some(value) => [:value(spelled(value, conjunction, template.style))]
    }
    :address_line(line) => if goes(line, template.declared, record) {
      [:wording(line.remains)]
    } else {
      segments(line.parts, template, record)
    }
    :passage(passage) => match choice(passage, template.declared, record) {
      none => []
      some(true) => segments(passage.then, template, record)
      some(false) => segments(passage.otherwise, template, record)
    }
  })
}

pub spec fn spelled(value: Value, conjunction: Conjunction, style: Style) -> [u8] {
  match value {
    :text(text) => text
    :count(count) => decimal_with_commas(count)
    :list(items) => lists.prose(items, conjunction, style.has_serial_comma)
    :money(cents) => money.printed(cents, style.currency)
    :table(table) => decimal_with_commas(table.rows.size)  // {count invoices}
    :flag(_) => []
  }
}

pub spec fn text_of(stretches: [Segment], output: Output) -> [u8] {
  stretches.flat_map(segment => match segment {
    :wording(text) => text
    :value(text) => if output is :html { text.html_escaped() } else { text }
  })
}

// The angle brackets and quotes, without which text can't begin or end a tag or an attribute.
pub spec fn markup_in(text: [u8]) -> [u8] { text.filter(byte => byte is '<' | '>' | '"' | '\'') }

// The letter with none of the customer's values in it.
pub spec fn without_values(stretches: [Segment]) -> [u8] {
  stretches.flat_map(segment => if segment is :wording(text) { text } else { [] })
}

pub spec fn values_in(stretches: [Segment]) -> [Segment] {
  stretches.filter(segment => segment is :value(_))
}

// The values that the letter would show, in order, if no address line were ever left out.
pub spec fn all_values(parts: [Part], template: Template, record: Record) -> [Segment] {
  parts.flat_map(part => match part {
    :wording(_) => []
    :value(mention, conjunction) => match record.get(mention.name.field) {
      none | some(:list([])) => []
      some(value) => [:value(spelled(value, conjunction, template.style))]
    }
    :address_line(line) => all_values(line.parts, template, record)
    :passage(passage) => if passage.test is :is_supplied
        or choice(passage, template.declared, record) == true {
      all_values(passage.then, template, record)
    } else {
      all_values(passage.otherwise, template, record)
    }
  })
}
