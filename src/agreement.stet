// Checks that a template's parts agree with the declared fields.
import ./fields { Field, Fields, Kind }
import ./syntax { Mention, Part, Passage }
import ./tokens { Problem, Test }

pub data Findings { problems: List<Problem> = [], used: Set<Text> = Set() }

// True if each tag names a declared field of a kind that suits it, and an optional field is printed
// or counted only within a passage that depends on it. `present` has those passages' fields.
pub spec fn agrees(parts: [Part], declared: Fields, present: [Str]) -> Bool {
  every part in parts {
    match part {
      :wording(_) => true
      :value(mention, _) if mention.reading is :row_count =>
        declared.get(mention.field)?.kind == Kind.table
      :value(mention, conjunction) => declared.get(mention.field) is some(field)
        and (if conjunction is :either {
          field.kind is :list
        } else {
          field.kind is not :flag | :table
        })
        and (not field.is_optional or present.has(mention.field))
      :address_line(line) => agrees(line.parts, declared, present)
      :passage(passage) => may_ask(passage.test, passage.mention.field, declared, present)
        and agrees(passage.then, declared, present + [passage.mention.field[..]])
        and agrees(passage.otherwise, declared, present)
    }
  }
}

spec fn may_ask(test: Test, name: Str, declared: Fields, present: [Str]) -> Bool {
  match test {
    :is_set => declared.get(name) is some(field) and (field.is_optional or field.kind is not :text)
    :is_one => declared.get(name) is some(field)
      and field.kind is :count | :list | :table
      and (not field.is_optional or present.has(name))
    :is_negative => declared.get(name) is some(field) and field.kind is :money
    :is_supplied => true
  }
}

pub fn check(parts: [Part], declared: Fields) -> Findings {
  claim result.problems.is_empty() == agrees(parts, declared, [])

  var findings = Findings {}
  findings.check_parts(parts, declared, [])
  findings
}

// `present` has the fields that the enclosing passages have found a value for.
fn Findings.check_parts(edit self, parts: [Part], declared: Fields, present: [Str]) {
  claim @problems.is_empty() == (old @problems.is_empty() and agrees(parts, declared, present))

  for part in parts {
    match part {
      :wording(_) => {}
      :value(mention, _) if mention.reading is :row_count =>
        @note(mention, declared, :count_rows, present)
      :value(mention, :all) => @note(mention, declared, :print, present)
      :value(mention, :either) => @note(mention, declared, :offer, present)
      :address_line(line) => @check_parts(line.parts, declared, present)
      :passage(Passage { test, mention, then, otherwise }) => {
        if use_of(test) is some(use) { @note(mention, declared, use, present) }
        @check_parts(then, declared, present + [mention.field[..]])
        @check_parts(otherwise, declared, present)
      }
    }
  }
}

fn Findings.note(edit self, mention: Mention, declared: Fields, use: Use, present: [Str]) {
  @used.add(mention.field)
  complaint = if declared.get(mention.field) is some(field) {
    objection(use, field, present.has(mention.field))
  } else {
    "isn't a declared field"
  }

  if complaint is some(words) {
    @problems.push(Problem { at: mention.at, message: "{mention.field.first_bytes(80)} {words}" })
  }
}

type Use = print | offer | test | count | test_sign | count_rows

table use_of(test: Test) -> Use? {
  :is_set      => :test
  :is_one      => :count
  :is_negative => :test_sign
  :is_supplied => none  // The line's own tag is checked.
}

// Says why a field can't be used in this way, if it can't.
fn objection(use: Use, field: Field, is_present: Bool) -> Str? {
  wrong_kind(use, field.kind) else wrong_optionality(use, field.kind, field.is_optional, is_present)
}

table wrong_kind(use: Use, kind: Kind) -> Str? {
  :print          | :flag                     => "is a flag, so it can't be printed"
  :print          | :table                    => "is a table, so it can't be printed"
  :print or :test | _                         => none
  :offer          | :list                     => none
  :offer          | _                         => "isn't a list, so it has no alternatives"
  :count          | :count or :list or :table => none
  :count          | _                         => "isn't a count or a list, so it has no plural"
  :test_sign      | :money                    => none
  :test_sign      | _                         => "isn't an amount, so it can't be negative"
  :count_rows     | :table                    => none
  :count_rows     | _                         => "isn't a table, so it has no rows"
}

table wrong_optionality(use: Use, kind: Kind, is_optional: Bool, is_present: Bool) -> Str? {
  :print or :offer or :count | _     | true  | false => `is optional, so it needs an {if} around it`
  :test                      | :text | false | _     => "isn't optional, so the test can't fail"
  _                          | _     | _     | _     => none
}
