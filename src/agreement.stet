// Checks that a template's parts agree with the declared fields.
import ./fields { Field, Fields, Kind, Name }
import ./syntax { Mention, Part, Passage }
import ./tokens { Problem, Test }

pub data Findings { problems: List<Problem> = [], used: Set<Name> = Set() }

// True if each tag names a declared field of a kind that suits it, and an optional field is printed
// or counted only within a passage that depends on it. `present` has those passages' fields.
pub spec fn agrees(parts: [Part], declared: Fields, present: [Name]) -> Bool {
  every part in parts {
    match part {
      :wording(_) => true
      :value(mention, _) if mention.reading is :row_count =>
        visible(mention.name, declared)?.kind == Kind.table
      :value(mention, conjunction) => visible(mention.name, declared) is some(field)
        and (if conjunction is :either {
          field.kind is :list
        } else {
          field.kind is not :flag | :table
        })
        and (not field.is_optional or present.has(mention.name))
      :address_line(line) => agrees(line.parts, declared, present)
      :passage(passage) => may_ask(passage.test, passage.mention.name, declared, present)
        and agrees(passage.then, declared, present + [passage.mention.name])
        and agrees(passage.otherwise, declared, present)
    }
  }
}

spec fn may_ask(test: Test, name: Name, declared: Fields, present: [Name]) -> Bool {
  match test {
    :is_set =>
      visible(name, declared) is some(field) and (field.is_optional or field.kind is not :text)
    :is_one => visible(name, declared) is some(field)
      and field.kind is :count | :list | :table
      and (not field.is_optional or present.has(name))
    :is_negative => visible(name, declared) is some(field) and field.kind is :money
    :is_supplied => true
  }
}

spec fn visible(name: Name, declared: Fields) -> Field? {
  if name.column is none { declared.get(name.field) } else { none }
}

pub fn check(parts: [Part], declared: Fields) -> Findings {
  claim result.problems.is_empty() == agrees(parts, declared, [])

  var findings = Findings {}
  findings.check_parts(parts, declared, [])
  findings
}

// `present` has the fields that the enclosing passages have found a value for.
fn Findings.check_parts(edit self, parts: [Part], declared: Fields, present: [Name]) {
  claim @problems.is_empty() == (old @problems.is_empty() and agrees(parts, declared, present))

  for part in parts {
    match part {
      :wording(_) => {}
      :value(mention, _) if mention.reading is :row_count =>
        @note(mention, declared, :count_rows, present)
      :value(mention, :all) => @note(mention, declared, :print, present)
      :value(mention, :either) => @note(mention, declared, :offer, present)
      :address_line(line) => @check_parts(line.parts, declared, present)
      :passage(Passage { test, mention, then, otherwise }) => {
        if use_of(test) is some(use) { @note(mention, declared, use, present) }
        @check_parts(then, declared, present + [mention.name])
        @check_parts(otherwise, declared, present)
      }
    }
  }
}

fn Findings.note(edit self, mention: Mention, declared: Fields, use: Use, present: [Name]) {
  name = mention.name
  @used.add(name)
  @used.add(Name { field: name.field })  // To name a column is to name its table.
  complaint = if fields.find(declared, name) is some(field) {
    if name.column is none {
      objection(use, field, present.has(name))
    } else {
      `is a column, so it needs its table's {each} around it`
    }
  } else {
    "isn't a declared field"
  }

  if complaint is some(words) {
    @problems.push(Problem { at: mention.at, message: "{name.text().first_bytes(80)} {words}" })
  }
}

// Returns the fields that no tag names. A table that one does name has its columns listed instead.
pub fn Findings.unused(self, declared: Fields) -> List<Text> {
  var unused = List<Text>()
  for field_name, field in declared {
    var name = Name { field: field_name }
    if not @used.has(name) {
      unused.push(name.text())
      continue
    }

    for column, _ in field.columns {
      name.column = column
      if not @used.has(name) { unused.push(name.text()) }
    }
  }

  unused
}

type Use = print | offer | test | count | test_sign | count_rows

table use_of(test: Test) -> Use? {
  :is_set      => :test
  :is_one      => :count
  :is_negative => :test_sign
  :is_supplied => none  // The line's own tag is checked.
}

// Says why a field can't be used in this way, if it can't.
fn objection(use: Use, field: Field, is_present: Bool) -> Str? {
  wrong_kind(use, field.kind) else wrong_optionality(use, field.kind, field.is_optional, is_present)
}

table wrong_kind(use: Use, kind: Kind) -> Str? {
  :print          | :flag                     => "is a flag, so it can't be printed"
  :print          | :table                    => "is a table, so it can't be printed"
  :print or :test | _                         => none
  :offer          | :list                     => none
  :offer          | _                         => "isn't a list, so it has no alternatives"
  :count          | :count or :list or :table => none
  :count          | _                         => "isn't a count or a list, so it has no plural"
  :test_sign      | :money                    => none
  :test_sign      | _                         => "isn't an amount, so it can't be negative"
  :count_rows     | :table                    => none
  :count_rows     | _                         => "isn't a table, so it has no rows"
}

table wrong_optionality(use: Use, kind: Kind, is_optional: Bool, is_present: Bool) -> Str? {
  :print or :offer or :count | _     | true  | false => `is optional, so it needs an {if} around it`
  :test                      | :text | false | _     => "isn't optional, so the test can't fail"
  _                          | _     | _     | _     => none
}
