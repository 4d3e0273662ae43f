// Checks that a template's parts agree with the declared fields.
import ./fields { Field, Fields, Kind, Name }
import ./syntax { Mention, Part, Passage }
import ./tokens { Problem, Reading, Test }

// `used` has each field and column that a tag names.
pub data Report { problems: List<Problem> = [], used: Set<Name> = Set() }

// True if each tag names a declared field or column of a kind that suits it, and an optional one is
// printed or counted only within a passage that depends on it, or as an address line's only tag.
// `present` has those names, and `table` is the one whose {each} the parts are in.
pub spec fn agrees(parts: [Part], declared: Fields, present: [Name], table: Str?) -> Bool {
  every part in parts {
    match part {
      :wording(_) => true
      :value(mention) => visible(mention, declared, table) is some(field)
        and may_print(mention.reading, field, present.has(mention.name))
      :address_line(line) => match line.only_value {
        some(mention) => agrees(line.parts, declared, present + [mention.name], table)
        none => agrees(line.parts, declared, present, table)
      }
      :passage(passage) => visible(passage.mention, declared, table) is some(field)
        and may_ask(passage.test, field, present.has(passage.mention.name))
        and agrees(passage.then, declared, present + [passage.mention.name], table)
        and agrees(passage.otherwise, declared, present, table)
      :repeat(repeat) => table is none
        and visible(repeat.mention, declared, table)?.kind == Kind.table
        and agrees(repeat.parts, declared, present, repeat.mention.name.field[..])
    }
  }
}

// A column can be seen only inside its own table's {each}, or in a total. That needs a column of
// amounts that isn't optional.
spec fn visible(mention: Mention, declared: Fields, table: Str?) -> Field? {
  field = try declared.get(mention.name.field)
  if mention.reading is :total {
    summed = try field.columns.get(try mention.name.column)
    return if summed.kind is :money and not summed.is_optional { summed } else { none }
  }

  column = mention.name.column else return field
  if table == mention.name.field[..] { field.columns.get(column) } else { none }
}

spec fn may_print(reading: Reading, field: Field, is_present: Bool) -> Bool {
  is_known = not field.is_optional or is_present
  match reading {
    :value => field.kind is not :flag | :table and is_known
    :alternatives => field.kind is :list and is_known
    :rows => field.kind is :table
    :total => true
    :link => field.kind is :text and is_known
  }
}

spec fn may_ask(test: Test, field: Field, is_present: Bool) -> Bool {
  match test {
    :is_set => field.is_optional or field.kind is not :text
    :is_one => field.kind is :count | :list | :table and (not field.is_optional or is_present)
    :is_negative => field.kind is :money
  }
}

pub fn check(parts: [Part], declared: Fields) -> Report {
  claim result.problems.is_empty() == agrees(parts, declared, [], none)

  var report = Report {}
  report.check_parts(parts, declared, [], none)
  report
}

// `present` has the names that the enclosing passages have found a value for, and `table` is the
// one whose {each} the parts are in.
fn Report.check_parts(edit self, parts: [Part], declared: Fields, present: [Name], table: Str?) {
  claim @problems.is_empty()
    == (old @problems.is_empty() and agrees(parts, declared, present, table))

  for part in parts {
    match part {
      :wording(_) => {}
      :value(mention) => @note(mention, declared, table, field => {
        objection_to_reading(mention.reading, field, present.has(mention.name))
      })
      :address_line(line) => match line.only_value {
        some(mention) => @check_parts(line.parts, declared, present + [mention.name], table)
        none => @check_parts(line.parts, declared, present, table)
      }
      :passage(Passage { test, mention, then, otherwise }) => {
        @note(mention, declared, table, field => {
          objection_to_test(test, field, present.has(mention.name))
        })

        @check_parts(then, declared, present + [mention.name], table)
        @check_parts(otherwise, declared, present, table)
      }
      :repeat(repeat) => {
        if table is none {
          @note(repeat.mention, declared, table, field => objection_to_reading(:rows, field, false))
        } else {
          @problems.push(Problem {
            at: repeat.mention.at,
            message: `an {each} can't stand in another`,
          })
        }

        @check_parts(repeat.parts, declared, present, repeat.mention.name.field[..])
      }
    }
  }
}

// `objection` says why the tag can't use a field that it can see, if it can't.
fn Report.note(
  edit self,
  mention: Mention,
  declared: Fields,
  table: Str?,
  objection: fn(Field) -> Text?,
) {
  name = mention.name
  @used.add(name)
  if name.column is not none { @used.add(Name { field: name.field }) }  // That names its table too.
  complaint: Text? = match fields.find(declared, name) {
    none => "isn't a declared field"
    some(field) if mention.reading is :total =>
      objection_to_total(name, field) else objection(field)
    some(_) if name.column is not none and table != name.field[..] =>
      `is a column, so it needs its table's {each} around it`
    some(field) => objection(field)
  }

  if complaint is some(words) {
    @problems.push(Problem { at: mention.at, message: "{name.text().first_bytes(80)} {words}" })
  }
}

// Returns the fields that no tag names. A table that one does name has its columns listed instead.
// Each of those repeats the table's name, so this returns none if they come to over `max_size`
// bytes.
pub fn Report.unused(self, declared: Fields, max_size: Size) -> List<Text>? {
  var unused = List<Text>(), size = 0
  for field_name, field in declared {
    var name = Name { field: field_name }
    if not @used.has(name) {
      unused.push(name.text())
      continue
    }

    for column, _ in field.columns {
      name.column = column
      if @used.has(name) { continue }

      text = name.text()
      size += text.size
      if size > max_size { return none }
      unused.push(text)
    }
  }

  unused
}

const needs_if = `is optional, so it needs an {if} around it`

fn objection_to_reading(reading: Reading, field: Field, is_present: Bool) -> Text? {
  if unreadable(reading, field.kind) is some(objection) { return objection }
  if field.is_optional and not is_present and reading is not :rows { needs_if } else { none }
}

table unreadable(reading: Reading, kind: Kind) -> Str? {
  :value           | :flag  => "is a flag, so it can't be printed"
  :value           | :table => "is a table, so it can't be printed"
  :value or :total | _      => none
  :alternatives    | :list  => none
  :alternatives    | _      => "isn't a list, so it has no alternatives"
  :rows            | :table => none
  :rows            | _      => "isn't a table, so it has no rows"
  :link            | :text  => none
  :link            | _      => "isn't a text, so it can't be a link"
}

fn objection_to_test(test: Test, field: Field, is_present: Bool) -> Text? {
  if untestable(test, field.kind, field.is_optional) is some(objection) { return objection }
  if field.is_optional and not is_present and test is :is_one { needs_if } else { none }
}

table untestable(test: Test, kind: Kind, is_optional: Bool) -> Str? {
  :is_set      | :text                     | false => "isn't optional, so the test can't fail"
  :is_set      | _                         | _     => none
  :is_one      | :count or :list or :table | _     => none
  :is_one      | _                         | _     => "isn't a count or a list, so it has no plural"
  :is_negative | :money                    | _     => none
  :is_negative | _                         | _     => "isn't an amount, so it can't be negative"
}

fn objection_to_total(name: Name, field: Field) -> Text? {
  if name.column is none or field.kind is not :money {
    return "isn't a column of amounts, so it has no total"
  }

  if field.is_optional { "is optional, so it has no total" } else { none }
}
