// The fields that a client says it will supply.
import json

pub type Kind = text | count | flag | list | money | table

// A record may leave out any field that its letter doesn't need. An optional field is one whose
// absence is itself an answer, as when an address has no second line. Only a table has columns.
pub data Field { kind: Kind, is_optional: Bool, columns: Fields = Fields() }

pub type Fields = Map<Text, Field>

// What a tag names: a field such as `name`, or a table's column such as `invoices.no`.
pub data Name { field: Text, column: Text? = none }

pub fn Name.text(self) -> Text {
  if @column is some(column) { "{@field}.{column}" } else { @field }
}

pub fn find(declared: Fields, name: Name) -> read Field? {
  field = try declared.get(name.field)
  column = name.column else return field
  field.columns.get(column)
}

const name_bytes = ascii_set_where(c => c.is_letter() or c.is_digit() or c == '_')
const keywords: List<Text> = ["if", "one", "else", "end", "plural", "either", "address"]

pub fn parse_name(word: Str) -> Name? {
  (field, rest) = word.cut('.')
  if not is_name(field) { return none }

  column = rest else return Name { field }
  if is_name(column) { Name { field, column } } else { none }
}

fn is_name(word: Str) -> Bool {
  not word.is_empty()
    and word.bytes.all(b => name_bytes.has(b))
    and not keywords.any(keyword => keyword == word)
}

// Reads an object such as {"name": "text", "unit": "text?", "invoices": {"no": "text"}}.
// allow(may-not-terminate): A column can't be a table, so this goes only one level down.
pub fn from_json(node: json.Node, are_columns: Bool = false) -> Fields fails json.Error {
  var declared = Fields()
  for member in node.entries() {
    if not is_name(member.name) {
      fail member.value.error("must be named with letters, digits and _, and not with a keyword")
    }

    declared[member.name] = read_field(member.value, are_columns)
  }

  declared
}

fn read_field(node: json.Node, is_column: Bool) -> Field fails json.Error {
  if node.as_object() is none {
    return parse_field(node.text())
      else fail node.error("must be text, count, flag, list or money, with a ? if it's optional")
  }

  if is_column { fail node.error("is a column, so it can't be a table") }
  columns = from_json(node, are_columns: true)
  if columns.is_empty() { fail node.error("is a table, so it needs a column") }
  Field { kind: :table, is_optional: false, columns }
}

fn parse_field(spelling: Str) -> Field? {
  kind = try Kind.from_name(spelling.strip_suffix("?") else spelling)
  if kind is :table { return none }  // A table is declared by its columns.
  Field { kind, is_optional: spelling.ends_with("?") }
}
