// One customer's values, checked against the declared fields.
import json
import unicode
import ./fields { Field, Fields, Kind }
import ./money { Cents }
import ./strict_json
import ./tables { Table }

pub type Value =
  | text(Text)
  | count(Int)
  | flag(Bool)
  | list(List<Text>)
  | money(Cents)
  | table(Table)

// A field that was left out, null or blank has no entry. A table's row is one of these too.
pub type Record = Map<Text, Value>

spec fn kind_of(value: Value) -> Kind {
  match value {
    :text(_) => :text
    :count(_) => :count
    :flag(_) => :flag
    :list(_) => :list
    :money(_) => :money
    :table(_) => :table
  }
}

// True if the record has only declared fields, with values of their kinds, and so does each row.
spec fn fits(record: Record, declared: Fields) -> Bool {
  every name, value in record { declared.get(name) is some(field) and suits(value, field) }
}

spec fn suits(value: Value, field: Field) -> Bool {
  field.kind == kind_of(value)
    and if value is :table(table) {
      every row in table.rows { fits(row, field.columns) }
    }
}

pub fn parse(source: [u8], declared: Fields) -> Record fails json.Error {
  // The template was checked for these kinds, so the record mustn't have any other.
  claim if succeeds { fits(result, declared) }

  document = strict_json.parse(source)
  read_record(document.root(), declared)
}

fn read_record(node: json.Node, declared: Fields) -> Record fails json.Error {
  claim if succeeds { fits(result, declared) }

  var record = Record()
  for member in node.entries() {
    // If unknown names were skipped, a misspelled optional field would silently leave the letter.
    field = declared.get(member.name) else fail member.value.error("isn't a declared field")
    if read_value(member.value, field) is some(value) { record[member.name] = value }
  }

  record
}

fn read_value(node: json.Node, field: Field) -> Value? fails json.Error {
  claim if succeeds and result is some(value) { suits(value, field) }

  if node.value() is :null { return none }

  match field.kind {
    :text => :text(try read_text(node))
    :count => :count(strict_json.int(node, min: 0))
    :flag => :flag(node.bool())
    :list => :list(read_items(node, f: item => read_text(item) else fail item.error("is blank")))
    :money => :money(
      money.parse(try read_text(node)) else fail node.error(
        "must have an optional minus, 1 to 12 digits, and optionally a point with one or two more"
      )
    )
    :table =>
      :table(Table(read_items(node, tables.max_rows, row => read_record(row, field.columns))))
  }
}

// Reads an array. An error's path counts its items from 1, where the library's counts from 0.
fn read_items<T>(
  node: json.Node,
  max_items: Int = Int.max_value(),
  f: fn(json.Node) -> T fails json.Error,
) -> List<T> fails json.Error {
  node.list(max_items: max_items, f: f) catch e {
    // Only this array's index changes, since an undeclared name further on may look like one.
    opening = node.error("").path + "["
    inside = e.path.strip_prefix(opening) else fail e
    (digits, rest) = inside.cut(']')
    index = digits.to_int() else panic("an item's path has its index")
    fail json.Error { ..e, path: "{opening}{index + 1}]{rest else ""}" }
  }
}

// Returns the text trimmed and on one line, so that data can't add lines to a letter. Returns none
// if there's nothing to see in it.
fn read_text(node: json.Node) -> Text? fails json.Error {
  var line = "", is_visible = false
  for c in node.text().replace("\r\n", "\n").chars {
    if is_break(c) {
      line.push(' ')
    } else if is_control(c) {
      fail node.error("has a control character")
    } else {
      line.push_char(c)
      is_visible = is_visible or not is_invisible(c)
    }
  }

  if is_visible { unicode.trim(line) } else { none }
}

fn is_invisible(c: Char) -> Bool {
  c.is_space()
    or unicode.is_default_ignorable(c)
    or unicode.category(c) is :format
    or c is '\u{2800}' | '\u{16fe4}' | '\u{1d159}'  // a blank in braille, Khitan and music
}

fn is_break(c: Char) -> Bool { c is '\t' | '\n' | '\r' | '\u{85}' | '\u{2028}' | '\u{2029}' }

// The last two ranges change the direction of the text that follows, including the template's own.
pub fn is_control(c: Char) -> Bool {
  c is '\u{0}'..='\u{1f}' | '\u{7f}'..='\u{9f}' | '\u{202a}'..='\u{202e}' | '\u{2066}'..='\u{2069}'
}
