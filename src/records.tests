fn record_of(source: Str) -> Record {
  declaration =
    json.parse(`{"name": "text", "days": "count", "late": "flag", "items": "list", "due": "money"}`)
  parse(source, fields.from_json(declaration.root()))
}

fn complaint(source: Str) -> Text {
  _ = record_of(source) catch e { return e.public_message() }
  "accepted"
}

test "each kind of value is read" {
  record = record_of(`{"name": "Zoë", "days": 0, "late": false, "items": [" gas", "water"]}`)
  expect record.get("name") == Value.text("Zoë")
  expect record.get("days") == Value.count(0)
  expect record.get("late") == Value.flag(false)
  expect record.get("items") == Value.list(["gas", "water"])
}

test "null and blank text count as missing" {
  value = each(`null`, `""`, `" \t\n"`, `"\u00a0"`, `"\u200b \ufeff"`, `"\u2800"`)
  expect record_of(`{"name": VALUE}`.replace("VALUE", value)).is_empty()
}

test "text is trimmed and put on one line" {
  record = record_of(`{"name": " Ann\r\nPay\nto\u2028me\t"}`)
  expect record.get("name") == Value.text("Ann Pay to me")
}

test "a value that doesn't fit its field is refused" {
  source = each(
    `{"name": 5}`,
    `{"name": "a\u0000"}`,
    `{"name": "\u001b[2J"}`,
    `{"name": "\u202eAnn"}`,
    `{"name": "\ud800"}`,
    `{"name": "Ann", "name": "Bob"}`,
    `{"days": -1}`,
    `{"days": 1.5}`,
    `{"days": "1"}`,
    `{"days": 9223372036854775808}`,
    `{"late": "false"}`,
    `{"items": "gas"}`,
    `{"items": ["gas", null]}`,
    `{"name": "Ann"`,
    `[]`,
    "",
  )
  expect record_of(source) fails json.Error { .. }
}

test "a surrogate pair is one character, and half of one is refused" {
  expect record_of(`{"name": "\ud83d\ude00"}`).get("name") == Value.text("\u{1f600}")
  expect complaint(`{"name": "\ud800"}`) == "has half of a surrogate pair"
}

test "a long account number isn't taken for a count" {
  expect complaint(`{"days": "40001234567890123"}`) == `"days": must be a whole number, 0 or more`
}

expect complaint(`{"nmae": "Ann"}`) == `"nmae": isn't a declared field`
expect complaint(`{"items": ["gas", " "]}`) == `"items[2]": is blank`

// Plain text has no escapes, so this is all that keeps a value from adding lines to a letter. And a
// line stays for any value, so a blank one would leave a gap.
test "no character makes a value that's blank, or that has a line break or a control character" {
  var kept = 0
  for code in 0..0x10000 {
    character = Char.of(u32(code)) else continue  // a surrogate
    for text in ["{character}", "a{character}b"] {
      source = json.object().text("name", text).finish()
      record = record_of(source) catch _ { continue }
      some(:text(value)) = record.get("name") else continue
      expect not value.is_blank()
      expect value.chars.all(
        c => Int(c) >= 0x20 and Int(c) is not 0x7f..=0x9f | 0x2028..=0x202e | 0x2066..=0x2069
      )
      kept += 1
    }
  }

  expect kept > 120_000
}

fn characters_with(property: Str) -> List<Char> {
  ranges = unicode.property_ranges(property) else panic("Unicode has this property")
  var characters = List<Char>()
  for range in ranges.chunks(2) {
    for code in range[0]..=range[1] {
      characters.push(Char.of(u32(code)) else panic("a surrogate has none of these properties"))
    }
  }

  characters
}

fn has_name(text: Str) -> Bool {
  record = record_of(json.object().text("name", text).finish()) catch _ { return false }
  record.has("name")
}

// Unicode has no property for the last three, which are symbols and marks that are drawn as a gap.
test "a name needs something to see, and a letter or a digit of any script will do" {
  unseen = Set.of(
    ["White_Space", "Default_Ignorable_Code_Point", "Control", "Format"].flat_map(characters_with)
      + ['\u{2800}', '\u{16fe4}', '\u{1d159}']
  )
  expect unseen.keys().filter(c => has_name("{c} {c}")).map(c => Int(c).hex(4)) == []

  seen = ["Letter", "Number", "Punctuation", "Symbol"].flat_map(characters_with)
  expect seen.filter(c => not unseen.has(c) and not has_name("{c}")) == []
}

test "a field takes only the JSON of its own kind, and keeps its value" (number: Int) {
  for digits in ["{number}", "{Int.max_value()}"] {
    count = digits.to_int() else panic("these are an Int's digits")
    sent: List<(Text, Text, Value?)> = [
      ("name", "\"{digits}\"", Value.text(digits)),
      ("days", digits, if count >= 0 { Value.count(count) } else { none }),
      ("late", "{count > 0}", Value.flag(count > 0)),
      ("items", "[\"{digits}\"]", Value.list([digits])),
    ]

    for (field, _, _) in sent {
      for (suited_field, spelling, value) in sent {
        source = "\{\"{field}\": {spelling}}"
        if field == suited_field and value is some(expected) {
          expect record_of(source).get(field) == expected
        } else {
          expect record_of(source) fails json.Error { .. }
        }
      }
    }
  }
}

test "an amount is a string, which is trimmed" {
  expect record_of(`{"due": "\u00a0-12.3\n"}`).get("due") == Value.money(-1230)
  expect record_of(`{"due": VALUE}`.replace("VALUE", each(`null`, `""`, `" \u200b"`))).is_empty()
}

test "a value that isn't a well-formed string is refused as an amount" {
  value = each(`5`, `5.5`, `40001234567890123`, `true`, `["5"]`, `"1.005"`, `"1\n2"`, `"5\u200b"`)
  expect record_of(`{"due": VALUE}`.replace("VALUE", value)) fails json.Error { .. }
}

fn invoices_of(rows: Str) -> List<Record> {
  declaration = json.parse(`{"name": "text", "invoices": {"no": "text", "amount": "money"}}`)
  record = parse(`{"invoices": ` + rows + "}", fields.from_json(declaration.root()))
  some(:table(table)) = record.get("invoices") else panic("the record has its table")
  table.rows
}

test "each row is read as a record is" {
  expect invoices_of(`[{"no": " A\n1", "amount": "5"}, {"no": null, "amount": " "}, {}]`)
    == [Map.of_pairs([("no", Value.text("A 1")), ("amount", Value.money(500))]), Record(), Record()]
}

test "one bad row is enough to refuse a record" {
  row = each(
    `null`,
    `[]`,
    `"A-2"`,
    `{"due": "5"}`,
    `{"name": "Ann"}`,
    `{"no": "a", "no": "b"}`,
    `{"no": "a\u0000"}`,
    `{"no": "\ud800"}`,
    `{"amount": 5}`,
    `{"amount": "1.005"}`,
    `{"amount": "1,200"}`,
    `{"amount": "$5"}`,
    `{"amount": ".5"}`,
    `{"amount": "5."}`,
    `{"amount": "1000000000000"}`,
  )
  expect invoices_of(`[{"no": "A-1"}, ` + row + "]") fails json.Error { .. }
}

test "a table is an array of up to 2,000 rows" {
  expect invoices_of("[{`{},`.repeat(1999)}\{}]").size == 2000
  expect invoices_of("[{`{},`.repeat(2000)}\{}]") fails json.Error { .. }
  expect invoices_of(each(`{}`, `""`, `0`)) fails json.Error { .. }
}

// Returns what a rejection's message names.
fn blamed(source: Str) -> Text {
  declaration = json.parse(`{"bills": "list", "invoices": {"amount": "money", "for": "list?"}}`)
  _ = parse(source, fields.from_json(declaration.root())) catch e {
    return e.public_message().trim_prefix(`"`).cut('"').0
  }

  "nothing"
}

test blamed {
  `{"invoices":[{"amount":"5"},{"amount":"1,200"}]}` => "invoices[2].amount"
  `{"invoices":[{"amount":"x"}]}`                    => "invoices[1].amount"
  `{"invoices":[{"amount":"5"},7]}`                  => "invoices[2]"
  `{"invoices":[{"amount":"5"},{"amount":"5","for":["gas","water",""]}]}` => "invoices[2].for[3]"
  `{"bills":["gas"," "]}`                            => "bills[2]"
}

// Each of these spoils a record. The ^ is where a list's earlier items go, and the # is the number
// of the bad one. A name that isn't declared is given as it was sent, whatever it looks like.
table Spoiled | row: Str               | path: Str {
  number      | `7`                    | ""
  null        | `null`                 | ""
  array       | `[{}]`                 | ""
  amount      | `{"amount":"1,200"}`   | ".amount"
  unquoted    | `{"amount":5}`         | ".amount"
  undeclared  | `{"for[0]":1}`         | ".for[0]"
  not_a_list  | `{"for":{"0":"gas"}}`  | ".for"
  blank_item  | `{"for":[^" ","gas"]}` | ".for[#]"
  null_item   | `{"for":[^null]}`      | ".for[#]"
  inner_list  | `{"for":[^["gas"]]}`   | ".for[#]"
  control     | `{"for":[^"\u0000"]}`  | ".for[#]"
}

type Ordinal = Int where 1 <= it <= tables.max_rows

test "the row and the item that are named are the ones at fault" (row: Ordinal, item: Ordinal) {
  for spoiled in Spoiled.all {
    bad = spoiled.row.replace("^", `"gas",`.repeat(item - 1))
    path = spoiled.path.replace("#", "{item}")
    rows = `{"for":["gas"]},`.repeat(row - 1) + bad
    expect blamed("\{\"invoices\":[{rows}]}") == "invoices[{row}]{path}"
    if path.starts_with(".for") {
      expect blamed(bad.replace("for", "bills")) == path.replace(".for", "bills")
    }
  }
}

test "a table with too many rows is at fault itself" {
  expect blamed("\{\"invoices\":[{`{},`.repeat(tables.max_rows)}\{}]}") == "invoices"
}
