// Compares letters that have amounts, rows and links with a slow, plain model, written from their
// description. The model works on generated trees and the library's decimals, and only the real
// code sees their text.
import json { Json }
import ./helpers { letter }
import ./letters
import ./styles { Output }

const declared = "balance:money? t:(no:text,amount:money,note:text?,late:flag,url:text)"

type Money = Decimal(2)
type Amount = Money where -999_999_999_999.99 <= it <= 999_999_999_999.99

table Scheme | raw: Str                     | html: Str {
  web        | "https://pay.example/?a&no=" | "https://pay.example/?a&amp;no="
  mail       | "mailto:o'neil"              | "mailto:o&#39;neil"
  phone      | "TEL:"                       | "TEL:"
  relative   | "pay.example/"               | "pay.example/"
  share      | "file://evil/"               | "file://evil/"
  script     | "JavaScript:pay"             | "JavaScript:pay"
}

// A row's texts have its number in them, so one that strays into another row is noticed.
data Row { has_no: Bool, amount: Amount?, has_note: Bool, late: Bool?, url: Scheme? }
data Customer { balance: Amount?, rows: List<Row>? }

// These may stand anywhere.
table Common | source: Str {
  balance    | `{if balance}owes {balance}{end}{if negative balance}has {balance}{end}`
  count      | `{count t} {plural t|row|rows}`
  total      | `{total t.amount}`
  total_sign | `{if total t.amount}+{else}{if negative total t.amount}-{else}0{end}{end}`
}

type Cell = common(Common) | no | amount | note | link | address | if_late(List<Cell>)
type Piece = common(Common) | rows(List<Cell>) | if_rows(List<Piece>)

// ## What's sent

fn spell_cells(cells: [Cell]) -> Text {
  cells
    .map(cell => match cell {
      :common(common) => "{common.source};"
      :no => `{t.no};`
      :amount => `{t.amount};`
      :note => `{if t.note}{t.note}{end};`
      :link => `<a href="{t.url}">`
      :address => "@\n\{address}\nc/o \{t.note}\n\{if t.late}LATE\{end}\n\{end}\n;"
      :if_late(inner) => "\{if t.late}({spell_cells(inner)})\{end}"
    })
    .join("")
}

fn spell_pieces(pieces: [Piece]) -> Text {
  pieces
    .map(piece => match piece {
      :common(common) => "{common.source};"
      :rows(cells) => "\{each t}[{spell_cells(cells)}]\{end}"
      :if_rows(inner) => "\{if t}({spell_pieces(inner)})\{end}"
    })
    .join("")
}

data SentRow is Json { no: Text?, amount: Text?, note: Text?, late: Bool?, url: Text? }
data Sent is Json { balance: Text?, t: List<SentRow>? }

fn Row.sent(self, number: Int) -> SentRow {
  SentRow {
    no: if @has_no { "A-{number}" } else { none },
    amount: @amount.map(it => it.text().without_trailing_zeros()),
    note: if @has_note { "note {number}" } else { none },
    late: @late,
    url: @url.map(scheme => "{scheme.raw}{number}"),
  }
}

fn letter_for(pieces: [Piece], customer: Customer, output: Output = :text) -> Text {
  sent = Sent {
    balance: customer.balance.map(it => it.text()),
    t: customer.rows.map(rows => List.filled_by(rows.size, at => rows[at].sent(at + 1))),
  }

  letter(declared, spell_pieces(pieces), json.encode(sent), output.name)
}

// ## What should come back

// `gaps` has every place where a value was needed and wasn't there, as a column and a row's number.
// The text goes on without it, since what's left may still be too large.
type Model {
  customer: Customer,
  output: Output,
  gaps: List<(Text, Int)> = [],
  lacks_table: Bool = false,
  bad_links: List<Int> = [],  // the numbers of the rows that have one
}

fn dollars(amount: Money) -> Text { "${amount.text().with_commas()}".replace("$-", "-$") }

fn Model.no_table(edit self) -> Text {
  @lacks_table = true
  ""
}

fn Model.gap(edit self, column: Str, number: Int) -> Text {
  @gaps.push(("{column}", number))
  ""
}

fn Model.sum(edit self, rows: [Row]) -> Money? {
  var sum: Money = 0
  for at, row in rows {
    if row.amount is some(amount) { sum += amount } else { _ = @gap("amount", at + 1) }
  }

  if rows.all(row => row.amount is not none) { sum } else { none }
}

fn Model.common(edit self, common: Common) -> Text {
  if common is :balance {
    balance = @customer.balance else return ""
    return if balance == 0 {
      ""
    } else {
      "{if balance > 0 { "owes" } else { "has" }} {dollars(balance)}"
    }
  }

  rows = copy @customer.rows else return @no_table() + if common is :count { " " } else { "" }
  if common is :count { return rows.size.with_noun("row", "rows") }

  sum = @sum(rows) else return ""
  if common is :total {
    return if rows.is_empty() { @no_table() } else { dollars(sum) }
  }

  if sum > 0 { "+" } else if sum < 0 { "-" } else { "0" }
}

fn Model.link(edit self, url: Scheme?, number: Int) -> Text {
  scheme = url else return "<a href=\"{@gap("url", number)}\">"
  if @output is :text { return "<a href=\"{scheme.raw}{number}\">" }
  if scheme is not :web | :mail | :phone { @bad_links.push(number) }
  "<a href=\"{scheme.html}{number}\">"
}

fn Model.cells(edit self, cells: [Cell], row: Row, number: Int) -> Text {
  var text = ""
  for cell in cells {
    text += match cell {
      :common(common) => "{@common(common)};"
      :no => if row.has_no { "A-{number};" } else { @gap("no", number) + ";" }
      :amount => if row.amount is some(it) {
        "{dollars(it)};"
      } else {
        @gap("amount", number) + ";"
      }
      :note => if row.has_note { "note {number};" } else { ";" }
      :link => @link(row.url, number)
      :address => {
        care_of: Text = if row.has_note { "c/o note {number}\n" } else { "" }
        warning: Text = match row.late {
          none => @gap("late", number) + "\n"
          some(true) => "LATE\n"
          some(false) => ""
        }

        "@\n{care_of}{warning};"
      }
      :if_late(inner) => match row.late {
        none => @gap("late", number)
        some(true) => "({@cells(inner, row, number)})"
        some(false) => ""
      }
    }
  }

  text
}

fn Model.pieces(edit self, pieces: [Piece]) -> Text {
  rows = copy @customer.rows
  var text = ""
  for piece in pieces {
    match (piece, rows) {
      (:common(common), _) => text += "{@common(common)};"
      (_, none) | (:rows(_), some([])) => text += @no_table()
      (:rows(cells), some(all)) => for at, row in all { text += "[{@cells(cells, row, at + 1)}]" }
      (:if_rows(inner), some(all)) => if all.size > 0 { text += "({@pieces(inner)})" }
    }
  }

  text
}

fn Model.missing(self) -> List<Text> {
  var names: List<Text> = if @lacks_table { ["t"] } else { [] }
  for column in ["no", "amount", "late", "url"] {
    numbers = @gaps.filter(gap => gap.0 == column).map(gap => gap.1)
    if numbers.min() is some(lowest) { names.push("t[{lowest}].{column}") }
  }

  names.sorted()
}

// ## The comparison

fn compare(pieces: [Piece], customer: Customer) {
  for output in Output.all {
    var model = Model { customer, output }
    expected = model.pieces(pieces)
    if expected.size > 4 << 20 {
      expect letter_for(pieces, customer, output) fails letters.Unfinished.too_large
    } else if not model.missing().is_empty() {
      expect letter_for(pieces, customer, output) fails letters.Unfinished.missing(names)
        and names.sorted() == model.missing()
    } else if model.bad_links.first() is some(number) {
      expect letter_for(pieces, customer, output) fails letters.Unfinished.bad_link(name)
        and name == "t[{number}].url"
    } else {
      expect letter_for(pieces, customer, output) == expected
    }
  }
}

fn completed(row: Row) -> Row {
  Row {
    ..row,
    has_no: true,
    amount: row.amount else 0,
    late: row.late else true,
    url: row.url else :web,
  }
}

test "each letter and each rejection is the model's" (pieces: List<Piece>, customer: Customer) {
  compare(pieces, customer)

  // Generated rows often lack something, so they're tried whole too.
  compare(pieces, Customer { ..customer, rows: customer.rows?.map(completed) })
}

test "a letter of many links may be too large, whatever else is wrong with it" {
  (has_no, url) = each((true, Scheme.web), (false, Scheme.web), (true, Scheme.share))
  row = Row { has_no, amount: 0, has_note: false, late: true, url }
  pieces: List<Piece> = [:rows([:no]), :rows(List.filled(486, Cell.link))]
  customer = Customer { balance: none, rows: List.filled(400, row) }
  expect letter_for(pieces, customer, :html) fails letters.Unfinished.too_large
  compare(pieces, customer)
}

test "the lowest row is named, whichever tag finds it" (rows: List<Row>) {
  endings: List<Piece> = [:rows([:no, :amount]), :common(:total), :common(:total_sign)]
  for ending in endings {
    compare([:rows([:if_late([:no, :amount])]), ending], Customer { balance: none, rows })
  }
}

test "each row links to its own URL, if the letter has that link" (rows: List<Row>) {
  compare([:rows([:if_late([:link])])], Customer { balance: none, rows: rows.map(completed) })
}

// ## This doesn't depend on the model.

test "a row reads the same beside any other rows" (
  cells: List<Cell>,
  first: Row,
  others: List<Row>,
) {
  // Only a count or a total may depend on the other rows.
  if spell_cells(cells).contains("total") or spell_cells(cells).contains("count") { return }

  pieces: List<Piece> = [:rows(cells)]
  alone = letter_for(pieces, Customer { balance: 1, rows: [completed(first)] })
  together = letter_for(pieces, Customer { balance: 1, rows: ([first] + others).map(completed) })
  expect together.starts_with(alone)
  expect together.count("[") == others.size + 1
}
