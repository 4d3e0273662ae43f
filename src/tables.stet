// The rows of one of a record's tables, and their totals. Those are worked out once, since a letter
// may ask for one many times in every row.
import ./money { Cents }
import ./records { Record, Value }

pub const max_rows = 2000

// A column has a sum only if every row has an amount in it.
type Total = sum(Value) | lacking(first_row: Size)

// `totals` has the first row's columns. Any other column is lacking from the start.
pub type Table { pub readonly rows: List<Record>, totals: Map<Text, Total> }
  claim every column, total in @totals { is_total(total, @rows, column) }
  claim if @rows.first() is some(first) {
    every column, _ in first { @totals.has(column) }
  }

pub spec fn has_amount(row: Record, column: Str) -> Bool { row.get(column) is some(:money(_)) }

pub spec fn sum_of(rows: [Record], column: Str) -> Int {
  rows.sum(row => if row.get(column) is some(:money(cents)) { cents } else { 0 })
}

spec fn is_total(total: Total, rows: [Record], column: Str) -> Bool {
  match total {
    :sum(value) => (every row in rows { has_amount(row, column) })
      and value is :money(cents)
      and cents == sum_of(rows, column)
    :lacking(at) => is_first_gap(at, rows, column)
  }
}

spec fn is_first_gap(at: Size, rows: [Record], column: Str) -> Bool {
  at < rows.size
    and not has_amount(rows[at], column)
    and every row in rows[..at] { has_amount(row, column) }
}

pub fn Table.new(take rows: List<Record>) -> Table {
  claim identical(result.rows, old rows)

  var totals = Map<Text, Total>()
  if rows.first() is some(first) {
    for column, _ in first { totals[column] = add_up(rows, column) }
  }

  Table { rows, totals }
}

fn add_up(rows: [Record], column: Str) -> Total {
  claim is_total(result, rows, column)

  var sum: Cents = 0  // The largest table's is a 46th of what this can hold.
  for at, row in rows {
    some(:money(cents)) = row.get(column) else return :lacking(at)
    sum += cents
  }

  :sum(:money(sum))
}

const zero: Value = :money(0)

pub fn Table.total(self, column: Str) -> read Value? {
  // **An exact total.** It's the sum of every row, and there's none if a row would be left out.
  claim (result is not none) == every row in @rows { has_amount(row, column) }
  claim if result is some(value) { value is :money(cents) and cents == sum_of(@rows, column) }

  if @rows.is_empty() { return zero }
  if @totals.get(column) is some(:sum(value)) { value } else { none }
}

// Returns the index of the first row that has no amount, in a column that has no total.
pub fn Table.first_gap(self, column: Str) -> Size {
  claim if any row in @rows { not has_amount(row, column) } { is_first_gap(result, @rows, column) }

  if @totals.get(column) is some(:lacking(at)) { at } else { 0 }
}
