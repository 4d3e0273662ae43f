// Joins a list's items as English prose does.

pub table Conjunction | word: Str {
  all                 | "and"
  either              | "or"
}

// Gives "a", "a and b" or "a, b, and c". The comma before the last of three or more is the serial
// comma. If one of those has a comma of its own, they're set apart by semicolons instead.
pub fn join(items: [Text], conjunction: Conjunction, has_serial_comma: Bool) -> Text {
  needs_semicolons = items.size > 2 and items.any(item => item.has(','))
  mark = if needs_semicolons { ";" } else { "," }
  is_last_marked = needs_semicolons or (items.size > 2 and has_serial_comma)

  var joined = ""
  for index, item in items {
    if index > 0 {
      is_last = index == items.size - 1
      if not is_last or is_last_marked { joined.add(mark) }
      joined.add(" ")
      if is_last { joined.add("{conjunction.word} ") }
    }

    joined.add(item)
  }

  joined
}
