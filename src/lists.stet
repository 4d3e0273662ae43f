// Joins a list's items as English prose does.

pub table Conjunction | word: Str {
  all                 | "and"
  either              | "or"
}

// A list as README.md describes it.
pub spec fn prose(items: [Text], conjunction: Conjunction, has_serial_comma: Bool) -> [u8] {
  last = items.last() else return []
  others = items[..items.size - 1]
  ending = (if conjunction is :either { " or " } else { " and " }) + last
  if others.size == 0 { return last }
  if others.size == 1 { return others[0] + ending }
  if any item in items { item.has(',') } { return separated(others, "; ") + ";" + ending }
  separated(others, ", ") + (if has_serial_comma { "," } else { "" }) + ending
}

spec fn separated(items: [Text], separator: [u8]) -> [u8] {
  last = items.last() else return []
  if items.size == 1 {
    last
  } else {
    separated(items[..items.size - 1], separator) + separator + last
  }
}

// Gives "a", "a and b" or "a, b, and c". The comma before the last of three or more is the serial
// comma. If one of those has a comma of its own, they're set apart by semicolons instead.
pub fn join(items: [Text], conjunction: Conjunction, has_serial_comma: Bool) -> Text {
  claim result == prose(items, conjunction, has_serial_comma)

  needs_semicolons = items.size > 2 and items.any(item => item.has(','))
  mark = if needs_semicolons { ";" } else { "," }
  is_last_marked = needs_semicolons or (items.size > 2 and has_serial_comma)

  var joined = ""
  for index, item in items {
    invariant if index < items.size {
      joined == separated(items[..index], if needs_semicolons { "; " } else { ", " })
    } else {
      joined == prose(items, conjunction, has_serial_comma)
    }

    if index > 0 {
      is_last = index == items.size - 1
      if not is_last or is_last_marked { joined.add(mark) }
      joined.add(" ")
      if is_last { joined.add("{conjunction.word} ") }
    }

    joined.add(item)
  }

  joined
}
