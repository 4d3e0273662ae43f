test "one or two items need no commas" {
  has_serial_comma = each(true, false)
  expect join(["gas"], :all, has_serial_comma) == "gas"
  expect join(["gas", "water"], :all, has_serial_comma) == "gas and water"
  expect join(["card", "cash"], :either, has_serial_comma) == "card or cash"
  expect join(["Ely, UK", "Rome"], :all, has_serial_comma) == "Ely, UK and Rome"
}

test "longer lists have commas, and the serial comma is a choice" {
  expect join(["a", "b", "c"], :all, true) == "a, b, and c"
  expect join(["a", "b", "c"], :all, false) == "a, b and c"
  expect join(["a", "a", "a", "a"], :either, true) == "a, a, a, or a"
}

test "items with commas of their own are set apart by semicolons" {
  expect join(["May 1, 2027", "today", "then"], :all, each(true, false))
    == "May 1, 2027; today; and then"
}
