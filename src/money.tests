test "an amount is read to the cent, and printed with commas and two decimals" {
  (text, cents, expected) = each(
    ("1200.5", 120_050, "$1,200.50"),
    ("-1200.50", -120_050, "-$1,200.50"),
    ("0.10", 10, "$0.10"),
    ("-0.05", -5, "-$0.05"),
    ("-30", -3000, "-$30.00"),
    ("007", 700, "$7.00"),
    ("-0.00", 0, "$0.00"),
    ("999999999999.99", 99_999_999_999_999, "$999,999,999,999.99"),
  )
  expect parse(text) == cents
  expect spell(cents, "$") == expected
}

test "nothing else is an amount" {
  text = each(
    "1.005",
    "1,200",
    "$5",
    ".5",
    "5.",
    "1000000000000",
    "0000000000001",
    "",
    "-",
    "--5",
    "+5",
    "- 5",
    "5-",
    "1.-5",
    "1.2.3",
    "1e3",
    "1_000",
    "٥",
  )
  expect parse(text) is none
}

// The library's decimals share no code with ours.
type Reference = Decimal(2)

test "an amount is printed as the library prints it, and reads back" (number: Int) {
  for cents in [number % 100_000_000_000_000, number % 1000] {
    text = Reference.units(cents).text()
    expect spell(cents, "") == text.with_commas()
    expect parse(text) == cents
    expect parse(text.without_trailing_zeros()) == cents
  }
}
