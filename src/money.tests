import ./helpers { letter, mistakes }
import ./letters { Unfinished }

test "an amount is read to the cent, and printed with commas and two decimals" {
  (text, cents, expected) = each(
    ("1200.5", 120_050, "$1,200.50"),
    ("-1200.50", -120_050, "-$1,200.50"),
    ("0.10", 10, "$0.10"),
    ("-0.05", -5, "-$0.05"),
    ("-30", -3000, "-$30.00"),
    ("007", 700, "$7.00"),
    ("-0.00", 0, "$0.00"),
    ("999999999999.99", 99_999_999_999_999, "$999,999,999,999.99"),
  )
  expect parse(text) == cents
  expect spell(cents, "$") == expected
}

test "an amount has only a minus, up to 12 digits and up to two decimals" {
  text = each(
    "1.005",
    "1,200",
    "$5",
    ".5",
    "5.",
    "1000000000000",
    "0000000000001",
    "",
    "-",
    "--5",
    "+5",
    "- 5",
    "5-",
    "1.-5",
    "1.2.3",
    "1e3",
    "1_000",
    "٥",
  )
  expect parse(text) is none
}

// The library's decimals share no code with ours.
type Reference = Decimal(2)

test "an amount is printed as the library prints it, and reads back" (number: Int) {
  for cents in [number % 100_000_000_000_000, number % 1000] {
    text = Reference.units(cents).text()
    expect spell(cents, "") == text.with_commas()
    expect parse(text) == cents
    expect parse(text.without_trailing_zeros()) == cents
  }
}

// ## Amounts in letters

test "an amount is tested by its sign" {
  body =
    `{if balance}Owing {balance}{else}{if negative balance}Credit {balance}{else}Clear{end}{end}`
  (values, expected) = each(
    (`{"balance": " 12.3 "}`, "Owing $12.30"),
    (`{"balance": "0.01"}`, "Owing $0.01"),
    (`{"balance": "-0.05"}`, "Credit -$0.05"),
    (`{"balance": "0"}`, "Clear"),
    (`{"balance": "-0.00"}`, "Clear"),
    (`{}`, "Clear"),
  )
  expect letter("balance:money?", body, values) == expected
}

test "a missing amount isn't taken for zero" {
  body = each(`{a}`, `{if a}x{end}`, `{if negative a}x{end}`)
  expect letter("a:money", body, `{"a": " "}`) fails Unfinished.missing(["a"])
}

test "a currency is printed as it's given, and escaped like a value" {
  values = `{"a": "-1200.5"}`
  expect letter("a:money", `{a}`, values, currency: none) == "-1,200.50"
  expect letter("a:money", `{a}`, values, currency: `<{a}& `) == `-<{a}& 1,200.50`
  expect letter("a:money", `{a}`, values, "html", `<{a}& `) == `-&lt;{a}&amp; 1,200.50`
}

// ## What's refused

test "an amount has a sign, but no plural and no alternatives" {
  expect mistakes("a:money n:count", `{plural a|x|y}{if one a}{end}{either a}{if negative n}{end}`)
    == [
      "1:1 a isn't a count or a list, so it has no plural",
      "1:15 a isn't a count or a list, so it has no plural",
      "1:30 a isn't a list, so it has no alternatives",
      "1:40 n isn't an amount, so it can't be negative",
    ]
}

test "either test of an optional amount lets it be printed" {
  expect mistakes("a:money?", `{if a}{a}{end}{if negative a}{a}{end}`) == []
  expect mistakes("a:money?", `{if negative a}{else}{a}{end}`)
    == [`1:22 a is optional, so it needs an {if} around it`]
}
