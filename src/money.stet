// Reads and prints amounts of money. They're kept as whole cents, so nothing is ever rounded.

pub type Cents = Int

const max_whole_digits = 12

// Reads an amount such as "-1200.5".
pub fn parse(text: Str) -> Cents? {
  (whole, fraction) = text.trim_prefix("-").cut('.')
  decimals = fraction else "00"
  if whole.size > max_whole_digits or decimals.size > 2 { return none }

  units = try whole.bytes.parse_digits(10)
  part = try decimals.bytes.parse_digits(10)
  cents = units * 100 + if decimals.size == 1 { part * 10 } else { part }
  if text.starts_with("-") { -cents } else { cents }
}

// An amount as README.md describes it.
pub spec fn printed(cents: Int, currency: [u8]) -> [u8] {
  if cents < 0 { "-" + currency + figures(-cents) } else { currency + figures(cents) }
}

spec fn figures(cents: Int) -> [u8] {
  decimal_with_commas(cents / 100) + "." + zero_padded(cents % 100, 2)
}

// Gives "-$1,200.50".
pub fn spell(cents: Cents, currency: Str) -> Text {
  claim result == printed(cents, currency)

  sign = if cents < 0 { "-" } else { "" }
  size = cents.abs()
  "{sign}{currency}{(size / 100).with_commas()}.{(size % 100).zero_pad(2)}"
}
