// Splits a template's body into wording, line breaks and the tags that stand in braces.
import scan
import ./fields { Name, parse_name }
import ./styles { Output }
import ./white_space

// A mistake in a template, at a byte offset in its body.
pub data Problem { at: Size, message: Text }

// What a passage asks about its field.
pub type Test =
  | is_set       // {if late}
  | is_one       // {if one days}
  | is_negative  // {if negative balance}

// What a tag takes from the field or the column that it names.
pub type Reading =
  | value         // {name}
  | alternatives  // {either ways}
  | rows          // {count invoices} or {each invoices}
  | total         // {total invoices.amount}
  | link          // <a href="{pay_url}">, which the parser tells from a value by the HTML around it

// One of a plural's two forms. `at` is a byte offset in the body.
pub data Form { text: Text, at: Size }

pub type Item =
  | wording(Text)
  | line_break
  | value(name: Name, reading: Reading)
  | plural(name: Name, one: Form, other: Form)  // {plural days|day|days}
  | open(test: Test, name: Name, reading: Reading)
  | repeat(name: Name)  // {each invoices}
  | address             // {address}
  | otherwise           // {else}
  | close               // {end}

// A tag stands alone if its line does nothing but open or close passages and addresses.
pub data Token { at: Size, item: Item, stands_alone: Bool = false }

const special = ascii_set("\{}\\\n")

pub fn split(body: Str, output: Output) -> List<Token> fails Problem {
  var input = scan.new(body), tokens = List<Token>()
  while not input.is_at_end() { tokens.append(read_line(edit input, output)) }

  tokens
}

// A tag in braces, and what's written after it as far as the next one. `at` is the tag's byte
// offset in the body.
pub data Gap { at: Size = 0, is_value: Bool, after: Str }

pub fn find_gaps(body: Str, output: Output) -> List<Gap> fails Problem {
  var input = scan.new(body), gaps = List<Gap>(), last_end: Size = 0
  while not input.is_at_end() {
    token = read_token(edit input, output)
    if token.item is not :wording(_) | :line_break {
      gaps.push(Gap { at: token.at, is_value: token.item is :value(_, _), after: "" })
      last_end = input.offset()
    } else if not gaps.is_empty() {
      gaps[gaps.size - 1].after = input.text_since(last_end)
    }
  }

  gaps
}

// A line that only opens or closes passages and addresses leaves no trace in the letter.
fn read_line(edit input: scan.Scanner, output: Output) -> List<Token> fails Problem {
  var line = List<Token>()
  while not input.is_at_end() and line.last()?.item is not some(:line_break) {
    line.push(read_token(edit input, output))
  }

  if line.any(is_structure)
      and line.all(token => is_structure(token) or is_spacing(token, output)) {
    line.retain(is_structure)
    for edit token in line { token.stands_alone = true }
  }

  line
}

fn is_structure(token: Token) -> Bool {
  token.item is :open(_, _, _) | :repeat(_) | :address | :otherwise | :close
}

fn is_spacing(token: Token, output: Output) -> Bool {
  token.item is :line_break or (token.item is :wording(text) and white_space.is_blank(text, output))
}

fn read_token(edit input: scan.Scanner, output: Output) -> Token fails Problem {
  at = input.offset()
  if input.eat("\n") { return Token { at, item: :line_break } }
  if input.eat("}") {
    fail Problem { at, message: `this } closes nothing, so write \} to print it` }
  }

  if not input.eat(`{`) {
    return Token { at, item: :wording(read_wording(edit input)) }
  }

  inside = input.eat_until_one_of(special)
  if not input.eat("}") {
    fail Problem { at, message: `this { isn't closed, so add } or write \{ to print it` }
  }

  item = parse_tag(inside, at + 1, white_space.in_tags(output))
    else fail Problem { at, message: "\{{inside.first_bytes(80)}} isn't a tag" }
  Token { at, item }
}

// A backslash escapes a brace or another backslash, and otherwise stands for itself. It ends the
// token, so that each byte of a token's text is as far from its start as it is in the body.
fn read_wording(edit input: scan.Scanner) -> Text {
  plain = input.eat_until_one_of(special)
  if not input.eat("\\") { return plain }
  if input.eat(`{`) { return plain + `{` }
  if input.eat("}") { return plain + "}" }

  _ = input.eat("\\")
  plain + "\\"
}

fn trimmed_form(source: Str, at: Size, spaces: AsciiSet) -> Form {
  Form {
    text: source.trim_chars(spaces),
    at: at + source.size - source.trim_start_chars(spaces).size,
  }
}

fn words(source: Str, spaces: AsciiSet) -> List<Str> {
  source.split_in(spaces).filter(word => not word.is_empty())
}

// `at` is where `inside` begins in the body.
fn parse_tag(inside: Str, at: Size, spaces: AsciiSet) -> Item? {
  if inside.split('|').list() is [head, one, other] {
    ["plural", word] = words(head, spaces) else return none
    one_at = at + head.size + 1
    return :plural(
      try parse_name(word),
      trimmed_form(one, one_at, spaces),
      trimmed_form(other, one_at + one.size + 1, spaces),
    )
  }

  // A tag's last word is its name, so a field may be called `count` or `negative`.
  match words(inside, spaces) {
    ["if", "one", word] => :open(:is_one, try parse_name(word), :value)
    ["if", "negative", word] => :open(:is_negative, try parse_name(word), :value)
    ["if", word] => :open(:is_set, try parse_name(word), :value)
    ["if", "total", word] => :open(:is_set, try parse_name(word), :total)
    ["if", "negative", "total", word] => :open(:is_negative, try parse_name(word), :total)
    ["each", word] => :repeat(try parse_name(word))
    ["address"] => :address
    ["else"] => :otherwise
    ["end"] => :close
    [word] => :value(try parse_name(word), :value)
    ["either", word] => :value(try parse_name(word), :alternatives)
    ["total", word] => :value(try parse_name(word), :total)
    ["count", word] => :value(try parse_name(word), :rows)
    else => none
  }
}
