// Splits a template's body into wording, line breaks and the tags that stand in braces.
import scan
import ./fields

// A mistake in a template, at a byte offset in its body.
pub data Problem { at: Size, message: Text }

pub type Item =
  | wording(Text)
  | line_break
  | value(field: Text)  // {name}

pub data Token { at: Size, item: Item }

const special = ascii_set("\{}\\\n")

pub fn split(body: Str) -> List<Token> fails Problem {
  var input = scan.new(body), tokens = List<Token>()
  while not input.is_at_end() { tokens.push(read_token(edit input)) }

  tokens
}

fn read_token(edit input: scan.Scanner) -> Token fails Problem {
  at = input.offset()
  if input.eat("\n") { return Token { at, item: :line_break } }
  if input.eat("}") {
    fail Problem { at, message: `this } closes nothing, so write \} to print it` }
  }

  if not input.eat(`{`) {
    return Token { at, item: :wording(read_wording(edit input)) }
  }

  inside = input.eat_until_one_of(special)
  if not input.eat("}") {
    fail Problem { at, message: `this { isn't closed, so add } or write \{ to print it` }
  }

  item = parse_tag(inside)
    else fail Problem { at, message: "\{{inside.first_bytes(80)}} isn't a tag" }
  Token { at, item }
}

// A backslash escapes a brace or another backslash, and otherwise stands for itself.
fn read_wording(edit input: scan.Scanner) -> Text {
  var wording = ""
  loop {
    wording.add(input.eat_until_one_of(special))
    if not input.eat("\\") { return wording }

    if input.eat(`{`) {
      wording.add(`{`)
    } else if input.eat("}") {
      wording.add("}")
    } else {
      _ = input.eat("\\")
      wording.add("\\")
    }
  }
}

fn parse_tag(inside: Str) -> Item? {
  match inside.words().list() {
    [field] if fields.is_name(field) => :value(field)
    else => none
  }
}
