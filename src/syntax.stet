// A template's body as a tree of parts.
import ./lists { Conjunction }
import ./tokens { Problem, Test, Token }

// A place where the template names a field. `at` is a byte offset in the body.
pub data Mention { field: Text, at: Size }

pub data Wording { text: Text, at: Size }

// The letter has `then` if the field passes the test, and `otherwise` if it doesn't.
pub data Passage { test: Test, mention: Mention, then: List<Part>, otherwise: List<Part> }

pub type Part = wording(Wording) | value(Mention, Conjunction) | passage(Passage)

const max_nesting = 64

type Parser { tokens: List<Token>, position: Size = 0 }

pub fn parse(body: Str) -> List<Part> fails Problem {
  var parser = Parser { tokens: tokens.split(body) }
  parts = parser.read_parts(0)
  if parser.peek() is some(token) {
    fail Problem { at: token.at, message: `this tag has no {if} to belong to` }
  }

  parts
}

fn Parser.peek(self) -> read Token? { @tokens.get(@position) }

// Stops before an {else} or an {end} that belongs to the caller.
fn Parser.read_parts(edit self, depth: Int) -> List<Part> fails Problem {
  var parts = List<Part>()
  while @peek() is some(token) and token.item is not :otherwise | :close {
    Token { at, item } = copy token
    @position += 1
    match item {
      :wording(text) => add_wording(edit parts, text, at)
      :line_break => add_wording(edit parts, "\n", at)
      :value(field, conjunction) => parts.push(:value(Mention { field, at }, conjunction))
      :plural(field, one, other) => parts.push(:passage(Passage {
        test: :is_one,
        mention: Mention { field, at },
        then: [:wording(Wording { text: one, at })],
        otherwise: [:wording(Wording { text: other, at })],
      }))
      :open(test, field) => parts.push(@read_passage(test, Mention { field, at }, depth + 1))
      :otherwise | :close => panic("the loop stops at these")
    }
  }

  parts
}

fn Parser.read_passage(edit self, test: Test, mention: Mention, depth: Int) -> Part fails Problem {
  if depth > max_nesting {
    fail Problem { at: mention.at, message: "passages are nested over {max_nesting} deep" }
  }

  then = @read_parts(depth)
  otherwise: List<Part> = if @eat(:otherwise) { @read_parts(depth) } else { [] }
  if not @eat(:close) {
    fail Problem { at: mention.at, message: `this needs an {end}, after at most one {else}` }
  }

  :passage(Passage { test, mention, then, otherwise })
}

fn Parser.eat(edit self, item: tokens.Item) -> Bool {
  is_next = @peek() is some(token) and token.item == item
  if is_next { @position += 1 }
  is_next
}

// Wording that no tag interrupts is kept as one part.
fn add_wording(edit parts: List<Part>, text: Str, at: Size) {
  if not parts.is_empty() and edit parts[parts.size - 1] is :wording(last) {
    last.text.add(text)
  } else {
    parts.push(:wording(Wording { text, at }))
  }
}
