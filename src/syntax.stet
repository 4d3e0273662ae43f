// A template's body as a tree of parts.
import ./anchors
import ./closing_up
import ./fields { Name }
import ./styles { Output }
import ./tokens { Problem, Reading, Test, Token }

// A place where the template names a field or a column. `at` is a byte offset in the body. Every
// part is as large as the largest, so the name is kept behind a pointer.
pub data Mention { name: Box<Name>, reading: Reading = :value, at: Size }

// `at` is a byte offset in the body. The text runs on from there, apart from its `skips`.
pub data Wording { text: Text, at: Size, skips: List<Skip> = [] }

// Where wording goes on after something that only the body has, such as an escape's backslash.
pub data Skip { in_text: Size, in_body: Size }

pub fn Wording.offset_in_body(self, in_text: Size) -> Size {
  skip = @skips.last_where(skip => skip.in_text <= in_text) else return @at + in_text
  skip.in_body + (in_text - skip.in_text)
}

pub fn Wording.append(edit self, next: Wording) {
  end = @text.size
  @skips.push(Skip { in_text: end, in_body: next.at })
  for skip in next.skips { @skips.push(Skip { ..skip, in_text: end + skip.in_text }) }

  @text.add(next.text)
}

// The letter has `then` if the field passes the test, and `otherwise` if it doesn't.
pub data Passage { test: Test, mention: Mention, then: List<Part>, otherwise: List<Part> }

// The letter has `parts` once for each row of the table.
pub data Repeat { mention: Mention, parts: List<Part> }

// `parts` ends with the line break. The letter has `remains` in the line's place if its only tag is
// an optional value that's missing, or if its own wording is bare and its tags give nothing.
pub type AddressLine {
  pub readonly parts: List<Part>,
  pub readonly only_value: Mention?,  // none unless a value is the line's only tag
  pub readonly is_bare: Bool,
  pub readonly remains: Text,
}
  claim @only_value == only_value_in(@parts)

spec fn only_value_in(parts: [Part]) -> Mention? {
  tags = parts.filter(part => part is not :wording(_))
  if tags is [:value(mention)] { mention } else { none }
}

pub type Part =
  | wording(Wording)
  | value(Mention)
  | passage(Passage)
  | repeat(Repeat)
  | address_line(AddressLine)

const max_nesting = 64

// Where the parser is: in ordinary text, between the lines of an address, or within one of them.
type Place = prose | address | address_line

type Parser { tokens: List<Token>, output: Output, position: Size = 0 }

pub fn parse(body: Str, output: Output) -> List<Part> fails Problem {
  var parser = Parser { tokens: tokens.split(body, output), output }
  parts = parser.read_parts(:prose, 0)
  if parser.peek() is some(token) {
    fail Problem { at: token.at, message: `this tag has no {if}, {each} or {address} to belong to` }
  }

  parts
}

fn Parser.peek(self) -> read Token? { @tokens.get(@position) }

// Stops before an {else} or an {end} that belongs to the caller, or at the end of an address line.
// allow(may-not-terminate): Each round takes a token, and check_depth limits the depth.
fn Parser.read_parts(edit self, place: Place, depth: Int) -> List<Part> fails Problem {
  var parts = List<Part>()
  while @peek() is some(token) and not ends_parts(token, place) {
    if place is :address and not token.stands_alone {
      parts.push(@read_address_line(token.at, depth))
    } else {
      @read_part(edit parts, place, depth)
    }
  }

  if @output is :html { mark_links(edit parts, place) }
  parts
}

// Makes a link of each value that's the whole of an <a>'s href.
fn mark_links(edit parts: List<Part>, place: Place) fails Problem {
  for at in find_links(parts) {
    :value(mention) = parts[at] else panic("a link is a value")
    if place is not :prose {
      fail Problem { at: mention.at, message: anchors.not_in_address }
    }

    parts[at] = :value(Mention { ..mention, reading: :link })
  }
}

// Returns the links' indexes.
fn find_links(parts: [Part]) -> List<Size> {
  var links = List<Size>()
  var before: Str = ""        // the latest wording, without the end of a link's start tag
  var value_at: Size? = none  // the value that has come since
  for at, part in parts {
    match part {
      :wording(after) => {
        if value_at.take() is some(link)
            and anchors.find_link_end(before, after.text) is some(end) {
          links.push(link)
          before = after.text[end..]
        } else {
          before = after.text
        }
      }
      :value(mention) if mention.reading is :value and value_at is none => value_at = at
      else => before = ""
    }
  }

  links
}

fn ends_parts(token: Token, place: Place) -> Bool {
  is_ending = token.item is :otherwise | :close
  match place {
    :prose => is_ending
    :address => is_ending and token.stands_alone
    :address_line => is_ending or token.item is :line_break
  }
}

fn Parser.read_part(edit self, edit parts: List<Part>, place: Place, depth: Int) fails Problem {
  Token { at, item, stands_alone } = copy @tokens[@position]
  @position += 1
  match item {
    :wording(text) => add_wording(edit parts, text, at)
    :line_break => add_wording(edit parts, "\n", at)
    :value(name, reading) => parts.push(:value(Mention { name: Box.of(name), reading, at }))
    :plural(name, one, other) => parts.push(:passage(Passage {
      test: :is_one,
      mention: Mention { name: Box.of(name), at },
      then: [:wording(Wording { text: one.text, at: one.at })],
      otherwise: [:wording(Wording { text: other.text, at: other.at })],
    }))
    :open(test, name, reading) =>
      parts.push(@read_passage(test, Mention { name: Box.of(name), reading, at }, place, depth + 1))
    :repeat(name) =>
      parts.push(@read_repeat(Mention { name: Box.of(name), reading: :rows, at }, place, depth + 1))
    :address => {
      if not stands_alone or place is not :prose {
        fail Problem { at, message: `{address} needs a line of its own, outside any other address` }
      }

      parts.append(@read_parts(:address, depth))
      if not @eat(:close) { fail Problem { at, message: `this needs an {end}` } }
    }
    :otherwise | :close => panic("read_parts stops before these")
  }
}

fn Parser.read_passage(edit self, test: Test, mention: Mention, place: Place, depth: Int) -> Part
    fails Problem {
  check_depth(depth, mention.at)
  then = @read_parts(place, depth)
  otherwise: List<Part> = if @eat(:otherwise) { @read_parts(place, depth) } else { [] }
  if not @eat(:close) {
    message = if place is :address_line {
      `this needs an {end} on the same address line, after at most one {else}`
    } else {
      `this needs an {end}, after at most one {else}`
    }

    fail Problem { at: mention.at, message }
  }

  :passage(Passage { test, mention, then, otherwise })
}

fn Parser.read_repeat(edit self, mention: Mention, place: Place, depth: Int) -> Part fails Problem {
  at = mention.at
  if place is not :prose {
    fail Problem { at, message: `an {each} can't stand in an address` }
  }

  check_depth(depth, at)
  parts = @read_parts(:prose, depth)
  if not @eat(:close) {
    fail Problem { at, message: `this needs an {end}, with no {else}` }
  }

  :repeat(Repeat { mention, parts })
}

fn check_depth(depth: Int, at: Size) fails Problem {
  if depth > max_nesting {
    fail Problem { at, message: "passages are nested over {max_nesting} deep" }
  }
}

fn Parser.read_address_line(edit self, at: Size, depth: Int) -> Part fails Problem {
  var parts = @read_parts(:address_line, depth)
  if @peek()?.item is not some(:line_break) {
    fail Problem { at, message: `an address needs an {end} on a line of its own` }
  }

  @read_part(edit parts, :address_line, depth)
  tags = parts.filter(part => part is not :wording(_))
  wording = own_wording(parts)
  :address_line(AddressLine {
    parts,
    only_value: if tags is [:value(mention)] { mention } else { none },
    is_bare: closing_up.is_bare(wording, not tags.is_empty(), @output),
    remains: closing_up.remains(wording, @output),
  })
}

fn own_wording(parts: [Part]) -> Text {
  var text = ""
  for part in parts {
    if part is :wording(wording) { text.add(wording.text) }
  }

  text
}

fn Parser.eat(edit self, item: tokens.Item) -> Bool {
  is_next = @peek() is some(token) and token.item == item
  if is_next { @position += 1 }
  is_next
}

// Wording that no tag interrupts is kept as one part.
fn add_wording(edit parts: List<Part>, text: Str, at: Size) {
  if not parts.is_empty() and edit parts[parts.size - 1] is :wording(last) {
    end = last.text.size
    if last.offset_in_body(end) != at { last.skips.push(Skip { in_text: end, in_body: at }) }
    last.text.add(text)
  } else {
    parts.push(:wording(Wording { text, at }))
  }
}
