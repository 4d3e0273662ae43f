// What makes a link: a value that's the whole of an <a>'s only href, in quotes, with no other tag
// in braces in that start tag. The parser finds links by these rules, and a refusal quotes them.
import scan
import ./markup { Spot }
import ./tokens { Gap }

pub const not_in_address = "a link can't stand in an address"

const no_other_tag = "a link's <a> can't have another tag in braces"

// What an <a>'s start tag has, as far as it's been read.
type Anchor {
  spot: Spot = :between,
  name: Text = "",        // the latest attribute's, in lower case
  is_href: Bool = false,  // whether that name, once it ended, was href
  href_count: Size = 0,
  quoted_href_size: Size = 0,  // A value counts as one byte.
  has_value_in_href: Bool = false,
  value_count: Size = 0,
  has_other_tag: Bool = false,
  end: Size = 0,  // how much of the latest wording it took
}

// If a value between two stretches of wording is a link, returns where its start tag ends in
// `after`. `before` has to begin in ordinary text.
pub fn find_link_end(before: Str, after: Str) -> Size? {
  if before.bytes.last() is not some('"' | '\'') { return none }  // This only saves time.

  opening = (try markup.split(before).last()).source
  anchor = try read_anchor(opening, [Gap { is_value: true, after }])
  if anchor.broken_rule() is none { anchor.end } else { none }
}

// Returns the rule that's broken, if the HTML begins with an <a> that has a value in its href.
pub fn broken_rule(opening: Str, gaps: [Gap], is_in_address: Bool) -> Text? {
  anchor = try read_anchor(opening, gaps)
  if is_in_address { not_in_address } else { anchor.broken_rule() }
}

fn Anchor.broken_rule(self) -> Text? {
  if @has_other_tag { return no_other_tag }  // Its passages may each have an href.
  if @href_count > 1 { return "a link can't have a second href" }
  if @quoted_href_size != 1 { return "a value must be the whole href, in quotes" }
  if @value_count > 1 { no_other_tag } else { none }
}

// Reads `opening` and then the gaps that follow it. Returns none unless they begin with the whole
// of an <a>'s start tag, which has a value in an href.
fn read_anchor(opening: Str, gaps: [Gap]) -> Anchor? {
  if not opening.bytes.starts_with_no_case_ascii("<a") { return none }

  // A value just after the <a would be part of the element's name.
  is_whole_name = if opening.get(2) is some(byte) {
    markup.name_end.has(byte)
  } else {
    not (try gaps.first()).is_value
  }

  if not is_whole_name { return none }

  var anchor = Anchor {}
  anchor.read(opening[2..])
  for gap in gaps {
    if anchor.spot is :ended { break }
    if gap.is_value { anchor.read_value() } else { anchor.read_other_tag() }
    anchor.read(gap.after)
  }

  if anchor.spot is :ended and anchor.has_value_in_href { anchor } else { none }
}

// A value is read as one character that means nothing to HTML.
fn Anchor.read_value(edit self) {
  @read("_")
  @value_count += 1
  if @spot is :quoted(_) | :bare and @is_href { @has_value_in_href = true }
}

// Any other tag in braces is read as a word of its own, so it's never part of a name.
fn Anchor.read_other_tag(edit self) {
  @read(" _ ")
  @has_other_tag = true
}

inline fn Anchor.read(edit self, wording: Str) {
  var input = scan.new(wording)
  while @spot is not :ended {
    if @spot is :quoted(quote) {
      inside = input.eat_until(quote)
      if @is_href { @quoted_href_size += inside.size }
    }

    c = input.next() else break
    next = @spot.after(c)
    if next is :name {
      if @spot is not :name { @name.clear() }
      @name.push_char(c.lower_ascii())
    } else if @spot is :name {
      @is_href = @name == "href"
      if @is_href { @href_count += 1 }
    }

    @spot = next
  }

  @end = input.offset()
}
