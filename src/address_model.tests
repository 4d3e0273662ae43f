// Checks addresses that have HTML in their wording. These tests work on generated pieces, and only
// the real code sees their text.
import json { Json }
import ./helpers { letter }
import ./letters

// A unit looks like markup, which must make no difference.
data Customer { has_name: Bool, has_unit: Bool, late: Bool? }

table Tag     | source: Str {
  name        | `{name}`
  if_unit     | `{if unit}{unit}{end}`
  late_markup | `{if late}</b>{end}`
  late_space  | `{if late} {end}`
}

data Sent is Json { name: Text?, unit: Text?, late: Bool? }

fn address_for(lines: Str, customer: Customer, is_html: Bool) -> Text {
  sent = Sent {
    name: if customer.has_name { "Ann" } else { none },
    unit: if customer.has_unit { "<br>" } else { none },
    late: customer.late,
  }

  output = if is_html { "html" } else { "text" }
  letter("name:text unit:text? late:flag", "\{address}\n{lines}\{end}", json.encode(sent), output)
}

// ## Closing up never breaks a letter's HTML, whatever the rules for it are.

type Element = p | b | div

type Node = element(Element, List<Node>) | line_break | unit | passage

// Each line has at most one tag in braces, which an optional value needs.
fn spell_nodes(nodes: [Node], edit has_tag: Bool) -> Text {
  var text = ""
  for node in nodes {
    match node {
      :element(it, inner) => text += "<{it.name}>{spell_nodes(inner, edit has_tag)}</{it.name}>"
      :line_break => {
        text += "<br>\n"
        has_tag = false
      }
      :unit | :passage => {
        if has_tag { text += "\n" }
        text += if node is :unit { `{unit}` } else { `{if unit}{unit}{end}` }
        has_tag = true
      }
    }
  }

  text
}

test "an address whose elements nest properly still does once it's closed up" (nodes: List<Node>) {
  var has_tag = false
  lines = spell_nodes(nodes, edit has_tag) + "\n"
  text = address_for(lines, Customer { has_name: true, has_unit: false, late: false }, true)

  var open = List<Text>()
  for tag in text.replace("<br>", "").replace("\n", "").replace("<", "").split('>') {
    if tag.strip_prefix("/") is some(name) {
      expect open.pop() == "{name}"
    } else if not tag.is_empty() {
      open.push(tag)
    }
  }

  expect open == []
}

// ## Dressing an address in HTML never opens a gap in it, or loses a line.

type Dress = plain | bold | paragraph | commented

fn dressed(line: Str, dress: Dress) -> Text {
  match dress {
    :plain => "{line}<br>\n"
    :bold => " <b>{line}</b><br/>\n"
    :paragraph => "<p>{line}</p>\n"
    :commented => "<!-- note -->{line}<br>\n"
  }
}

test "an HTML address has the lines that it has in plain text" (
  lines: List<(Tag, Tag, Dress)>,
  has_unit: Bool,
  late: Bool,
) {
  var plain = "", html = ""
  for (first, second, dress) in lines {
    plain += "{first.source} {second.source}\n"
    html += dressed("{first.source} {second.source}", dress)
  }

  customer = Customer { has_name: true, has_unit, late }
  expect address_for(html, customer, true).count("\n")
    == address_for(plain, customer, false).count("\n")
}

// ## A slow, plain model of the rules in README.md

type Role = start | end | other_markup | white_space | words

table Scrap   | source: Str                 | role: Role    | element: Str {
  p_start     | `<p class="a>b">`           | :start        | "p"
  p_bare      | "<p>"                       | :start        | "p"
  p_end       | "</P >"                     | :end          | "p"
  b_start     | "<B>"                       | :start        | "b"
  b_end       | "</b>"                      | :end          | "b"
  br          | "<br>"                      | :other_markup | ""
  self_closed | "<p/>"                      | :other_markup | ""
  comment     | "<!-- <p> -->"              | :other_markup | ""
  space       | " "                         | :white_space  | ""
  label       | "c/o"                       | :words        | ""
  script      | `<script>a("<b>")</script>` | :words        | ""
}

type Bit = scrap(Scrap) | tag(Tag)

type Line = only_unit(before: List<Scrap>, after: List<Scrap>) | mixed(List<Bit>)

fn spell_scraps(scraps: [Scrap]) -> Text { scraps.map(scrap => scrap.source).join("") }

fn spell_line(line: Line) -> Text {
  match line {
    :only_unit(before, after) => "{spell_scraps(before)}\{unit}{spell_scraps(after)}\n"
    :mixed(bits) => bits
        .map(bit => match bit {
          :scrap(scrap) => scrap.source
          :tag(tag) => tag.source
        })
        .join("")
      + "\n"
  }
}

// Two tags are partners if their element starts as often as it ends, from the one to the other.
fn has_partner(wording: [Scrap], at: Size) -> Bool {
  onward: List<Scrap> = if wording[at].role is :start {
    wording[at..]
  } else {
    wording[..at + 1].reversed()
  }

  var depth = 0
  for scrap in onward {
    if scrap.element == wording[at].element {
      depth += if scrap.role is :start { 1 } else { -1 }
    }

    if depth == 0 { return true }
  }

  false
}

fn left_behind(wording: [Scrap], is_html: Bool) -> Text {
  var text = ""
  for at, scrap in wording {
    if is_html and scrap.role is :start | :end and not has_partner(wording, at) {
      text += scrap.source
    }
  }

  text
}

fn shown_unit(is_html: Bool) -> Str {
  if is_html { "&lt;br&gt;" } else { "<br>" }
}

// This and `expected_line` return none if the customer lacks a value that's needed.
fn given_by(tag: Tag, customer: Customer, is_html: Bool) -> Str? {
  match tag {
    :name => if customer.has_name { "Ann" } else { none }
    :if_unit => if customer.has_unit { shown_unit(is_html) } else { "" }
    :late_markup => if try customer.late { "</b>" } else { "" }
    :late_space => if try customer.late { " " } else { "" }
  }
}

fn expected_line(line: Line, customer: Customer, is_html: Bool) -> Text? {
  match line {
    :only_unit(before, after) => if customer.has_unit {
      "{spell_scraps(before)}{shown_unit(is_html)}{spell_scraps(after)}\n"
    } else {
      left_behind(before + after, is_html)
    }
    :mixed(bits) => {
      var whole = "", given = List<Str>(), wording = List<Scrap>()
      for bit in bits {
        match bit {
          :scrap(scrap) => {
            wording.push(scrap)
            whole += scrap.source
          }
          :tag(tag) => {
            text = try given_by(tag, customer, is_html)
            given.push(text)
            whole += text
          }
        }
      }

      has_only_html_left = is_html
        and not given.is_empty()
        and given.all(text => text.is_blank())
        and wording.all(scrap => scrap.role is not :words)
      if whole.is_blank() or has_only_html_left {
        left_behind(wording, is_html)
      } else {
        whole + "\n"
      }
    }
  }
}

test "each address is the model's" (lines: List<Line>, customer: Customer, is_html: Bool) {
  // A line is also tried alone, so that another's missing value can't hide a mistake in it.
  for address in [lines] + lines.map(line => List.filled(1, line)) {
    source = address.map(spell_line).join("")
    expected = address.filter_map(line => expected_line(line, customer, is_html))
    if expected.size == address.size {
      expect address_for(source, customer, is_html) == expected.join("")
    } else {
      expect address_for(source, customer, is_html) fails letters.Unfinished.missing(_)
    }
  }
}
