// The fields that a client says it will supply.
import json

pub type Kind = text | count | flag | list | money

// A record may leave out any field that its letter doesn't need. An optional field is one whose
// absence is itself an answer, as when an address has no second line.
pub data Field { kind: Kind, is_optional: Bool }

pub type Fields = Map<Text, Field>

const name_bytes = ascii_set_where(c => c.is_letter() or c.is_digit() or c == '_')
const keywords: List<Text> = ["if", "one", "else", "end", "plural", "either", "address"]

pub fn is_name(word: Str) -> Bool {
  not word.is_empty()
    and word.bytes.all(b => name_bytes.has(b))
    and not keywords.any(keyword => keyword == word)
}

// Reads an object such as {"name": "text", "unit": "text?"}.
pub fn from_json(node: json.Node) -> Fields fails json.Error {
  var declared = Fields()
  for member in node.entries() {
    if not is_name(member.name) {
      fail member.value.error("must be named with letters, digits and _, and not with a keyword")
    }

    declared[member.name] = parse_field(member.value.text()) else fail member.value.error(
      "must be text, count, flag, list or money, with a ? if it's optional"
    )
  }

  declared
}

fn parse_field(spelling: Str) -> Field? {
  kind = try Kind.from_name(spelling.strip_suffix("?") else spelling)
  Field { kind, is_optional: spelling.ends_with("?") }
}
