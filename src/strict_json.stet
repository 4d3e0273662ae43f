// Reads JSON where the library would accept more than the protocol does.
import json

// `json.parse` alone reads half of a surrogate pair as U+FFFD.
pub fn parse(source: [u8]) -> json.Doc fails json.Error {
  document = json.parse(source)
  if json.has_lone_surrogate(source) { fail document.root().error("has half of a surrogate pair") }
  document
}

// `Node.int` alone also takes a number of 2^53 or more in quotes, such as a long account number.
pub fn int(node: json.Node, min: Int) -> Int fails json.Error {
  claim if succeeds { result >= min }

  if node.value() is :text(_) { fail node.error("must be a whole number, {min} or more") }
  node.int(min: min)
}
