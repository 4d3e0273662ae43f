// Reads JSON where the library would accept more than the protocol does.
import json

// `Node.int` alone also takes a number of 2^53 or more in quotes, such as a long account number.
pub fn int(node: json.Node, min: Int) -> Int fails json.Error {
  claim if succeeds { result >= min }

  if node.value() is :text(_) { fail node.error("must be a whole number, {min} or more") }
  node.int(min: min)
}
