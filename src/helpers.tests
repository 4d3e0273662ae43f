import json

// Returns the argument of a `template` request. `declared` is spelled as in "name:text unit:text?".
pub fn submission(
  declared: Str,
  body: Str,
  version: Int = 1,
  output: Str = "text",
  currency: Str? = none,
) -> Text {
  var kinds = Map<Text, Text>()
  for word in declared.words() {
    (name, kind) = word.cut(':')
    kinds[name] = kind else panic("a field needs a kind")
  }

  object = json.object()
    .put("version", version)
    .put("fields", kinds)
    .text("output", output)
    .text("body", body)
  if currency is some(symbol) { object.text("currency", symbol).finish() } else { object.finish() }
}
