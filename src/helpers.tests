import json

// Returns the argument of a `template` request. `declared` is spelled as in
// "name:text unit:text? invoices:(no:text,amount:money)".
pub fn submission(
  declared: Str,
  body: Str,
  version: Int = 1,
  output: Str = "text",
  currency: Str? = none,
) -> Text {
  object = json.object()
    .put("version", version)
    .put("fields", declaration(declared))
    .text("output", output)
    .text("body", body)
  if currency is some(symbol) { object.text("currency", symbol).finish() } else { object.finish() }
}

fn declaration(declared: Str) -> json.RawJson {
  var members = List<Text>()
  for word in declared.words() {
    (name, rest) = word.cut(':')
    kind = rest else panic("a field needs a kind")
    spelled = if kind.strip_prefix("(") is some(columns) {
      declaration(columns.trim_suffix(")").replace(",", " ")).text()
    } else {
      json.quote(kind)
    }

    members.push("{json.quote(name)}:{spelled}")
  }

  (json.parse("\{{members.join(",")}}").root().raw()) catch _ { panic("this is JSON") }
}
