import json
import ./letters
import ./records
import ./templates { Template }

// Returns the argument of a `template` request. `declared` is spelled as in
// "name:text unit:text? invoices:(no:text,amount:money)".
pub fn submission(
  declared: Str,
  body: Str,
  version: Int = 1,
  output: Str = "text",
  currency: Str? = none,
) -> Text {
  object = json.object()
    .put("version", version)
    .put("fields", declaration(declared))
    .text("output", output)
    .text("body", body)
  if currency is some(symbol) { object.text("currency", symbol).finish() } else { object.finish() }
}

fn declaration(declared: Str) -> json.RawJson {
  var members = List<Text>()
  for word in declared.words() {
    (name, rest) = word.cut(':')
    kind = rest else panic("a field needs a kind")
    spelled = if kind.strip_prefix("(") is some(columns) {
      declaration(columns.trim_suffix(")").replace(",", " ")).text()
    } else {
      json.quote(kind)
    }

    members.push("{json.quote(name)}:{spelled}")
  }

  (json.parse("\{{members.join(",")}}").root().raw()) catch _ { panic("this is JSON") }
}

pub fn parse_template(
  declared: Str,
  body: Str,
  output: Str = "text",
  currency: Str? = none,
) -> Template {
  templates.parse(submission(declared, body, output: output, currency: currency))
}

// `values` is the argument of a `record` request.
pub fn fill(template: Template, values: Str) -> Text {
  letters.write(template, records.parse(values, template.declared))
}

pub fn letter(
  declared: Str,
  body: Str,
  values: Str,
  output: Str = "text",
  currency: Str? = "$",
) -> Text {
  fill(parse_template(declared, body, output, currency), values)
}

// Returns each mistake as "LINE:COLUMN MESSAGE", and nothing if the template is accepted.
pub fn mistakes(declared: Str, body: Str, output: Str = "text") -> List<Text> {
  _ = parse_template(declared, body, output) catch refusal {
    return refusal.mistakes.map(it => "{it.line else 0}:{it.column else 0} {it.message}")
  }

  []
}

// Makes a line break of each |, so that a body of several lines can be a raw string.
pub fn with_breaks(body: Str) -> Text { body.replace("|", "\n") }

// Pieces of an HTML body with the fields "a:text unit:text? n:count". None of these is a mistake.
// Several are shorter or longer in a letter than in the body.
pub table Filler | source: Str {
  words          | "Chère cliente, "
  line_break     | "\n"
  crlf           | "\r\n"
  element        | "<p>a</p>"
  escapes        | `\{\}\\ \ `
  value          | `{a}`
  link           | `<a href="{a}" title="\{é\}">`
  plural         | `{plural n| é | ées }`
  passage        | "\n  \{if n} \nb\n\{end}\n"
  address        | "\n\{address}\n<p>\{unit}\n\{end}\n"
  empty_address  | "\n\{address}\n\{end}\n"
}

// A record may have any of these as a text, but no letter may link to one.
pub const bad_urls: List<Text> = [
  // A browser would run these, or they're spelled to look like one that it would.
  "javascript:pay()",
  "javascript:x",
  "javascript:",
  "JaVaScRiPt://pay.example/%0Apay()",
  "VBScript:Pay",
  " VBScript:Pay",
  "data:text/html,Pay",
  "data:text/html;base64,PGI+",
  "java\tscript:pay()",
  "java script :pay()",
  "\u{feff}java\u{200b}script:pay()",

  // These would open another program, or lead nowhere.
  "file://evil/share",
  "ms-msdt:x",
  "database:7",
  "N/A",
  "pay.example/7",
  "//pay.example/7",
  "/data:7",
  "#javascript:",
  "javascript",
  "javascript%3Apay()",
  "&#106;avascript:pay()",

  // These nearly begin well. The ſ is an s only by Unicode's rules for case.
  "https:pay.example",
  "http:/pay.example",
  "httpſ://pay.example",
  "xtel:7",
  "\u{feff}https://pay.example/7",

  // These have nothing after their beginning.
  "https://",
  "http://",
  "mailto:",
  "tel:",

  // These have white space inside.
  "tel:+1 555 0100",
  "tel:+1\u{a0}555",
  "https://pay.example/a b",
  "https://pay.example/a\tb",
  "https://pay.example/a\r\nb",
]
