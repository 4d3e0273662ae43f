// Tests of the form feed, which is a page break in plain text and white space in HTML.
import json
import ./helpers { letter, mistakes, with_breaks }
import ./templates

test "a page break keeps a line that otherwise only opens and closes a passage" {
  body = "Your bill\n\{if slip}\u{c}\{end}\nPayment slip"
  expect letter("slip:flag", body, `{"slip":true}`) == "Your bill\n\u{c}\nPayment slip"
  expect letter("slip:flag", body, `{"slip":false}`) == "Your bill\n\nPayment slip"
  expect letter("slip:flag", "\{if slip}\u{c}\nPayment slip\n\{end}", `{"slip":true}`)
    == "\u{c}\nPayment slip\n"
}

test "each row can have its own page" {
  expect letter("t:(a:text)", "\{each t}\n\{t.a}\n\u{c}\{end}", `{"t":[{"a":"A"},{"a":"B"}]}`)
    == "A\n\u{c}B\n\u{c}"
}

test "in HTML, a form feed is white space" {
  (body, expected) = each(
    ("Your bill\n\{if slip}\u{c}\{end}\nPayment slip", "Your bill\nPayment slip"),
    ("\u{c}\{address}\n\u{c}\n\{if slip}\u{c}\{end}<br>\n\{end}", ""),
    ("\{\u{c}plural\u{c}n|\u{c}a\u{c}|b}\{if\u{c}slip}!\{end}", "a!"),
  )
  expect letter("slip:flag n:count", body, `{"slip":true,"n":1}`, "html") == expected
}

test "a form feed in a value is a control character" {
  expect letter("name:text", `{name}`, `{"name":"Ann\f"}`) fails json.Error { .. }
}

// Returns the letter, or else the template's mistakes.
fn outcome(body: Str) -> Text {
  declared = "name:text unit:text? yes:flag no:flag n:count t:(a:text)"
  values = `{"name":"Ann", "yes":true, "no":false, "n":1, "t":[{"a":"A"},{"a":"B"}]}`
  letter(declared, body, values) catch templates.Refusal(_) { mistakes(declared, body).join("\n") }
}

// A | stands for a line break, and a / for a plural's |.
table Layout | source: Str {
  words      | `Dear { name },|`
  one_line   | `{if yes} {else} {end}|`
  block      | ` {if no}|a|{else}|b|{end} |`
  rows       | `{each t}|{t.a}|{end}|`
  plural     | `{plural n/ a /b}{plural n//}|`
  address    | `|{address}| |{name}|Unit {unit}|{if yes}|{unit}|{end}|{end}|`
  bare_lines | `|{address}|{if yes}{if no}{else} {end}{end}|{if no}a{end}|{plural n//}|{end}|`
}

type Layouts = List<Layout> where it.size <= 3

test "wherever a page break stands in plain text, it does what a word would" (layouts: Layouts) {
  for last in Layout.all {
    body = with_breaks((layouts + [last]).map(it => it.source).join("")).replace("/", "|")
    for at in 0..=body.size {
      expect outcome(body[..at] + "\u{c}" + body[at..])
        == outcome(body[..at] + "~" + body[at..]).replace("~", "\u{c}")
    }
  }
}
