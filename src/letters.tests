import json
import ./helpers { fill, letter, parse_template }

test "values are filled in" {
  expect letter("name:text n:count", `{name} used {n} kWh, {name}.`, `{"name": "Ann", "n": 1200}`)
    == "Ann used 1,200 kWh, Ann."
}

test "a rejection names each missing value once" {
  expect letter(
    "a:text b:text c:count",
    `{a}{b}{c}{a}`,
    `{"a": " ", "b": "x"}`,
  ) fails Unfinished.missing(["a", "c"])
}

test "a field that the letter doesn't use may be missing" {
  expect letter("a:text b:text", `{a}`, `{"a": "x"}`) == "x"
}

test "an empty string is missing for a text or an amount, and invalid for any other kind" {
  declared = "n:count? f:flag? l:list? t:(a:text) s:text? m:money?"
  for name in ["s", "m"] {
    expect letter(declared, "Hello", "\{\"{name}\":\"\"}") == "Hello"
  }

  for name in ["n", "f", "l", "t"] {
    expect letter(declared, "Hello", "\{\"{name}\":\"\"}") fails json.Error { path, .. }
      and path == name
  }
}

test "a value that looks like a tag is only printed" {
  name = each(`{secret}`, `{if secret}`, `{end}`, `\{`, `}`, `\`)
  values = json.object().text("name", name).text("secret", "1234").finish()
  expect letter("name:text secret:text", `[{name}]`, values) == "[{name}]"
}

test "a letter may be as large as the limit, and no larger" {
  values = json.object().text("a", "x".repeat(max_letter_size / 8)).finish()
  expect letter("a:text", `{a}`.repeat(8), values).size == max_letter_size
  expect letter("a:text", `{a}`.repeat(8) + ".", values) fails Unfinished.too_large
}

test "a passage depends on its field" {
  (kind, value, expected) = each(
    ("flag", "true", "yes"),
    ("flag", "false", "no"),
    ("flag?", "null", "no"),
    ("count", "2", "yes"),
    ("count", "0", "no"),
    ("list", `["a"]`, "yes"),
    ("list", "[]", "no"),
    ("text?", `"false"`, "yes"),
    ("text?", `" "`, "no"),
  )
  expect letter("x:{kind}", `{if x}yes{else}no{end}`, "\{\"x\": {value}}") == expected
}

test "a missing flag rejects the record, and isn't taken for false" {
  expect letter("late:flag", `{if late}Pay now.{end}`, `{}`) fails Unfinished.missing(["late"])
}

test "a value is needed only if its passage is in the letter" {
  declared = "late:flag fee:text"
  body = `Hello.{if late} Pay {fee}.{end}`
  expect letter(declared, body, `{"late": false}`) == "Hello."
  expect letter(declared, body, `{"late": true}`) fails Unfinished.missing(["fee"])
}

test "a line that holds only a passage's tags leaves no gap" {
  ending = each("\n", "\r\n")
  body = ["a", `  {if x} `, "b", `{else}`, "c", `{end}`, "", "d"].join(ending)
  expect letter("x:flag", body, `{"x": true}`) == ["a", "b", "", "d"].join(ending)
  expect letter("x:flag", body, `{"x": false}`) == ["a", "c", "", "d"].join(ending)
}

test "only a count of one is singular" {
  (n, expected) = each(
    (0, "0 days are"),
    (1, "1 day is"),
    (2, "2 days are"),
    (21, "21 days are"),
    (1001, "1,001 days are"),
  )
  expect letter("n:count", `{n} day{plural n||s} {plural n | is | are}`, "\{\"n\": {n}}")
    == expected
}

test "a list's length can choose a whole passage" {
  body = `{if one bills}Bill {ref} is{else}Several bills are{end} due.`
  declared = "bills:list ref:text"
  expect letter(declared, body, `{"bills": ["a"], "ref": "7"}`) == "Bill 7 is due."
  expect letter(declared, body, `{"bills": ["a", "b"]}`) == "Several bills are due."
}

test "a plural isn't guessed when its count is missing" {
  expect letter("n:count", `{plural n|day|days}`, `{}`) fails Unfinished.missing(["n"])
}

test "lists are joined with and, or with or" {
  values = `{"due": ["gas", "water", "power"], "ways": ["card", "cash"]}`
  expect letter("due:list ways:list", `Pay for {due} by {either ways}.`, values)
    == "Pay for gas, water, and power by card or cash."
}

test "a template can turn the serial comma off" {
  template = templates.parse(
    `{"version":1, "fields":{"a":"list"}, "output":"text", "serial_comma":false, "body":"{a}"}`
  )
  expect fill(template, `{"a": ["x", "y", "z"]}`) == "x, y and z"
}

test "an empty list can't be printed" {
  expect letter("due:list", `Pay for {due}.`, `{"due": []}`) fails Unfinished.missing(["due"])
}

test "values are escaped for the chosen output, and the template's wording isn't" {
  body = `<p>{name} &amp; {items}</p>`
  values = `{"name": "<b>O'Neil & \"Sons\"", "items": ["<i>", "&lt;"]}`
  expect letter("name:text items:list", body, values, output: "html")
    == "<p>&lt;b&gt;O&#39;Neil &amp; &quot;Sons&quot; &amp; &lt;i&gt; and &amp;lt;</p>"
  expect letter("name:text items:list", body, values)
    == `<p><b>O'Neil & "Sons" &amp; <i> and &lt;</p>`
}

// Every sequence of up to five of these is tried, so most are malformed in some way.
const scraps: List<Text> = [
  "\n",
  `{unit}`,
  `{name}`,
  `{if unit}`,
  `{if late}`,
  `{else}`,
  `{end}`,
  "\{address}\n",
]

test "whatever template is accepted makes a letter for a record with no optional values" {
  var bodies: List<Text> = [""], accepted = 0
  for _ in 0..5 {
    bodies = bodies.flat_map(body => scraps.map(scrap => body + scrap))
    for body in bodies {
      template = parse_template("name:text unit:text? late:flag", body) catch _ { continue }
      expect fill(template, `{"name": "Ann", "late": true}`).replace("Ann", "").is_blank()
      accepted += 1
    }
  }

  expect accepted > 100
}

test "a field may be called total, count, each or negative" {
  declared = "total:text count:count each:flag negative:flag"
  values = `{"total":"five","count":2,"each":true,"negative":false}`
  expect letter(declared, `{if each}{count} for {total}{end}{if negative}!{end}`, values)
    == "2 for five"
  expect letter("negative:money", `{if negative negative}{negative}{end}`, `{"negative": "-1"}`)
    == "-$1.00"
}
