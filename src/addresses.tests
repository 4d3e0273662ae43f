// Tests of closing up addresses, from a template to its letter. src/address_model.tests has more,
// which are generated.
import json
import ./helpers { fill, letter, mistakes, with_breaks }
import ./letters { Unfinished, max_letter_size }
import ./templates

// ## Plain text

fn envelope(values: Str) -> Text {
  lines = [
    `{address}`,
    `{name}`,
    `c/o {host}`,
    `  {if floor}Floor {floor}{end} {if room}Room {room}{end}`,
    `{street}`,
    `{if abroad}`,
    `{region}`,
    `BY AIR`,
    `{end}`,
    `{end}`,
    "",
    "Hello",
  ]
  declared = "name:text host:text? floor:text? room:text? street:text abroad:flag? region:list?"
  letter(declared, lines.join("\n"), values)
}

test "an address keeps the lines that have values" {
  expect envelope(
    `{"name":"Ann", "host":"Bo", "floor":"2", "room":"7", "street":"1 Elm", "abroad":true, "region":["Kent"]}`
  ) == "Ann\nc/o Bo\n  Floor 2 Room 7\n1 Elm\nKent\nBY AIR\n\nHello"
}

test "empty address lines close up, with their labels, and other blank lines stay" {
  expect envelope(`{"name":"Ann", "host":" ", "street":"1 Elm"}`) == "Ann\n1 Elm\n\nHello"
  expect envelope(`{"name":"Ann", "street":"1 Elm", "abroad":true, "region":[]}`)
    == "Ann\n1 Elm\nBY AIR\n\nHello"
}

test "an address doesn't close up over a value that isn't optional" {
  expect envelope(`{"name":"Ann", "street":""}`) fails Unfinished.missing(["street"])
  expect letter("a:list", "\{address}\n\{a}\n\{end}", `{"a": []}`) fails Unfinished.missing(["a"])
}

test "an amount of zero keeps its address line" {
  body = "\{address}\nPaid \{a}\n\{end}"
  expect letter("a:money?", body, `{"a": "0"}`) == "Paid $0.00\n"
  expect letter("a:money?", body, `{}`) == ""
}

test "each row has an address of its own" {
  body = `{each sites}|{address}|Unit {sites.unit}|{sites.street}|{end}|--|{end}|Thanks`
  values = `{"sites": [{"unit":"4B","street":"1 Elm St"},{"street":"9 Oak Rd"}]}`
  expect letter("sites:(unit:text?,street:text)", with_breaks(body), values)
    == "Unit 4B\n1 Elm St\n--\n9 Oak Rd\n--\nThanks"
}

test "an empty table's total can't be printed, and its address line doesn't hide that" {
  body = each(`{total invoices.amount}`, "\{address}\nDue \{total invoices.amount}\n\{end}")
  expect letter("invoices:(amount:money)", body, `{"invoices":[]}`) fails Unfinished.missing([
    "invoices",
  ])
}

test "a page break keeps its address line, and can't share a line with the address's tag" {
  expect letter("name:text", "\{address}\n\u{c}\n\{name}\n\{end}", `{"name":"Ann"}`)
    == "\u{c}\nAnn\n"
  expect letter(
    "name:text",
    "\u{c}\{address}\n\{name}\n\{end}",
    `{"name":"Ann"}`,
  ) fails templates.Refusal { .. }
}

test "a page break goes with the address line of a missing optional value" {
  body = "\{address}\n\u{c}\{unit}\nUK\n\{end}"
  expect letter("unit:text?", body, `{"unit":"4B"}`) == "\u{c}4B\nUK\n"
  expect letter("unit:text?", body, `{}`) == "UK\n"
}

// ## HTML

test "an empty address line takes its HTML with it" {
  body = "\{address}\n\{a}<br>\n\{b}<br>\n\{end}"
  expect letter("a:text? b:text", body, `{"b": "Ely"}`, output: "html") == "Ely<br>\n"
}

// `body` has a | for each line break, and `more` is added to Ann's record.
fn to_ann(body: Str, more: Str = "", output: Str = "html") -> Text {
  declared = "name:text street:text co:text? unit:text? floor:text? late:flag"
  values = `{"name":"Ann Lee","street":"1 Elm St"` + more + "}"
  letter(declared, with_breaks(body), values, output: output)
}

test "an address line that goes leaves the end tag that the letter needs" {
  expect to_ann(`{address}|<p>{name}<br>|{street}<br>|{unit}</p>|{end}|Dear {name}`)
    == "<p>Ann Lee<br>\n1 Elm St<br>\n</p>Dear Ann Lee"
}

test "an address line that goes leaves the start tag that the letter needs" {
  expect to_ann(`{address}|<p class="to">c/o {co}<br>|{name}</p>|{end}`)
    == "<p class=\"to\">Ann Lee</p>\n"
}

test "an address line that has only HTML left goes, unless the letter is plain text" {
  body = `{address}|{name}<br>|{if co}c/o {co}{end}<br>|{street}|{end}`
  expect to_ann(body) == "Ann Lee<br>\n1 Elm St\n"
  expect to_ann(body, `,"co":"Bo Diaz"`) == "Ann Lee<br>\nc/o Bo Diaz<br>\n1 Elm St\n"
  expect to_ann(body, output: "text") == "Ann Lee<br>\n<br>\n1 Elm St\n"
}

test "an address line of HTML goes only if all of its passages are empty" {
  line = `<p>{if unit}Unit {unit}{end} {if floor}Floor {floor}{end}</p>`
  body = "\{address}|<p>\{name}</p>|{line}|<p>\{street}</p>|\{end}"
  expect to_ann(body) == "<p>Ann Lee</p>\n<p>1 Elm St</p>\n"
  expect to_ann(body, `,"floor":"2"`) == "<p>Ann Lee</p>\n<p> Floor 2</p>\n<p>1 Elm St</p>\n"
}

test "an address line that has only HTML left leaves its tags that have no partner" {
  expect to_ann(`{address}|<p class="to"><B>{if co}{co}{end}</b><br/>|{name}</p>|{end}`)
    == "<p class=\"to\">Ann Lee</p>\n"
}

test "an address line stays if it has words of its own, or no tag in braces" {
  expect to_ann(
    `{address}|<div>|<img src="logo.png"><br>|Attn: {if co}{co}{end}<br>|{name}|</div>|{end}`
  ) == "<div>\n<img src=\"logo.png\"><br>\nAttn: <br>\nAnn Lee\n</div>\n"
}

test "an address line stays if its value looks like HTML" {
  expect to_ann(`{address}|{if co}{co}{end}<br>|{name}|{end}`, `,"co":"<br>"`)
    == "&lt;br&gt;<br>\nAnn Lee\n"
}

test "an address line stays if its passage gives HTML, and never hides a missing value" {
  body = "\{address}\n\{if late}<img src=\"late.png\">\{end}<br>\n\{name}<br>\n\{end}"
  expect to_ann(body, `,"late":true`) == "<img src=\"late.png\"><br>\nAnn Lee<br>\n"
  expect to_ann(body, `,"late":false`) == "Ann Lee<br>\n"
  expect letter("name:text late:flag", body, `{}`, output: "html") fails Unfinished.missing([
    "late", "name",
  ])
}

test "an address line's plurals and nested passages count for what they give" {
  body = "\{address}\n<p>\{plural n||s}\{if n}\{if late}\{n}\{else} \{end}\{end}</p>\r\n\{end}"
  (values, expected) = each(
    (`{"n":1, "late":false}`, ""),
    (`{"n":1, "late":true}`, "<p>1</p>\r\n"),
    (`{"n":0}`, "<p>s</p>\r\n"),
  )
  expect letter("n:count late:flag", body, values, output: "html") == expected
}

test "an address line may depend on a list of alternatives" {
  source = `{"version":1, "output":"html", "serial_comma":false, "fields":{"ways":"list?"}, "body":"{address}\n<p>Pay by {either ways}<br>\nUK</p>\n{end}"}`
  optional = templates.parse(source)
  expect fill(optional, `{"ways":["card, online","A&B","post"]}`)
    == "<p>Pay by card, online; A&amp;B; or post<br>\nUK</p>\n"
  expect fill(optional, `{"ways":[]}`) == "<p>UK</p>\n"

  required = templates.parse(source.replace("list?", "list"))
  expect fill(required, `{"ways":[]}`) fails Unfinished.missing(["ways"])
}

// ## The letter's size

test "an address line that goes doesn't count toward the letter's size" {
  body = `{a}`.repeat(8) + "\n\{address}\n\{if b}\{b}\{end}<br>\n\{end}"
  values = json.object().text("a", "x".repeat(max_letter_size / 8 - 1)).finish()
  expect letter("a:text b:text?", "1234567" + body, values, output: "html").size == max_letter_size
}

test "an address line that lacks its only value doesn't count toward the size, unless that's []" {
  body = `{a}`.repeat(8) + "\n\{address}\n" + "c/o ".repeat(10) + "\{b}\n\{end}"
  values = json.object().text("a", "x".repeat(max_letter_size / 8 - 1)).finish()
  expect letter("a:text b:list", body, values) fails Unfinished.missing(["b"])
  expect letter("a:text b:list", body, values.replace("}", `,"b":[]}`)) fails Unfinished.too_large
}

// ## What's refused

test "an address line may depend on an optional field only if that's its only tag" {
  expect mistakes("a:text?", "\{address}\nc/o \{a}\n\{end}") == []
  expect mistakes("a:text? b:text", "\{address}\n\{a}, \{b}\n\{c}\n\{end}")
    == [`2:1 a is optional, so it needs an {if} around it`, "3:1 c isn't a declared field"]
}
