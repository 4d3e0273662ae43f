import ./helpers { Filler, mistakes, parse_template, submission, with_breaks }

test "a template that agrees with its fields is accepted, and unused fields are listed" {
  template = parse(submission("name:text days:count spare:text", `{name}: {days}`, version: 7))
  expect template.version == 7
  expect template.unused == ["spare"]
}

test "every disagreement is reported, with its line and column" {
  expect mistakes("name:text late:flag", "Chère \{nmae},\n\{name} \{late}")
    == ["1:7 nmae isn't a declared field", "2:8 late is a flag, so it can't be printed"]
}

test "a syntax error is reported with its line and column" {
  expect mistakes("name:text", "Hello\n  \{name!}") == [`2:3 {name!} isn't a tag`]
}

test "a refusal lists the first hundred mistakes" {
  expect mistakes("", `{a}`.repeat(150)).size == 100
}

test "a body may be as large as the limit, and no larger" {
  expect mistakes("", "x".repeat(max_body_size)) == []
  expect mistakes("", "x".repeat(max_body_size + 1)) == ["0:0 the body is over 262144 bytes"]
}

test "a damaged submission is refused" {
  source = each(
    `{"version": 1, "output": "text", "fields": {}}`,
    `{"version": 0, "output": "text", "fields": {}, "body": ""}`,
    `{"version": "40001234567890123", "output": "text", "fields": {}, "body": ""}`,
    `{"version": 1, "output": "text", "body": ""}`,
    `{"version": 1, "output": "text", "fields": {}, "body": "", "serial_coma": false}`,
    `{"version": 1, "output": "text", "fields": {}, "body": "\ud800"}`,
    `{"version": 1, "output": "pdf", "fields": {}, "body": ""}`,
    `{"version": 1, "fields": {}, "body": ""}`,
    `{"version": 1,`,
  )
  expect parse(source) fails Refusal { .. }
}

test "a template with half of a surrogate pair is refused" {
  source = `{"version": 1, "output": "text", "fields": {}, "body": "\ud800"}`
  expect parse(source) fails Refusal { mistakes: [mistake] }
    and mistake == Mistake { message: "has half of a surrogate pair" }
}

test "an optional field may be printed only where a passage has found it" {
  expect mistakes("a:text? b:flag", `{if a}{if b}{a}{end}{end}`) == []
  expect mistakes("a:text?", `{if a}{if a}{a}{end}{end}`) == []

  body = each(`{a}`, `{if b}{a}{end}`, `{if a}{else}{a}{end}`, `{if a}{end}{a}`)
  [mistake] = mistakes("a:text? b:flag", body) else panic("there should be one mistake")
  expect mistake.ends_with(`a is optional, so it needs an {if} around it`)
}

test "a passage can't depend on a text that is always supplied, or on an undeclared field" {
  expect mistakes("a:text", `{if a}{end}{if b}{end}`)
    == ["1:1 a isn't optional, so the test can't fail", "1:12 b isn't a declared field"]
}

test "a plural needs a count or a list that is known to be there" {
  expect mistakes("a:text n:count?", `{plural a|x|y}{if one n}{end}{if n}{plural n|x|y}{end}`) == [
    "1:1 a isn't a count or a list, so it has no plural",
    `1:15 n is optional, so it needs an {if} around it`,
  ]
}

test "only a list has alternatives" {
  expect mistakes("a:text b:list", `{either a}{either b}`)
    == ["1:1 a isn't a list, so it has no alternatives"]
}

test "an HTML template can't put a value where escaping wouldn't protect it" {
  body = each(
    `<a href="/{a}">`,
    `<script>x = {a}</script>`,
    `{if n}<b {end}{a}`,
    `{plural n|x|<}{a}`,
    "\{address}\n<b\n>\{a}\n\{end}",
    "\{address}\n<p><b \{a}>\n\{end}",
  )
  expect mistakes("a:text n:count", body) == []
  expect mistakes("a:text n:count", body, output: "html").size == 1
}

expect mistakes("a:text", "<svg>\n<style><a b='</style>\{a}'>", output: "html")
  == ["2:1 the HTML that begins <style><a b='</style> can be read in more than one way"]

test "a picture counts for all that follows it, even from a passage or an address" {
  picture = each(`{if n}<svg>{end}`, `{if n}{else}<svg>{end}`, "\{address}\n<svg>\n\{end}\n")
  style = "<style><a b='</style>\n"
  expect mistakes("n:count", style + picture, output: "html") == []
  expect mistakes("n:count", picture + style, output: "html").size == 1
}

test "a title's end tag doesn't count if a letter could leave it out" {
  (title, count) = each(
    (`<title>{if n}a{end}</title>`, 0),
    (`<title>{if n}</title>{end}`, 1),
    (`<title>{if n}{else}</title>{end}`, 1),
    ("<title>\n\{address}\n<title>\{if n}\{end}</title>\n\{end}\n", 1),
    ("<noscript><title></title></noscript>", 1),
  )
  expect mistakes("n:count", title + "<a b='</title><script>'>", output: "html").size == count
}

expect mistakes("a:text", `<img src={a}>`, output: "html")
  == ["1:1 the HTML that begins <img src= must be closed before the next tag in braces"]

test "a mistake in the HTML is reported where it stands, far into the wording" {
  body = "<p>Hello</p>\n".repeat(30) + `<p><a href="/{a}">Pay</a></p>`
  expect mistakes("a:text", body, output: "html") == [
    `31:4 the HTML that begins <a href="/ breaks a rule: a value must be the whole href, in quotes`,
  ]
}

// The ^ stands just before the mistake.
const blunders: List<Text> = [
  `^{nmae}`,
  `^{a!}`,
  `^{else}`,
  `^<a href="/{a}">`,
  `<a href="^{n}">`,
  `\{<a href="{a}">\{é\}<a href='{a}'>\\^<b {a}`,
  "<title><a href='\{a}'>^<a href='\{a}' b='</title>'>",
  `^&am{a}`,
  `{if n}\{é^<b {end}`,
  `{plural n| é^<b |c}`,
  `{ plural n | é | é^<b }`,
  "\n\{address}\né^<b \{unit}>\n\{end}\n",
  "<title>\n\{address}\néé<b>^<a b='</title>'>\{unit}\n\{end}\n",
]

test "a mistake is reported once, where it stands, whatever comes before it" (lead: List<Filler>) {
  for blunder in blunders {
    marked = lead.map(filler => filler.source).join("") + blunder
    before = marked.cut('^').0
    line = before.count("\n") + 1
    column = (before.cut_last('\n').1 else before).char_count() + 1
    found = mistakes("a:text unit:text? n:count", marked.replace("^", ""), output: "html")
    expect found.map(mistake => "{mistake.cut(' ').0}") == ["{line}:{column}"]
  }
}

test "a currency has up to eight characters" {
  currency = each("", " ", "€€€€€€€€", "US$ ")
  expect parse_template("", "", currency: currency).style.currency == currency
}

test "a currency that's longer, has a control character or isn't a string is refused" {
  value = each(`"123456789"`, `"$\n"`, `"\t"`, `"\u007f"`, `"\u0085"`, `"\u202e"`, `5`, `["$"]`)
  source = `{"version": 1, "output": "text", "fields": {}, "body": "", "currency": VALUE}`
  expect parse(source.replace("VALUE", value)) fails Refusal { .. }
}

test "a row's HTML is checked as following the rows before it" {
  row = each(
    `<style><a b='</style><svg>`,
    `<a b='</title><script>'><title>`,
    `<a b='</title><script>'><xmp><title></xmp><svg>`,  // Only the third row is in danger.
  )
  expect mistakes("t:(a:text)", "\{if t}{row}\{end}", output: "html") == []
  expect mistakes("t:(a:text)", "\{each t}{row}\{end}", output: "html").size == 1
}

test "the tags for tables stand only in ordinary HTML text" {
  tag = each(`{total t.amount}`, `{count t}`, `{each t}{end}`, `{if total t.amount}{end}`)
  expect mistakes("t:(amount:money)", "<a href=\"{tag}\">Pay</a>", output: "html")
    == [`1:1 the HTML that begins <a href=" must be closed before the next tag in braces`]
}

// Returns the body's only mistake, without the HTML that it quotes. A | is a line break.
fn broken_rule(body: Str) -> Text {
  [mistake] = mistakes("name:text", with_breaks(body), output: "html")
    else panic("there should be one mistake")
  "{mistake.cut(' ').0} {mistake.cut_text(" breaks a rule: ").1 else mistake}"
}

test "HTML that's wrapped over lines of an address is told to be on one" {
  (lines, what) = each(
    (`<img src="logo.png"|  alt="Acme"><br>`, "an HTML tag"),
    (`<!--[if mso]>|<table><tr><td>|<![endif]-->`, "a comment"),
  )
  expect broken_rule("\{address}|{lines}|\{name}<br>|\{end}")
    == "2:1 {what} in an address must be on one line"
  expect mistakes("name:text", "\{address}\n{lines.replace("|", "")}\n\{name}<br>\n\{end}", "html")
    == []
}

test "a style, a script or a link is told the rule that it broke" {
  (body, rule) = each(
    (`<style></style >{name}`, "write </style> to end it, and no other </style"),
    (`<script><!-- x --></script>{name}`, "a script can't hold <!--"),
    (`<a href="mailto:{name}">x</a>`, "a value must be the whole href, in quotes"),
    (`<a href={name}>x</a>`, "a value must be the whole href, in quotes"),
    (`<a href="{name}" href="x">x</a>`, "a link can't have a second href"),
    (`<a href="{name}" title="{name}">x</a>`, "a link's <a> can't have another tag in braces"),
  )
  expect broken_rule(body) == "1:1 {rule}"
}

test "whatever else is closed but refused is told its rule" {
  (body, mistake) = each(
    (`<!-- a --!> b -->{name}`, "1:1 a comment can't hold --!>"),
    (`<plaintext></plaintext>`, "1:1 a body can't have a <plaintext>, since nothing ends one"),
    (`<script></SCRIPT ><!-- x -->`, "1:1 write </script> to end it, and no other </script"),
    (
      `{address}|\{<style>|p \{\}|</style>|{end}`,
      "2:3 all from <style> to </style> in an address must be on one line",
    ),
    (
      `{address}|<a href="x"|  class="b">{name}</a>|{end}`,
      "2:1 an HTML tag in an address must be on one line",
    ),
  )
  expect broken_rule(body) == mistake
}

test "HTML that really is open at a tag in braces is still told to be closed" {
  body = each(
    `<a title="{a}" href="x">`,
    `<a href="{a}"`,
    `<link href="/{a}">`,
    `<!-- <a href="/{a}"> -->`,
    `AT&T{if n}{end}`,
    `{plural n|<a href="/|b}{a}">`,
    "\{address}\n<b\n\{a}<br>\n\{end}",
    "\{address}\n<b\n\{end}\n<p>",
  )
  expect mistakes("a:text n:count", body, output: "html") is [mistake]
    and mistake.ends_with("must be closed before the next tag in braces")
}

test "the names of unused columns may be as large as the limit, and no larger" {
  table = "t".repeat(max_unused_size / 32 - ".c10".size)
  columns = List.filled_by(32, n => "c{n + 10}:text").join(",")
  expect mistakes("{table}:({columns})", "\{count {table}}") == []
  expect mistakes("{table}:(x{columns})", "\{count {table}}")
    == ["0:0 the names of the unused columns are over 4194304 bytes"]
}
