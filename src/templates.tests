import ./helpers { Filler, mistakes, parse_template, submission }

test "a template that agrees with its fields is accepted, and unused fields are listed" {
  template = parse(submission("name:text days:count spare:text", `{name}: {days}`, version: 7))
  expect template.version == 7
  expect template.unused == ["spare"]
}

test "every disagreement is reported, with its line and column" {
  expect mistakes("name:text late:flag", "Chère \{nmae},\n\{name} \{late}")
    == ["1:7 nmae isn't a declared field", "2:8 late is a flag, so it can't be printed"]
}

test "a syntax error is reported with its line and column" {
  expect mistakes("name:text", "Hello\n  \{name!}") == [`2:3 {name!} isn't a tag`]
}

test "a refusal lists the first hundred mistakes" {
  expect mistakes("", `{a}`.repeat(150)).size == 100
}

test "a body may be as large as the limit, and no larger" {
  expect mistakes("", "x".repeat(max_body_size)) == []
  expect mistakes("", "x".repeat(max_body_size + 1)) == ["0:0 the body is over 262144 bytes"]
}

test "a damaged submission is refused" {
  source = each(
    `{"version": 1, "output": "text", "fields": {}}`,
    `{"version": 0, "output": "text", "fields": {}, "body": ""}`,
    `{"version": "40001234567890123", "output": "text", "fields": {}, "body": ""}`,
    `{"version": 1, "output": "text", "body": ""}`,
    `{"version": 1, "output": "text", "fields": {}, "body": "", "serial_coma": false}`,
    `{"version": 1, "output": "text", "fields": {}, "body": "\ud800"}`,
    `{"version": 1, "output": "pdf", "fields": {}, "body": ""}`,
    `{"version": 1, "fields": {}, "body": ""}`,
    `{"version": 1,`,
  )
  expect parse(source) fails Refusal { .. }
}

test "a template with half of a surrogate pair is refused" {
  source = `{"version": 1, "output": "text", "fields": {}, "body": "\ud800"}`
  expect parse(source) fails Refusal { mistakes: [mistake] }
    and mistake == Mistake { message: "has half of a surrogate pair" }
}

test "an optional field may be printed only where a passage has found it" {
  expect mistakes("a:text? b:flag", `{if a}{if b}{a}{end}{end}`) == []
  expect mistakes("a:text?", `{if a}{if a}{a}{end}{end}`) == []

  body = each(`{a}`, `{if b}{a}{end}`, `{if a}{else}{a}{end}`, `{if a}{end}{a}`)
  [mistake] = mistakes("a:text? b:flag", body) else panic("there should be one mistake")
  expect mistake.ends_with(`a is optional, so it needs an {if} around it`)
}

test "a passage can't depend on a text that is always supplied, or on an undeclared field" {
  expect mistakes("a:text", `{if a}{end}{if b}{end}`)
    == ["1:1 a isn't optional, so the test can't fail", "1:12 b isn't a declared field"]
}

test "a plural needs a count or a list that is known to be there" {
  expect mistakes("a:text n:count?", `{plural a|x|y}{if one n}{end}{if n}{plural n|x|y}{end}`) == [
    "1:1 a isn't a count or a list, so it has no plural",
    `1:15 n is optional, so it needs an {if} around it`,
  ]
}

test "only a list has alternatives" {
  expect mistakes("a:text b:list", `{either a}{either b}`)
    == ["1:1 a isn't a list, so it has no alternatives"]
}

// The ^ stands just before the mistake.
const blunders: List<Text> = [
  `^{nmae}`,
  `^{a!}`,
  `^{else}`,
  `^<a href="/{a}">`,
  `<a href="^{n}">`,
  `\{<a href="{a}">\{é\}<a href='{a}'>\\^<b {a}`,
  "<title><a href='\{a}'>^<a href='\{a}' b='</title>'>",
  `^&am{a}`,
  `{if n}\{é^<b {end}`,
  `{plural n| é^<b |c}`,
  `{ plural n | é | é^<b }`,
  "\n\{address}\né^<b \{unit}>\n\{end}\n",
  "<title>\n\{address}\néé<b>^<a b='</title>'>\{unit}\n\{end}\n",
]

test "a mistake is reported once, where it stands, whatever comes before it" (lead: List<Filler>) {
  for blunder in blunders {
    marked = lead.map(filler => filler.source).join("") + blunder
    before = marked.cut('^').0
    line = before.count("\n") + 1
    column = (before.cut_last('\n').1 else before).char_count() + 1
    found = mistakes("a:text unit:text? n:count", marked.replace("^", ""), output: "html")
    expect found.map(mistake => "{mistake.cut(' ').0}") == ["{line}:{column}"]
  }
}

test "a currency has up to eight characters" {
  currency = each("", " ", "€€€€€€€€", "US$ ")
  expect parse_template("", "", currency: currency).style.currency == currency
}

test "a currency that's longer, has a control character or isn't a string is refused" {
  value = each(`"123456789"`, `"$\n"`, `"\t"`, `"\u007f"`, `"\u0085"`, `"\u202e"`, `5`, `["$"]`)
  source = `{"version": 1, "output": "text", "fields": {}, "body": "", "currency": VALUE}`
  expect parse(source.replace("VALUE", value)) fails Refusal { .. }
}

test "the names of unused columns may be as large as the limit, and no larger" {
  table = "t".repeat(max_unused_size / 32 - ".c10".size)
  columns = List.filled_by(32, n => "c{n + 10}:text").join(",")
  expect mistakes("{table}:({columns})", "\{count {table}}") == []
  expect mistakes("{table}:(x{columns})", "\{count {table}}")
    == ["0:0 the names of the unused columns are over 4194304 bytes"]
}
