import ./helpers { letter, mistakes, parse_template, with_breaks }
import ./letters { Unfinished, max_letter_size }

// ## Tables

const billing = "name:text invoices:(no:text,amount:money,note:text?)"

fn with_invoices(rows: Str) -> Text { `{"name":"Ann","invoices":` + rows + "}" }

fn copies_of(row: Str, count: Size) -> Text { "[{List.filled(count, "{row}").join(",")}]" }

test "a table is counted and tested as a list is" {
  body =
    `{count invoices} {plural invoices|is|are}{if invoices} some{end}{if one invoices} one{end}`
  (count, expected) =
    each((0, "0 are"), (1, "1 is some one"), (2, "2 are some"), (2000, "2,000 are some"))
  expect letter(billing, body, with_invoices(copies_of(`{}`, count))) == expected
}

test "a table that's left out isn't taken for an empty one" {
  body = each(`{count invoices}`, `{if invoices}x{end}`, `{plural invoices|a|b}`)
  expect letter(billing, body, each(`{}`, with_invoices("null"))) fails Unfinished.missing([
    "invoices",
  ])
}

test "rows are written in order, and escaped" {
  body =
    `<table>{each invoices}<tr><td>{invoices.no}</td><td>{invoices.amount}</td></tr>{end}</table>`
  rows = `[{"no":"<b>&","amount":"7"},{"no":"B","amount":"-1000"}]`
  expect parse_template(billing, body, "html").unused == ["name", "invoices.note"]
  expect letter(billing, body, with_invoices(rows), "html", none)
    == "<table><tr><td>&lt;b&gt;&amp;</td><td>7.00</td></tr><tr><td>B</td><td>-1,000.00</td></tr></table>"
}

test "a column works in every tag, beside a field of the same name" {
  declared = "n:count t:(n:count,ways:list,late:flag,fee:money?)"
  body = `{each t}{n}/{t.n} {plural t.n|day|days} {either t.ways}{if one t.ways}.{end}{if t.late}!{end}{if negative t.fee}{t.fee}{end};{end}`
  rows = `[{"n":1,"ways":["a","b"],"late":true,"fee":"-1"},{"n":2,"ways":["c"],"late":false}]`
  expect letter(declared, body, `{"n":9,"t":` + rows + "}") == "9/1 day a or b!-$1.00;9/2 days c.;"
}

test "a rejection names a column once, with the lowest row that needs it and lacks it" {
  declared = "name:text t:(late:flag,fee:money)"
  values = `{"t": [{"late":true,"fee":"1"},{"late":false},{"late":true},{"late":true},{}]}`
  late_fees = `{each t}{name}{if t.late}{t.fee}{end}{end}`
  expect letter(declared, late_fees, values) fails Unfinished.missing([
    "name", "t[3].fee", "t[5].late",
  ])
  expect letter(declared, late_fees + `{each t}{t.fee}{end}`, values) fails Unfinished.missing([
    "name", "t[2].fee", "t[5].late",
  ])
}

test "an empty table can't be listed" {
  rows = `{each invoices}{invoices.no}{end}`
  expect letter(billing, rows, each(`{}`, with_invoices("[]"))) fails Unfinished.missing([
    "invoices",
  ])
  expect letter(billing, "\{if invoices}{rows}\{else}None\{end}", with_invoices("[]")) == "None"
}

test "rows count toward the letter's size" {
  body = "\{each invoices}{"x".repeat(max_letter_size / 1024)}\{end}"
  expect letter(billing, body, with_invoices(copies_of(`{}`, 1024))).size == max_letter_size
  expect letter(billing, body, with_invoices(copies_of(`{}`, 1025))) fails Unfinished.too_large
}

// ## Totals

fn notice(rows: Str) -> Text {
  lines = [
    `Dear {name},`,
    `{count invoices} {plural invoices|invoice is|invoices are} open:`,
    `{each invoices}`,
    `{invoices.no}: {invoices.amount}{if invoices.note} ({invoices.note}){end}`,
    `{end}`,
    `{if total invoices.amount}Please pay {total invoices.amount}.{else}Nothing is due.{end}`,
  ]
  letter(billing, lines.join("\n"), with_invoices(rows))
}

test "a notice lists its invoices, and says what they come to" {
  expect notice(
    `[{"no":"A-1","amount":"1200.5"},{"no":"A-2","amount":"0.10","note":"{name}"},{"no":"C-7","amount":"-30"}]`
  )
    == "Dear Ann,\n3 invoices are open:\nA-1: $1,200.50\nA-2: $0.10 (\{name})\nC-7: -$30.00\nPlease pay $1,170.60."
  expect notice(`[{"no":"C-8","amount":"-0.00"}]`)
    == "Dear Ann,\n1 invoice is open:\nC-8: $0.00\nNothing is due."
}

test "a notice is rejected whole if a row lacks a value, or if there are no rows" {
  expect notice(
    `[{"no":"A-1","amount":"5"},{"no":"A-2","amount":" "},{}]`
  ) fails Unfinished.missing(["invoices[2].amount", "invoices[3].no"])
  expect notice("[]") fails Unfinished.missing(["invoices"])
}

test "the largest total is exact" {
  sign = each("", "-")
  rows = copies_of(`{"no":"A","amount":"SIGN999999999999.99"}`.replace("SIGN", sign), 2000)
  expect letter(billing, `{total invoices.amount}`, with_invoices(rows))
    == "{sign}$1,999,999,999,999,980.00"
  expect notice(rows)
    .ends_with(if sign == "" { "Please pay $1,999,999,999,999,980.00." } else { "Nothing is due." })
}

test "a total needs its amount from every row, whether it's printed or tested" {
  body = each(
    `{total invoices.amount}`,
    `{if total invoices.amount}x{end}`,
    `{if negative total invoices.amount}x{end}`,
  )
  (rows, name) = each(
    (`[{"no":"A-1","amount":"5"},{"no":"A-2","amount":" "},{}]`, "invoices[2].amount"),
    (`[{},{"amount":"5"}]`, "invoices[1].amount"),
    ("null", "invoices"),
  )
  expect letter(billing, body, with_invoices(rows)) fails Unfinished.missing(names)
    and names == [name]
}

test "a total is tested by its sign, and an empty table's is zero" {
  body = `{if total invoices.amount}+{end}{if negative total invoices.amount}-{end}`
  (rows, expected) = each(
    (`[{"amount":"-0.09"},{"amount":"0.1"}]`, "+"),
    (`[{"amount":"0.1"},{"amount":"0.2"},{"amount":"-0.3"}]`, ""),
    (`[{"amount":"0.09"},{"amount":"-0.1"}]`, "-"),
    ("[]", ""),
  )
  expect letter(billing, body, with_invoices(rows)) == expected
}

test "a total among the rows is the whole table's, and may be another table's" {
  body = `{each total}{total.total}/{total total.total}/{total count.each} {end}{count count}`
  values = `{"total": [{"total":"1"},{"total":"2"}], "count": [{"each":"4"}]}`
  expect letter("total:(total:money) count:(each:money)", body, values, currency: none)
    == "1.00/3.00/4.00 2.00/3.00/4.00 1"
}

// ## What's refused

test "a table can be counted but not printed, and nothing else has rows" {
  expect mistakes("t:(a:text) b:list", `{t}{either t}{if negative t}{end}{count t}{count b}`) == [
    "1:1 t is a table, so it can't be printed",
    "1:4 t isn't a list, so it has no alternatives",
    "1:14 t isn't an amount, so it can't be negative",
    "1:43 b isn't a table, so it has no rows",
  ]
}

test "a column can be used only among its own table's rows" {
  expect mistakes("a:text t:(b:flag)", `{t.b}{if t.b}{end}{t.c}{a.b}{b}`) == [
    `1:1 t.b is a column, so it needs its table's {each} around it`,
    `1:6 t.b is a column, so it needs its table's {each} around it`,
    "1:19 t.c isn't a declared field",
    "1:24 a.b isn't a declared field",
    "1:29 b isn't a declared field",
  ]
  expect mistakes("t:(a:text) u:(a:text)", `{each t}{t.a}{u.a}{end}`)
    == [`1:14 u.a is a column, so it needs its table's {each} around it`]
}

test "an unused table is listed alone, and any other by its unused columns" {
  expect parse_template("t:(a:text,b:text) c:text u:(a:text)", `{count t}`).unused
    == ["t.a", "t.b", "c", "u"]
}

test "rows are listed only for a table, and never among other rows or in an address" {
  (body, mistake) = each(
    (`{each name}x{end}`, "1:1 name isn't a table, so it has no rows"),
    (`{each t}{t.note}{end}`, `1:9 t.note is optional, so it needs an {if} around it`),
    (`{each t}{each t}x{end}{end}`, `1:9 an {each} can't stand in another`),
    (`{each t}{if u}{each u}x{end}{end}{end}`, `1:15 an {each} can't stand in another`),
    (`{address}|{each t}{t.no}{end}|{end}`, `2:1 an {each} can't stand in an address`),
    (`{address}|{if t}|{each t}|{end}|{end}|{end}`, `3:1 an {each} can't stand in an address`),
    (`{each t}x{else}y{end}`, `1:1 this needs an {end}, with no {else}`),
  )
  expect mistakes("name:text t:(no:text,note:text?) u:(no:text)", with_breaks(body)) == [mistake]
}

test "rows count toward the limit on nesting" {
  rows = `{each t}x{end}`
  expect mistakes("t:(a:text)", `{if t}`.repeat(63) + rows + `{end}`.repeat(63)) == []
  expect mistakes("t:(a:text)", `{if t}`.repeat(64) + rows + `{end}`.repeat(64)).size == 1
  expect mistakes("t:(a:text)", `{each t}` + `{if t}`.repeat(64) + `{end}`.repeat(65)).size == 1
}

test "only a column of amounts that isn't optional has a total" {
  (name, complaint) = each(
    ("t.no", "isn't a column of amounts, so it has no total"),
    ("t", "isn't a column of amounts, so it has no total"),
    ("balance", "isn't a column of amounts, so it has no total"),
    ("t.fee", "is optional, so it has no total"),
    ("t.due", "isn't a declared field"),
  )
  tag = each(`{total X}`, `{if total X}{end}`, `{if negative total X}{end}`).replace("X", name)
  declared = "balance:money t:(no:text,fee:money?)"
  expect mistakes(declared, tag) == ["1:1 {name} {complaint}"]
  expect mistakes(declared, "\{each t}\{if t.fee}{tag}\{end}\{end}") == ["1:19 {name} {complaint}"]
}

test "a total names its column and its table, but doesn't bring a row with it" {
  declared = "t:(no:text,amount:money)"
  expect parse_template(declared, `{total t.amount}`).unused == ["t.no"]
  expect mistakes(declared, `{if total t.amount}{t.amount}{end}`)
    == [`1:20 t.amount is a column, so it needs its table's {each} around it`]
}
