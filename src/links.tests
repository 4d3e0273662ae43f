import json
import ./helpers { bad_urls, letter, mistakes, parse_template }
import ./letters { Unfinished, max_letter_size }

// ## Which URLs are allowed

test "a web, mail or telephone URL is allowed, whatever follows its beginning" {
  url = each(
    "https://pay.example/?next=javascript:pay()",
    "HTTP://pay.example/data:1",
    "mailto:data@pay.example",
    "tel:+15550100",
    "Tel:é",
  )
  expect may_link_to(url)
}

test "a URL that's dead or dangerous isn't allowed" { expect not may_link_to(each(bad_urls)) }

// No record can have this control character.
expect not may_link_to("\u{1} java\tscr\nipt:pay()")

// ## Links in letters

fn with_link(url: Str) -> Text { json.object().text("pay_url", url).finish() }

test "a link is trimmed and escaped, and needs its value" {
  body = `<p>Please <a href="{pay_url}">pay now</a>.</p>`
  expect letter("pay_url:text", body, with_link(" https://pay.example/i/7?a=1&b=x%20y "), "html")
    == `<p>Please <a href="https://pay.example/i/7?a=1&amp;b=x%20y">pay now</a>.</p>`
  expect letter("pay_url:text", body, each(`{}`, with_link(" ")), "html") fails Unfinished.missing([
    "pay_url",
  ])
}

test "a link may be in either case and either quotes, among other attributes" {
  body = `<A class="btn" HREF='{pay_url}' target="_blank">{pay_url}</A>`
  expect letter("pay_url:text", body, with_link("mailto:billing@pay.example?subject=A-1"), "html")
    == `<A class="btn" HREF='mailto:billing@pay.example?subject=A-1' target="_blank">mailto:billing@pay.example?subject=A-1</A>`
}

test "an optional link has its passage" {
  body = `{if pay_url}<a href="{pay_url}">Pay</a>{else}Call us{end}`
  expect letter("pay_url:text?", body, with_link("http://pay.example/9"), "html")
    == `<a href="http://pay.example/9">Pay</a>`
  expect letter("pay_url:text?", body, `{}`, "html") == "Call us"
}

fn linked_invoices(second_row: Str) -> Text {
  body = `{each invoices}<a href="{invoices.url}">{invoices.no}</a> {end}`
  values = `{"invoices":[{"no":"A-1","url":"https://pay.example/1"},` + second_row + "]}"
  letter("invoices:(no:text,url:text)", body, values, "html")
}

test "each row has its own link" {
  expect linked_invoices(`{"no":"A-2","url":"https://pay.example/2"}`)
    == `<a href="https://pay.example/1">A-1</a> <a href="https://pay.example/2">A-2</a> `
  expect linked_invoices(`{"no":"A-2"}`) fails Unfinished.missing(["invoices[2].url"])
}

test "plain text has no links" {
  url = each("https://pay.example/?a=1&b=2", "javascript:pay()")
  expect letter("pay_url:text", `<a href="{pay_url}">`, with_link(url)) == "<a href=\"{url}\">"
}

test "no letter has a bad link, from a field or from a row" {
  url = each(bad_urls)
  body = `<a href="{pay_url}">Pay</a>`
  expect letter("pay_url:text", body, with_link(url), "html") fails Unfinished.bad_link("pay_url")
  expect linked_invoices(
    json.object().text("no", "A-2").text("url", url).finish()
  ) fails Unfinished.bad_link("invoices[2].url")
}

test "a missing value is named even if a link is bad" {
  expect linked_invoices(`{"url":"javascript:pay()"}`) fails Unfinished.missing(["invoices[2].no"])
}

test "a letter that's too large is called so, even if a link is bad" {
  body = `<a href="{pay_url}">` + `{pay_url}`.repeat(8)
  values = with_link("x".repeat(max_letter_size / 8))
  expect letter("pay_url:text", body, values, "html") fails Unfinished.too_large
}

test "the first bad link in the letter is named" {
  body = `<a href="{c}"></a><a href="{b}"></a><a href="{a}"></a>`
  values = `{"a":"N/A","b":"N/A","c":"tel:1"}`
  expect letter("a:text b:text c:text", body, values, "html") fails Unfinished.bad_link("b")
}

test "a link is trimmed of any of Unicode's spaces, and can't have one inside" {
  body = `<a href="{u}">x</a>`
  expect letter("u:text", body, `{"u":"\u00a0tel:12\u00a0"}`, "html") == `<a href="tel:12">x</a>`
  expect letter("u:text", body, `{"u":"tel:1\u200b2"}`, "html")
    == "<a href=\"tel:1\u{200b}2\">x</a>"

  values = each(`{"u":"tel:1\u00a02"}`, `{"u":"https:// "}`)
  expect letter("u:text", body, values, "html") fails Unfinished.bad_link("u")
}

test "the first row with a bad link is named, unless a later row lacks a value" {
  declared = "t:(u:text,m:money)"
  body = `{each t}<a href="{t.u}">x</a>{end}{total t.m}`
  values = `{"t":[{"u":"tel:1","m":"1"},{"u":"N/A","m":"2"},{"u":"N/A","m":"3"}]}`
  expect letter(declared, body, values, "html") fails Unfinished.bad_link("t[2].u")
  expect letter(declared, body, values.replace(`,"m":"3"`, ""), "html") fails Unfinished.missing([
    "t[3].m",
  ])
}

test "a URL that can't be a link may still be printed as words" {
  (body, expected) = each(
    (`{if late}<a href="{pay_url}">Pay</a>{else}{pay_url}{end}`, "data:1"),
    (`<a href="x">href="{pay_url}"</a>`, `<a href="x">href="data:1"</a>`),
    (`&lt;a href="{pay_url}">`, `&lt;a href="data:1">`),
  )
  expect letter("pay_url:text late:flag", body, `{"pay_url":"data:1","late":false}`, "html")
    == expected
}

// ## Links and their fields

test "a link counts as a use, and needs what any printed value does" {
  link = `<a href="{pay_url}">Pay</a>`
  expect parse_template("pay_url:text", link, "html").unused == []
  expect mistakes("pay_url:text?", link, output: "html")
    == [`1:10 pay_url is optional, so it needs an {if} around it`]
  expect mistakes("t:(url:text)", `<a href="{t.url}">`, output: "html")
    == [`1:10 t.url is a column, so it needs its table's {each} around it`]
  expect mistakes("", link, output: "html") == ["1:10 pay_url isn't a declared field"]
}

test "only a text can be a link" {
  kind = each("count", "flag", "list", "money", "(url:text)")
  expect mistakes("days:{kind}", `<a href="{days}">Pay</a>`, output: "html")
    == ["1:10 days isn't a text, so it can't be a link"]
}
