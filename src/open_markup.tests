import ./helpers { mistakes }

fn find(wording: Str) -> Size? {
  var context = Context {}
  context.find_open(wording, true)?.at
}

test "wording that closes what it opens is accepted" {
  wording = each(
    "",
    "<!DOCTYPE html><p class=due>",
    `<a href="x?a=1&b=2" title='a > b'>`,
    `<p title=it's>`,
    "</b><br/>",
    "1 < 2 & 3 &amp;",
    "<!-- <script> -->",
    "<!-->",
    "<!--!>-->",
    "<STYLE>p > b \{ color: red }</style>",
    "<script>if (a <b) \{}</SCRIPT><title>",
  )
  expect find(wording) is none
}

test "HTML is found if it's left open, or if it isn't certain where a browser would end it" {
  html = each(
    "<",
    "</",
    "<p",
    "<p class=",
    `<a href="`,
    `<a title="a > b`,
    `<a title = 'a > b`,
    `<a b=c"d e=">`,
    "<!-- a > b",
    "<!----!>-->",
    "<!doctype",
    "<![CDATA[ a > b",
    "<script>",
    "<ScRiPt src=x>a = '</p>' + ",
    "<script/>",
    "<script><!--<script></script>",
    "<style></style ><a b='</style>",
    "<style>p \{ color: ",
    "&",
    "&#x3",
  )
  expect find("<p>a {html}") == 5
}

test "any wording can be scanned" (wording: Text) {
  if find(wording) is some(at) { expect wording[at] is '<' | '&' }
}

// ## Whole templates

test "an HTML template can't put a value where escaping wouldn't protect it" {
  body = each(
    `<a href="/{a}">`,
    `<script>x = {a}</script>`,
    `{if n}<b {end}{a}`,
    `{plural n|x|<}{a}`,
    "\{address}\n<b\n>\{a}\n\{end}",
    "\{address}\n<p><b \{a}>\n\{end}",
  )
  expect mistakes("a:text n:count", body) == []
  expect mistakes("a:text n:count", body, output: "html").size == 1
}

expect mistakes("a:text", "<svg>\n<style><a b='</style>\{a}'>", output: "html")
  == ["2:1 the HTML that begins <style><a b='</style> can be read in more than one way"]

test "a picture counts for all that follows it, even from a passage or an address" {
  picture = each(`{if n}<svg>{end}`, `{if n}{else}<svg>{end}`, "\{address}\n<svg>\n\{end}\n")
  style = "<style><a b='</style>\n"
  expect mistakes("n:count", style + picture, output: "html") == []
  expect mistakes("n:count", picture + style, output: "html").size == 1
}

test "a title's end tag doesn't count if a letter could leave it out" {
  (title, count) = each(
    (`<title>{if n}a{end}</title>`, 0),
    (`<title>{if n}</title>{end}`, 1),
    (`<title>{if n}{else}</title>{end}`, 1),
    ("<title>\n\{address}\n<title>\{if n}\{end}</title>\n\{end}\n", 1),
    ("<noscript><title></title></noscript>", 1),
  )
  expect mistakes("n:count", title + "<a b='</title><script>'>", output: "html").size == count
}

expect mistakes("a:text", `<img src={a}>`, output: "html")
  == ["1:1 the HTML that begins <img src= must be closed before the next tag in braces"]

test "a mistake in the HTML is reported where it stands, far into the wording" {
  body = "<p>Hello</p>\n".repeat(30) + `<p><a href="/{a}">Pay</a></p>`
  expect mistakes("a:text", body, output: "html") == [
    `31:4 the HTML that begins <a href="/ breaks a rule: a value must be the whole href, in quotes`,
  ]
}

test "a row's HTML is checked as following the rows before it" {
  row = each(
    `<style><a b='</style><svg>`,
    `<a b='</title><script>'><title>`,
    `<a b='</title><script>'><xmp><title></xmp><svg>`,  // Only the third row is in danger.
  )
  expect mistakes("t:(a:text)", "\{if t}{row}\{end}", output: "html") == []
  expect mistakes("t:(a:text)", "\{each t}{row}\{end}", output: "html").size == 1
}

test "the tags for tables stand only in ordinary HTML text" {
  tag = each(`{total t.amount}`, `{count t}`, `{each t}{end}`, `{if total t.amount}{end}`)
  expect mistakes("t:(amount:money)", "<a href=\"{tag}\">Pay</a>", output: "html")
    == [`1:1 the HTML that begins <a href=" must be closed before the next tag in braces`]
}
