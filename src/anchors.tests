import ./helpers { Filler, mistakes, with_breaks }

// The ^ is the gap. Returns what follows the link's start tag.
fn after_link(wording: Str) -> Text? {
  (before, after) = wording.cut('^')
  rest = try after
  rest[try find_link_end(before, rest)..]
}

test "a gap is a link if it's the whole of an a's href, in quotes" {
  tag = each(
    `<a href="^">`,
    `<p>Please <A class="btn" HREF='^' target="_blank">`,
    "<a\n  href = \"^\"\n>",
    `<a title="a > b" download href="^"title='href="x">'/>`,
    `<a href="x">Help</a><!-- <b --><a data-href="x" href="^">`,
  )
  expect after_link("{tag}Pay</a>") == "Pay</a>"
}

test "a gap isn't a link unless it's all of an a's only href, in quotes" {
  wording = each(
    `href="^"`,
    `<a href="x">"^"</a>`,
    `&lt;a href="^"&gt;`,
    `<a href="x^">`,
    `<a href="^x">`,
    `<a href=" ^">`,
    `<a href="^'">`,
    `<a href="'^'">`,
    `<a href=""^"">`,
    `<a href=x"^">`,
    `<a href=^>`,
    `<a href="^"`,
    `<a title="^">`,
    `<a title=' href="^"'>`,
    `<a xlink:href="^">`,
    `<a =href="^">`,
    `<a href="x" href="^">`,
    `<a href href="^">`,
    `<a href="^" HREF="x">`,
    `<area href="^">`,
    `</a href="^">`,
    `<b <a href="^">`,
    `<!-- <a href="^"> -->`,
    `<script><a href="^"></script>`,
  )
  expect after_link(wording) is none
}

// ## Which templates are refused

test "a link is the only tag in braces that may stand in an HTML tag" {
  body = each(
    `<a href="https://pay.example/{pay_url}">Pay</a>`,
    `<a href="{pay_url}#top">Pay</a>`,
    `<a href={pay_url}>Pay</a>`,
    `<a title="{pay_url}">Pay</a>`,
    `<link href="{pay_url}">`,
    `<a href="{if days}a{else}b{end}">Pay</a>`,
    `<a href="{if days}{pay_url}{end}">Pay</a>`,
    `<a href="{plural days|a|b}">Pay</a>`,
    `<a href="{either ways}">Pay</a>`,
    `<a href="{count t}">Pay</a>`,
    `<a href="{total t.amount}">Pay</a>`,
    `<a href="{pay_url}{pay_url}">Pay</a>`,
    `<a href="{pay_url}" href="{pay_url}">Pay</a>`,
    `<a href="{pay_url}" title="{pay_url}">Pay</a>`,
    `<a title="{pay_url}" href="{pay_url}">Pay</a>`,
    `<a href="{pay_url}"{if days} class="late"{end}>Pay</a>`,
    `<a href="{pay_url}"`,
    `<!--[if mso]><a href="{pay_url}">Pay</a><![endif]-->`,
    `<noscript><a href="{pay_url}">Pay</a></noscript>`,
  )
  found = mistakes("pay_url:text days:count ways:list t:(amount:money)", body, output: "html")
  expect found.size == 1 and found[0].starts_with("1:1 the HTML that begins <")
}

test "what looks like a link inside a link's own tag isn't one" {
  body = `<a href="{a}" title="><a href='{a}'>">`
  expect mistakes("a:text", body, output: "html").size == 1
}

test "a link can't stand in an address" {
  (lines, place) = each(
    (`<a href="{pay_url}">Pay</a>`, "2:10"),
    (`{if late}<a href="{pay_url}">Pay</a>{end}`, "2:19"),
    (`{if late}|<a href="{pay_url}">Pay</a>|{end}`, "3:10"),
  )
  body = with_breaks("\{address}|{lines}|\{end}")
  expect mistakes("pay_url:text late:flag", body, output: "html")
    == ["{place} a link can't stand in an address"]
  expect mistakes("pay_url:text late:flag", body) == []
}

test "a whole link in an address is a syntax error, and a broken one is listed with the rest" {
  expect mistakes("u:text", "\{address}\n<a href=\"\{u}\">x</a>\n\{end}\n\{nope}", "html")
    == ["2:10 a link can't stand in an address"]
  expect mistakes("u:text", "\{address}\n<a href=\{u}>x</a>\n\{end}\n\{nope}", "html") == [
    "2:1 the HTML that begins <a href= breaks a rule: a link can't stand in an address",
    "4:1 nope isn't a declared field",
  ]
}

test "a passage that's left open on an address line is reported before a link there" {
  expect mistakes("u:text", "\{address}\n<a href=\"\{u}\">\{if u}\n\{end}", "html")
    == [`2:15 this needs an {end} on the same address line, after at most one {else}`]
}

test "an address with no lines doesn't interrupt a link's tag" {
  expect mistakes("u:text", "<a\n\{address}\n\{end}\nhref=\"\{u}\">", "html") == []
}

type Side = before | after

table Href     | source: Str {
  whole        | `href="{a}"`
  whole_single | `HREF = '{a}'`
  ending       | `href="mailto:{a}"`
  beginning    | `href='{a}#top'`
  twice        | `href="{a}{a}"`
  unquoted     | `href={a}`
}

table Extra | source: Str {
  value     | `title="{a}"`
  plural    | `title="{plural n|a|b}"`
  passage   | `{if n}class="late"{end}`
}

data Link {
  href: Href,
  second_href: Side?,
  extra: (Side, Extra)?,
  is_wrapped: Bool,
  is_in_address: Bool,
}

fn Link.body(self) -> Text {
  var attributes: List<Str> = [@href.source]
  if @second_href is some(side) {
    attributes.insert(if side is :before { 0 } else { attributes.size }, `href="\{x\}"`)
  }

  if @extra is some((side, extra)) {
    attributes.insert(if side is :before { 0 } else { attributes.size }, extra.source)
  }

  gap = if @is_wrapped { "\n  id=pay " } else { " " }
  line = "<a{gap}{attributes.join(gap)}>Pay</a>"
  if @is_in_address { "\n\{address}\n{line}\n\{end}" } else { line }
}

// Does what the message says, and nothing else.
fn Link.mended(self, message: Str) -> Link {
  if message.ends_with("in an address") { return Link { ..self, is_in_address: false } }
  if message.ends_with("a second href") { return Link { ..self, second_href: none } }
  if message.ends_with("another tag in braces") { return Link { ..self, extra: none } }
  expect message.ends_with("the whole href, in quotes") and @href is not :whole | :whole_single
  Link { ..self, href: :whole }
}

test "doing what each refusal says gets a link accepted" (lead: List<Filler>, drawn: Link) {
  before = lead.map(filler => filler.source).join("")
  var link = drawn
  while mistakes("a:text unit:text? n:count", before + link.body(), "html") is [message, ..] {
    mended = link.mended(message)
    expect mended != link  // It did break that rule.
    link = mended
  }
}
