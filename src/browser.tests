// Checks where a value lands in an HTML letter, by reading the letter with the library's tokenizer.
// That follows the HTML standard, and shares no code with our own scanner.
import html
import json
import random
import unicode
import ./anchors
import ./helpers { fill, letter, mistakes, parse_template }
import ./markup
import ./templates

// Counts the places where the name is read back as text. A browser decodes its & only in ordinary
// text, and in a script or a style that's part of an SVG picture.
fn count_names(source: Str) -> Int {
  var text = "", open_code = List<Text>()
  for token in html.tokens(source) {
    match token {
      :start(tag) => if tag.name is "script" | "style" and not tag.is_self_closing {
        open_code.push(tag.name)
      }
      :end(name) => if open_code.last() == name { _ = open_code.pop() }
      :text(words) => if open_code.is_empty() { text += words }
      :comment(_) => {}
    }
  }

  text.count("Ann&Bo")
}

// The tokenizer has scripts turned off. With them on, a <noscript> is read as a <noembed> is.
fn with_scripts_on(source: Str) -> Text { source.replace("noscript", "noembed") }

// Outlook reads what's inside a comment that's meant for it.
fn as_in_outlook(source: Str) -> Text {
  var page = html.tokenizer(source), start = page.position
  while page.next() is some(token) {
    if token is :comment(_)
        and source[start..page.position].strip_prefix("<!--[if mso]>") is some(it) {
      return as_in_outlook(
        source[..start] + it.trim_suffix("<![endif]-->") + source[page.position..]
      )
    }

    start = page.position
  }

  source
}

// Returns the letter for a record with this one text in it, or none if the body is refused.
fn letter_with(body: Str, field: Str, text: Str) -> Text? {
  declared = "{field}:text unit:text? yes:flag no:flag rows:(a:text)"
  values = `{"yes": true, "no": false, "rows": [{}, {}, {}], ` + "\"{field}\": {json.quote(text)}}"
  letter(declared, body, values, "html") catch templates.Refusal(_) { return none }
}

// Returns false if the body is refused.
fn check_body(body: Str) -> Bool {
  source = letter_with(body, "name", "Ann&Bo") else return false
  for reading in [source, with_scripts_on(source), as_in_outlook(source)] {
    expect "{count_names(reading)} in {reading}" == "{source.count("Ann&amp;Bo")} in {reading}"
  }

  true
}

test "a body is refused if a browser would take its value for code, or for part of a tag" {
  body = each(
    `<!-- --!> <script> -->{name}</script>`,
    `</ a="><script>">{name}</script>`,
    `</a ="><script>">{name}</script>`,
    `<plaintext></plaintext>{name}`,
    `<![CDATA[ > <script> ]]>{name}</script>`,
    `<title><a href="</title><script>">{name}</script>`,
    `<textarea><a href="</textarea><script>">{name}</script>`,
    `<title></textarea><!-- </TITLE/><script> -->{name}</script>`,
    `<svg><style><a href="</style>{name}">`,
    `<svg><script><script></script>{name}</script>`,
    `<math><xmp><!--</xmp>{name}-->`,
    `<noscript><a href="</noscript>{name}">`,
    `<noscript><svg></noscript><style><a href="</style>{name}">`,
  )
  expect count_names(body.replace(`{name}`, "Ann&amp;Bo")) == 0
  expect not check_body(body)
}

// Only a browser's tree shows these, so the tokenizer can't confirm them. It skips a <style> in the
// first three places. In the others, the <div> keeps the element from ending.
test "a body is refused if the elements around a script or a style could let its value in" {
  body = each(
    `<select><style><script></style>{name}</script>`,
    `<frameset><style><frame src="</style>{name}">`,
    `<template><col><style><col span="</style>{name}">`,
    `<svg><script><desc><div></script></div></desc>{name}</script>`,
    `<svg><style><desc><div></style></div></desc>{name}</style>`,
  )
  expect not check_body(body)
}

test "a body is refused if Outlook would take its value for a style, or for part of a tag" {
  body = each(
    `<!--[if mso]><style><![endif]-->{name}<!--[if mso]></style><![endif]-->`,
    `<!--[if mso]><a href=<![endif]-->{name}<!--[if mso]>><![endif]-->`,
    `<!-- [IF gte mso 9]><a href=<![ENDIF] -->{name}`,
    `<!--[if mso]><style><!-->{name}`,
    `<!--[if mso]><!--[if mso]><style>-->{name}`,
  )
  expect not check_body(body)
}

test "the HTML that letters are really written in is accepted" {
  body = each(
    `<title>Bill for {name}</title>`,
    `<textarea>Dear <b>{name}</b></textarea>`,
    `<title>Bill</title><!-- <title>Old</title> -->{name}`,
    `<svg><title>Logo</title></svg>{name}`,
    `<!--[if mso]><style>p > b \{\}</style><![endif]--><!--[if !mso]><!-->{name}<!--<![endif]-->`,
    `<!--[if mso | IE]><table><tr><td><![endif]-->{name}<!--[if mso | IE]></table><![endif]-->`,
    `<!--[if mso]><noscript><xml><o:AllowPNG/></xml></noscript><![endif]-->{name}`,
    `<!--[if mso]><i>&nbsp;</i><![endif]--><!--[if !mso]><!-- the rest -->{name}<!--<![endif]-->`,
    `<script>if (a <b) w("<p>")</script>{name}`,
    `<script>if (a <b) w("<p>")</script><svg><text>{name}</text></svg>`,
    `<svg><style>g > a \{\}</style><style><![CDATA[ g > a \{\} ]]></style></svg>{name}`,
    `<noscript><img src="a.png"><style>p \{\}</style></noscript>{name}`,
    `<svg></svg><noscript><iframe src="a"></iframe></noscript>{name}`,
    `<![CDATA[<b>a</b>]]>{name}`,
  )
  expect check_body(body)
}

test "a value can't stand in an element whose content isn't HTML" {
  name = each("script", "style", "xmp", "iframe", "noembed", "noframes", "noscript", "plaintext")
  after = each("", " ", "\t", "\n", "\r", "\u{c}", "/")
  expect not check_body("<{name}{after}>\{name}</{name}>")
}

// Returns every way to put five of the scraps in a row.
fn sequences_of(scraps: [Text]) -> List<Text> {
  var sequences: List<Text> = [""]
  for _ in 0..5 {
    sequences = sequences.flat_map(sequence => scraps.map(scrap => sequence + scrap))
  }

  sequences
}

fn size_of_first_token(source: Str) -> Int {
  var page = html.tokenizer(source)
  _ = page.next()
  page.position
}

test "a tag ends where a browser ends it" {
  space = each(" ", "\t", "\n", "\r", "\u{c}")
  opening = each("<a", "<a ", "</a ")
  for sequence in sequences_of([space, "/", "=", `"`, "'", "a", "a="]) {
    source = opening + sequence + `>">'>`
    expect markup.split(source)[0].source == source[..size_of_first_token(source)]
  }
}

test "a comment or a declaration ends where a browser ends it, or else is refused" {
  opening = each("<!--", "<!", "<?", "</ ", "<!DOCTYPE ")
  for sequence in sequences_of(["-", "--", "!", ">", `a="`]) {
    source = "{opening}{sequence} -->"
    first = copy markup.split(source)[0]
    ending = size_of_first_token(source)
    if first.kind is :forbidden(_) {
      expect source[..ending].ends_with("--!>")
    } else {
      expect first.source == source[..ending]
    }
  }
}

// Each of these changes how a browser reads what follows.
const settings: List<Text> = [
  "", "<svg>", "<math>", "<svg><desc>", "<noscript><svg></noscript>", "<title>", "<textarea>",
  "<title/>", "<noscript><title></noscript>", "<![CDATA[><title>]]>",
]

// Each of these seems to hide what's inside it.
table Cover   | start: Str      | end: Str {
  comment     | "<!--"          | "-->"
  conditional | "<!--[if mso]>" | "<![endif]-->"
  declaration | "<!"            | ">"
  cdata       | "<![CDATA["     | "]]>"
  not_a_tag   | `</ a="`        | `">`
  attribute   | `<a href="`     | `">`
  end_tag     | `</a b='`       | `'>`
  script      | "<script>"      | "</script>"
  style       | "<STYLE>"       | "</style>"
  xmp         | "<xmp>"         | "</xmp>"
  noscript    | "<noscript>"    | "</noscript>"
  plaintext   | "<plaintext>"   | "</plaintext>"
}

// A browser may take one of these for the end of a cover.
const exits: List<Text> = [
  "", ">", "--!>", "-->", "</script >", "</style/>", "</title>", "</TEXTAREA >",
]

// If it does, one of these would then take in the value.
const traps: List<Text> = ["", "<script>", "<style>", "<i a='", `<i a="`, "<!--", "<![CDATA["]

test "no cover lets a value out of ordinary text" {
  setting = each(settings)
  cover = each(Cover.all)
  var accepted = 0
  for exit in exits {
    for trap in traps {
      if check_body("{setting}{cover.start}{exit}{trap}{cover.end}\{name}") { accepted += 1 }
    }
  }

  expect (accepted == 0) == (cover is :plaintext)
}

// True if the HTML that begins on this line is said not to be closed.
fn is_called_open(body: Str, line: Int) -> Bool {
  mistakes("name:text", body, "html")
    .any(it => it.starts_with("{line}:1 ") and it.contains("must be closed"))
}

test "a cover is said not to be closed only if it isn't, whatever it holds" {
  cover = each(Cover.all)
  for exit in exits {
    for trap in traps {
      expect not is_called_open("{cover.start} {exit}{trap}{cover.end}\{name}", 1)

      wrapped = "{cover.start}\n {exit}{trap}\n {cover.end}"
      expect not is_called_open("\{address}\n{wrapped}\{name}\n\{end}", 2)
    }
  }

  // Nothing can close a <plaintext>, and the attribute makes a link.
  expect is_called_open("{cover.start}\{name}{cover.end}", 1)
    == (cover is not :plaintext | :attribute)
}

fn draw_wording(edit rng: random.Rng, depth: Int) -> Text {
  var wording = ""
  for _ in 0..rng.below(4) {
    if depth > 0 and rng.below(2) == 0 {
      cover = Cover.all[rng.below(Cover.all.size)]
      wording += "{cover.start}{draw_wording(edit rng, depth - 1)}{cover.end}"
    } else {
      scraps = [settings, exits, traps][rng.below(3)]
      wording += scraps[rng.below(scraps.size)]
    }
  }

  wording
}

// What stands before and after a stretch of wording. The last two are address lines that go.
const frames: List<(Text, Text)> = [
  ("", ""),
  (`{if yes}`, `{end}`),
  (`{if no}`, `{end}`),
  (`{each rows}`, `{name}{end}`),
  ("\n\{address}\n", "\{if no}\{end}\n\{end}\n"),
  ("\n\{address}\n", "\{unit}\n\{end}\n"),
]

// Most wording is refused, so a body grows by whatever is accepted.
test "a value stays in ordinary text, whichever passages and lines come before it" (seed: u64) {
  var rng = random.new(seed), body = ""
  for _ in 0..20 {
    (before, after) = frames[rng.below(frames.size)]
    longer = "{body}{before}{draw_wording(edit rng, 2)}{after}\{name}"
    if check_body(longer) { body = longer }
  }
}

// ## Links

const plain_url = "https://plain"

// This tries to leave its quotes, its tag, and any comment or title around them.
const hostile_url = `https://pay.example/?&amp;&lt="'/x=></title>--><script>`

// Returns the tokens of a letter in which the link has this URL, or none if the body is
// refused.
fn read_linked(body: Str, url: Str, reading: fn(Str) -> Text) -> List<html.Token>? {
  html.tokens(reading(try letter_with(body, "url", url)))
}

fn has_link(token: html.Token, url: Str) -> Bool {
  token is :start(tag) and tag.name == "a" and tag.get("href") == url
}

test "a gap in a tag is a link only if a browser would follow it" {
  quote = each(`"`, "'")
  var links = 0
  for sequence in sequences_of([" ", "/", "=", `"`, "'", "href", "href="]) {
    before = "<a {sequence}{quote}"
    after = "{quote}>"
    is_link = anchors.find_link_end(before, after) is not none
    is_followed = html.tokens("{before}x{after}").any(token => has_link(token, "x"))
    expect is_link == is_followed
    if is_link { links += 1 }
  }

  expect links > 100
}

// The URL has to be read back whole, as an href or as text, and mustn't change what's around
// it.
fn expect_url_stays_put(body: Str, reading: fn(Str) -> Text) {
  plain = read_linked(body, plain_url, reading) else panic("the body was accepted")
  hostile = read_linked(body, hostile_url, reading) else panic("the body was accepted")
  expect hostile.size == plain.size

  var found = 0
  for at, token in plain {
    if has_link(token, plain_url) {
      expect has_link(hostile[at], hostile_url)
      found += 1
    } else if token is :text(words) {
      expect hostile[at] == :text(words.replace(plain_url, hostile_url))
      found += words.count(plain_url)
    } else {
      expect hostile[at] == token
    }
  }

  expect found > 0
}

fn as_written(source: Str) -> Text { source }

const link_tags: List<Text> = [
  `<a href="{url}">`,
  `<A title='>' HREF = '{url}'/>`,
  `<a href="{url}" b="</title><script>">`,
]

test "a link has its record's URL, whatever HTML comes before it" (seed: u64) {
  var rng = random.new(seed), body = link_tags[0]
  for _ in 0..20 {
    (before, after) = frames[rng.below(frames.size)]
    link = link_tags[rng.below(link_tags.size)]
    wording = draw_wording(edit rng, 2) + link + draw_wording(edit rng, 1)
    longer = "{body}{before}{wording}{after.replace(`{name}`, "")}"
    if read_linked(longer, plain_url, as_written) is none { continue }

    body = longer
    expect_url_stays_put(body, as_written)
    expect_url_stays_put(body, with_scripts_on)
    expect_url_stays_put(body, as_in_outlook)
  }
}

// Returns the URL that a browser finds in the letter, or none if the record is rejected.
fn followed(template: templates.Template, sent: Str) -> Text? {
  values = json.object().text("url", sent).finish()
  source = fill(template, values) catch _ { return none }
  [:start(tag)] = html.tokens(source) else panic("the letter is one tag")
  tag.get("href") else panic("the tag is a link")
}

test "whatever character a record puts in a link, it goes out as given or not at all" {
  template = parse_template("url:text", link_tags[0], "html")
  var kept = 0
  for code in 0..0x3100 {  // Unicode has no space or control beyond these.
    character = Char.of(u32(code)) else panic("the surrogates come later")
    for sent in ["{character}tel:1", "tel:1{character}2", "tel:1{character}"] {
      found = followed(template, sent) else continue
      expect found == unicode.trim(sent)
      kept += 1
    }
  }

  expect kept > 24_000
}
