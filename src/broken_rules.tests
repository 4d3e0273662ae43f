import ./helpers { mistakes, with_breaks }

// Returns the body's only mistake, without the HTML that it quotes. A | is a line break.
fn broken_rule(body: Str) -> Text {
  [mistake] = mistakes("name:text", with_breaks(body), output: "html")
    else panic("there should be one mistake")
  "{mistake.cut(' ').0} {mistake.cut_text(" breaks a rule: ").1 else mistake}"
}

test "HTML that's wrapped over lines of an address is told to be on one" {
  (lines, what) = each(
    (`<img src="logo.png"|  alt="Acme"><br>`, "an HTML tag"),
    (`<!--[if mso]>|<table><tr><td>|<![endif]-->`, "a comment"),
  )
  expect broken_rule("\{address}|{lines}|\{name}<br>|\{end}")
    == "2:1 {what} in an address must be on one line"
  expect mistakes("name:text", "\{address}\n{lines.replace("|", "")}\n\{name}<br>\n\{end}", "html")
    == []
}

test "a style, a script or a link is told the rule that it broke" {
  (body, rule) = each(
    (`<style></style >{name}`, "write </style> to end it, and no other </style"),
    (`<script><!-- x --></script>{name}`, "a script can't hold <!--"),
    (`<a href="mailto:{name}">x</a>`, "a value must be the whole href, in quotes"),
    (`<a href={name}>x</a>`, "a value must be the whole href, in quotes"),
    (`<a href="{name}" href="x">x</a>`, "a link can't have a second href"),
    (`<a href="{name}" title="{name}">x</a>`, "a link's <a> can't have another tag in braces"),
  )
  expect broken_rule(body) == "1:1 {rule}"
}

test "HTML that's closed but refused is told its rule" {
  (body, mistake) = each(
    (`<!-- a --!> b -->{name}`, "1:1 a comment can't hold --!>"),
    (`<plaintext></plaintext>`, "1:1 a body can't have a <plaintext>, since nothing ends one"),
    (`<script></SCRIPT ><!-- x -->`, "1:1 write </script> to end it, and no other </script"),
    (
      `{address}|\{<style>|p \{\}|</style>|{end}`,
      "2:3 all from <style> to </style> in an address must be on one line",
    ),
    (
      `{address}|<a href="x"|  class="b">{name}</a>|{end}`,
      "2:1 an HTML tag in an address must be on one line",
    ),
  )
  expect broken_rule(body) == mistake
}

test "HTML that really is open at a tag in braces is told to be closed" {
  body = each(
    `<a title="{a}" href="x">`,
    `<a href="{a}"`,
    `<link href="/{a}">`,
    `<!-- <a href="/{a}"> -->`,
    `AT&T{if n}{end}`,
    `{plural n|<a href="/|b}{a}">`,
    "\{address}\n<b\n\{a}<br>\n\{end}",
    "\{address}\n<b\n\{end}\n<p>",
  )
  expect mistakes("a:text n:count", body, output: "html") is [mistake]
    and mistake.ends_with("must be closed before the next tag in braces")
}
