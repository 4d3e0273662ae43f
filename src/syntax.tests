import ./helpers { with_breaks }

fn wording(text: Str, at: Size) -> Part { :wording(Wording { text, at }) }

test "a body is split into wording and values" {
  expect parse("Dear \{ name },\r\nHello", :text) == [
    wording("Dear ", 0),
    :value(Mention { name: Box.of(Name { field: "name" }), at: 5 }),
    wording(",\r\nHello", 13),
  ]
}

test "a backslash escapes only braces and itself" {
  expect parse(`\{a\} \\ C:\new\`, :text) is [:wording(it)]
    and it.text == `{a} \ C:\new\`
    and it.at == 0
}

test "a mistake is reported where it stands" {
  body = each(
    `ab{name`,
    "ab\{name\n}",
    `ab}`,
    `ab{}`,
    `ab{{name}}`,
    `ab{first name}`,
    `ab{na-me}`,
    `ab{t.}`,
    `ab{.a}`,
    `ab{t.a.b}`,
    `ab{t. a}`,
  )
  expect parse(body, :text) fails Problem { at: 2, .. }
}

test "any body is parsed or refused" (body: Text) {
  _ = parse(body, :text) catch problem {
    expect problem.at < body.size
    return
  }
}

test "a passage that isn't closed properly is reported" {
  body = each(`ab{if x}`, `ab{if x}{else}{else}{end}`, `ab{if x}{if y}{end}`, `ab{end}`, `ab{else}`)
  expect parse(body, :text) fails Problem { at: 2, .. }
}

test "passages nest as deep as the limit, and no deeper" {
  expect parse(`{if x}`.repeat(max_nesting) + `{end}`.repeat(max_nesting), :text).size == 1
  expect parse(
    `{if x}`.repeat(max_nesting + 1) + `{end}`.repeat(max_nesting + 1),
    :text,
  ) fails Problem { .. }
}

test "a plural needs a field and exactly two forms" {
  body = each(`{plural n}`, `{plural n|a}`, `{plural n|a|b|c}`, `{plural|a|b}`, `{n|a|b}`)
  expect parse(body, :text) fails Problem { at: 0, .. }
}

test "an address has to be laid out in whole lines" {
  lines = each(
    `{address}{a}{end}`,
    `{address}|{a}`,
    `{address}|{a}|`,
    `{address}|{a}{end}`,
    `{address}|{a}|{end}Dear`,
    `{address}|{else}|{end}`,
    `{address}|{address}|{end}|{end}`,
    `{address}|{if a}x|y{end}|{end}`,
  )
  expect parse(with_breaks(lines), :text) fails Problem { .. }
}
