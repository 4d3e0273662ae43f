fn declare(source: Str) -> Fields { from_json(json.parse(source).root()) }

test "each kind may be optional" {
  kind = each(Kind.all)
  declared = declare(`{"a": "KIND", "b_2": "KIND?"}`.replace("KIND", kind.name))
  expect declared.get("a") == Field { kind, is_optional: false }
  expect declared.get("b_2") == Field { kind, is_optional: true }
}

test "a bad declaration is refused" {
  source = each(
    `{"a": "date"}`,
    `{"a": "text??"}`,
    `{"a": 1}`,
    `{"": "text"}`,
    `{"first name": "text"}`,
    `{"end": "text"}`,
    `{"a": "text", "a": "count"}`,
    `["a"]`,
  )
  expect declare(source) fails json.Error { .. }
}
