fn declare(source: Str) -> Fields { from_json(json.parse(source).root()) }

test "each kind but a table may be optional, as a field or as a column" {
  kind = each(Kind.all.filter(kind => kind is not :table))
  declared = declare(`{"a": "KIND", "b_2": "KIND?"}`.replace("KIND", kind.name))
  expect declared.get("a") == Field { kind, is_optional: false }
  expect declared.get("b_2") == Field { kind, is_optional: true }
  expect declare(`{"t": {"a": "KIND", "b_2": "KIND?"}}`.replace("KIND", kind.name)).get("t")
    == Field { kind: :table, is_optional: false, columns: declared }
}

test "a bad declaration is refused" {
  source = each(
    `{"a": "date"}`,
    `{"a": "text??"}`,
    `{"a": 1}`,
    `{"": "text"}`,
    `{"first name": "text"}`,
    `{"end": "text"}`,
    `{"a": "text", "a": "count"}`,
    `["a"]`,
    `{"t": "table"}`,
    `{"t": "table?"}`,
    `{"t": {}}`,
    `{"t": {"u": {"a": "text"}}}`,
    `{"t": {"a.b": "text"}}`,
    `{"t": {"a": "text", "a": "text"}}`,
  )
  expect declare(source) fails json.Error { .. }
}
