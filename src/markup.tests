test "each piece has its kind, and a name is in lower case" {
  (source, kind) = each(
    ("c/o ", Kind.text),
    ("<!-- <b> -->", Kind.comment),
    (`<P title="a > b">`, Kind.start_tag("p")),
    ("</My-Box >", Kind.end_tag("my-box")),
    ("<script>a('<b>')</SCRIPT>", Kind.raw_element("script", "a('<b>')")),
    ("<style> </style>", Kind.raw_element("style", " ")),
    ("<![CDATA[a > b]]>", Kind.cdata("a > b")),
    ("<!DOCTYPE html>", Kind.declaration),
    ("</ p>", Kind.declaration),
    ("</p", Kind.unclosed),
  )
  expect split(source) == [Piece { kind, source, at: 0 }]
}

test "the pieces make up the whole wording" (wording: Text) {
  expect split(wording).map(piece => piece.source).join("") == wording
}
