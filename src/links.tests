test "a script is known by its scheme, however that's spelled" {
  address = each(
    "javascript:pay()",
    "javascript:",
    "JaVaScRiPt://pay.example/%0Apay()",
    "VBScript:Pay",
    "data:text/html;base64,PGI+",
    "\u{1} java\tscr\nipt:pay()",
    "java script :pay()",
    "\u{feff}java\u{200b}script:pay()",
  )
  expect runs_as_script(address)
}

test "no other address is taken for a script" {
  address = each(
    "https://pay.example/?next=javascript:pay()",
    "HTTP://pay.example/data:1",
    "mailto:data@pay.example",
    "tel:+15550100",
    "pay.example/7",
    "/data:7",
    "#javascript:",
    "javascript",
    "database:7",
    "javascript%3Apay()",
    "&#106;avascript:pay()",  // Its & is escaped, so a browser doesn't decode it.
  )
  expect not runs_as_script(address)
}
