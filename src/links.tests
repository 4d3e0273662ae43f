test "a script isn't allowed, however its scheme is spelled" {
  url = each(
    "javascript:pay()",
    "javascript:",
    "JaVaScRiPt://pay.example/%0Apay()",
    "VBScript:Pay",
    "data:text/html;base64,PGI+",
    "\u{1} java\tscr\nipt:pay()",
    "java script :pay()",
    "\u{feff}java\u{200b}script:pay()",
  )
  expect not may_link_to(url)
}

test "a web, mail or telephone URL is allowed, whatever follows its beginning" {
  url = each(
    "https://pay.example/?next=javascript:pay()",
    "HTTP://pay.example/data:1",
    "mailto:data@pay.example",
    "tel:+15550100",
    "Tel:é",
  )
  expect may_link_to(url)
}

test "no other URL is allowed" {
  url = each(
    "pay.example/7",
    "/data:7",
    "#javascript:",
    "javascript",
    "database:7",
    "javascript%3Apay()",
    "&#106;avascript:pay()",
    "https:pay.example",
    "http:/pay.example",
    "httpſ://pay.example",  // This is an s only by Unicode's rules for case.
    "xtel:7",
    "http://",
    "mailto:",
    "tel:",
    "tel:+1 555 0100",
    "tel:+1\u{a0}555",
  )
  expect not may_link_to(url)
}
