fn find(wording: Str) -> Size? {
  var context = Context {}
  context.find_open(wording, true)?.at
}

test "wording that closes what it opens is accepted" {
  wording = each(
    "",
    "<!DOCTYPE html><p class=due>",
    `<a href="x?a=1&b=2" title='a > b'>`,
    `<p title=it's>`,
    "</b><br/>",
    "1 < 2 & 3 &amp;",
    "<!-- <script> -->",
    "<!-->",
    "<!--!>-->",
    "<STYLE>p > b \{ color: red }</style>",
    "<script>if (a <b) \{}</SCRIPT><title>",
  )
  expect find(wording) is none
}

test "whatever is left open is found" {
  open = each(
    "<",
    "</",
    "<p",
    "<p class=",
    `<a href="`,
    `<a title="a > b`,
    `<a title = 'a > b`,
    `<a b=c"d e=">`,
    "<!-- a > b",
    "<!----!>-->",
    "<!doctype",
    "<![CDATA[ a > b",
    "<script>",
    "<ScRiPt src=x>a = '</p>' + ",
    "<script/>",
    "<script><!--<script></script>",
    "<style></style ><a b='</style>",
    "<style>p \{ color: ",
    "&",
    "&#x3",
  )
  expect find("<p>a {open}") == 5
}

test "any wording can be scanned" (wording: Text) {
  if find(wording) is some(at) { expect wording[at] is '<' | '&' }
}
