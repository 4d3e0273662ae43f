test "the tags that have no partner remain, as they're written" {
  (wording, expected) = each(
    ("</TD >  c/o <td\tclass='a>b'>\r\n", "</TD ><td\tclass='a>b'>"),
    ("</p><p>", "</p><p>"),
    ("<div id=outer><div id=inner></DIV>", "<div id=outer>"),
    ("<p><b></p>", "<b>"),
    ("<li>a<li>b", "<li><li>"),
    ("<b><i></b></i>", ""),
    ("<brand><br>", "<brand>"),
    ("<p/></p>", "</p>"),
  )
  expect remains(wording, :html) == expected
  expect remains(wording, :text) == ""
}

test "nothing remains of what needs no partner, or only looks like a tag" {
  wording = each(
    "<BR><img src=a><hr><wbr><input><meta><link><col></br>",
    "<p/><span class=a />",
    "<!-- <p> -->",
    "<script>a('<p>')</script>",
    "<script/></script>",
    "a < b > c &lt;p&gt;",
    "<!DOCTYPE html></ p>",
  )
  expect remains(wording, :html) == ""
}

test "tags, comments and white space are bare, on an HTML line that has a tag in braces" {
  wording = each(
    "<br>\r\n",
    `<td title="a > b">` + "\t</td>",
    "<!-- second line --> <img src=a>",
    "<script src=a></script>",
  )
  expect is_bare(wording, true, :html)
  expect not is_bare(wording, false, :html)
  expect not is_bare(wording, true, :text)
}

test "text, a character reference, a style or a declaration isn't bare" {
  wording = each(",", "&nbsp;", "< >", "<style>p \{}</style>", "<![CDATA[a]]>", "<!DOCTYPE html>")
  expect not is_bare("<p>{wording}</p>\n", true, :html)
}
