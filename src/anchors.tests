// The ^ is the gap. Returns what follows the link's start tag.
fn after_link(wording: Str) -> Text? {
  (before, after) = wording.cut('^')
  rest = try after
  rest[try find_link_end(before, rest)..]
}

test "a gap is a link if it's the whole of an a's href, in quotes" {
  tag = each(
    `<a href="^">`,
    `<p>Please <A class="btn" HREF='^' target="_blank">`,
    "<a\n  href = \"^\"\n>",
    `<a title="a > b" download href="^"title='href="x">'/>`,
    `<a href="x">Help</a><!-- <b --><a data-href="x" href="^">`,
  )
  expect after_link("{tag}Pay</a>") == "Pay</a>"
}

test "no other gap is a link" {
  wording = each(
    `href="^"`,
    `<a href="x">"^"</a>`,
    `&lt;a href="^"&gt;`,
    `<a href="x^">`,
    `<a href="^x">`,
    `<a href=" ^">`,
    `<a href="^'">`,
    `<a href="'^'">`,
    `<a href=""^"">`,
    `<a href=x"^">`,
    `<a href=^>`,
    `<a href="^"`,
    `<a title="^">`,
    `<a title=' href="^"'>`,
    `<a xlink:href="^">`,
    `<a =href="^">`,
    `<a href="x" href="^">`,
    `<a href href="^">`,
    `<a href="^" HREF="x">`,
    `<area href="^">`,
    `</a href="^">`,
    `<b <a href="^">`,
    `<!-- <a href="^"> -->`,
    `<script><a href="^"></script>`,
  )
  expect after_link(wording) is none
}
