# Notes

## Open questions
There are none.

## Rules that must always hold
1. No record becomes a letter until its template has been checked against the fields that we said we'd supply.
2. No half-filled letter goes out. A record that lacks a value that its letter needs is rejected whole, whichever row or address line needs it.
3. What a customer's data says is only ever printed. It's never run as template instructions, or as markup.
4. Every record gets exactly one letter or one rejection, in the order that we sent them.
5. A letter comes from one template version: the one that the last marker before its record named.
6. A letter holds nothing from any other record or connection, and no row shows a value from another row.
7. An address line that shows a customer's value is never left out, whatever that value looks like.
8. No row is left out or taken twice. An `{each}` gives the rows in order, and a total is their exact sum, to the cent.
9. Every link that a record puts in a letter is a web, mail or telephone URL, exactly as the record gave it, apart from trimming and escaping.
10. A row or an item that a rejection names is one that's at fault, counted from 1.
11. A page break in a chosen passage of a plain text letter is kept wherever a word in its place would be.

## Other rules
- A text value is trimmed, and each tab or line break in it becomes a space, so data can't add lines to a letter.
- Text that has only spaces and invisible characters is blank. Those include Unicode's format characters and the blank braille cell.
- A record is `invalid` if it has an undeclared or repeated field, a value of the wrong kind, a blank item in a list, a control character, a character that overrides the text's direction, or half of a surrogate pair. That holds even if its letter wouldn't use the value.
- An empty list is missing where it would be printed. It's still a count of none for a plural, and a no for an `{if}`.
- A missing flag, count, amount or table that isn't optional rejects the record at its `{if}`. It's never taken for a no, and a table that's left out or null is never taken for `[]`.
- An amount is trimmed, and found blank, as a text is. Its digits are ASCII, and leading zeros count toward the 12. Zero is a value, so it keeps its address line.
- A currency's 8 characters are Unicode code points. It isn't trimmed, and a character that overrides the text's direction counts as a control character.
- A rejection names every missing value, apart from those inside a passage that couldn't be chosen. But if the letter is over 4 MiB even without them, the reason is `too_large`. The wording of an address line whose only value is left out, null or blank doesn't count toward that.
- A template is refused if it has an `{if}` on a text that isn't optional, since that test could never fail.
- A refusal gives the first syntax error, or else the first 100 disagreements, each with its line and column. It names one rule for each piece of HTML, so a piece that breaks several takes several tries.
- A field's or a column's name has ASCII letters, digits and `_`, and can't be `if`, `one`, `else`, `end`, `plural`, `either` or `address`.
- An `{each}` has no `{else}`, and counts as a passage for the rules of HTML. Its HTML is checked as following itself, too.
- Plurals and conjunctions are English. A plural's two forms are plain wording, and are trimmed.
- An `html` body is refused if it has one of these, even where no value follows:
  - An `&`, alone or with letters or digits, just before a tag in braces or the body's end. So write `AT&amp;T`.
  - A comment that holds `--!>`, a script that holds `<!--`, or a `<plaintext>`.
  - A script, a style or the like whose end tag has more than its name, as in `</style >`, or that holds the start of its end tag anywhere else.
  - An HTML tag, a comment, a CDATA section, or a whole script, style or the like, that runs over more than one line of an address.
  - `</title` inside a tag, a comment, a script or the like, while a title may be open, and the same for `textarea`. An end tag in a passage, an address line, a `<noscript>`, a conditional comment or a CDATA section doesn't count as closing one.
  - A `<noscript>` or one of Outlook's conditional comments whose content leaves something open when it's read as HTML, or a CDATA section that does so after its first `>`.
  - Anywhere after an `<svg>`, `<math>`, `<select>`, `<frameset>` or `<template>`, even one that has ended: a script, a style or the like whose content leaves something open when it's read as HTML, or a script or a style that holds `<` and then a letter.
  - A link in a comment, even one of Outlook's, or in a `<noscript>`, a script or the like.
- In an HTML address line's own wording, `&nbsp;` and other character references count as words, so they keep a line whose passages are empty. So do a `<!DOCTYPE>`, a CDATA section and the content of a script, a style or the like. Only `<!-- … -->` is a comment.
- When an address line goes, an end tag's partner is the nearest start tag of its name before it that has none yet. What only looks like a tag, inside a comment or a script, goes with the line. So does an end tag such as `</br>`, whose element never has one.
- A line that's too long, or that the stream ends in the middle of, fails as its verb would: a record is rejected, a template is refused and a marker halts the stream.
- A shutdown answers no more requests, even those that have arrived, and allows about three seconds for the reply that's under way. A letter that takes longer is cut off with a reset. A client that doesn't read its replies in that time is also reset instead of being told.
