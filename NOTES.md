# Notes

## Open questions
- **Does a declared field that the template never uses count as a disagreement?** Here it doesn't, so that a revision can drop a passage while the program goes on sending the same records. The reply lists such fields.
- **What happens to the records after a marker whose revision was refused?** They're rejected until a marker succeeds. Carrying on with the old template would send wording that the team meant to replace.
- **Who may connect?** The spec has no accounts, so anyone who can reach the port may, and nothing is encrypted. The server keeps nothing, and a connection sees only its own data.

## Rules that must always hold
1. No record becomes a letter until its template has been checked against the fields that we said we'd supply.
2. No half-filled letter goes out. A record that lacks a value that its letter needs is rejected whole.
3. What a customer's data says is only ever printed. It's never run as template instructions, or as markup.
4. Every record gets exactly one letter or one rejection, in the order that we sent them.
5. A letter comes from one template version: the one that the last marker before its record named.
6. A letter holds nothing from any other record or connection.

## Other rules
- A text value is trimmed, and each tab or line break in it becomes a space, so data can't add lines to a letter.
- Text that has only spaces and invisible characters is blank.
- A record is `invalid` if it has an undeclared or repeated field, a value of the wrong kind, a blank item in a list, a control character, a character that overrides the text's direction, or half of a surrogate pair. That holds even if its letter wouldn't use the value.
- An empty list is missing where it would be printed. It's still a count of none for a plural, and a no for an `{if}`.
- A missing flag or count that isn't optional rejects the record at its `{if}`. It's never taken for a no.
- A rejection names every missing value, apart from those inside a passage that couldn't be chosen.
- A template is refused if it has an `{if}` on a text that isn't optional, since that test could never fail.
- A refusal gives the first syntax error, or else the first 100 disagreements, each with its line and column.
- A field's name has ASCII letters, digits and `_`, and can't be `if`, `one`, `else`, `end`, `plural`, `either` or `address`.
- Plurals and conjunctions are English. A plural's two forms are plain wording, and are trimmed.
- A line that's too long, or that the stream ends in the middle of, fails as its verb would: a record is rejected, a template is refused and a marker halts the stream.
- Only the last template submitted can be switched to. To go back to an earlier one, submit it again with a higher version.
