# Mail Merge Stream

Mail Merge Stream is a TCP server for a billing team that sends thousands of notices which differ in small ways. Your program sends it a template and then a stream of customer records, and each record comes back as a finished letter, in plain text or HTML. A record that lacks something is rejected whole, so no half-filled letter goes out.

The server chooses plurals and optional passages, joins lists, lists and totals the rows of tables, closes up empty address lines, fills in links and escapes values. It saves nothing.

## Making your first letters
Build the server and start it:

    stet build
    tmp/main --listen 127.0.0.1:9000

Then run this in another bash shell. It submits a template, switches to it and sends three records.

```bash
exec 3<>/dev/tcp/127.0.0.1/9000
cat >&3 <<'END'
template {"version":1,"output":"text","fields":{"name":"text","unit":"text?","street":"text","bills":"list","late":"flag","days":"count"},"body":"{address}\n{name}\nUnit {unit}\n{street}\n{end}\n\nYour {plural bills|bill|bills} for {bills} {plural bills|is|are} {if late}{days} {plural days|day|days} late{else}ready{end}."}
switch 1
record {"name":"Ann Lee","unit":"4B","street":"1 Elm St","bills":["gas","water","power"],"late":true,"days":1}
record {"name":"Bo Diaz","street":"9 Oak Rd","bills":["gas"],"late":false}
record {"name":"Cy Park","street":"2 Ash Ln","bills":["gas"],"late":true}
end
END
cat <&3
```

Each line gets one reply. The third customer is late but has no `days`, so that record is rejected.

```json
{"type":"accepted","version":1,"unused":[]}
{"type":"switched","version":1,"from_record":1}
{"type":"letter","record":1,"version":1,"text":"Ann Lee\nUnit 4B\n1 Elm St\n\nYour bills for gas, water, and power are 1 day late."}
{"type":"letter","record":2,"version":1,"text":"Bo Diaz\n9 Oak Rd\n\nYour bill for gas is ready."}
{"type":"rejected","record":3,"version":1,"reason":"missing","missing":["days"],"message":"the letter needs values that the record lacks"}
{"type":"closed","reason":"end"}
```

## The protocol
A request is one line of UTF-8, and gets one line of JSON in reply, in order. You needn't wait for a reply before you send more.

| Request | Reply's `type` |
|-|-|
| `template {…}` | `accepted`, with the `unused` fields, or `refused`, with its `mistakes`. The template in use doesn't change. |
| `switch VERSION` | This is the marker. `switched` if the last template submitted has that version and was accepted. Otherwise `halted`, and records are rejected until a marker succeeds. |
| `record {…}` | `letter`, or `rejected` with the `reason` `missing`, `invalid`, `too_large` or `no_template`. Records are numbered from 1 on each connection. |
| `end` | `closed`. |

Any other line gets `closed` too, with the `reason` `unknown_command`, and ends the connection. The server also closes a connection for these reasons:
- It's `idle` after a minute's silence, or after a minute without a whole line, even if bytes are still arriving.
- The server is `full`. It turns a new connection away, or it may make room by closing one that has sent nothing.
- The server is `shutting_down`. A letter that takes many seconds is cut off with a reset instead.

If a connection ends early, send the records that got no answer on a new one.

A template has a `version`, which is a whole number from 1 that's higher than any accepted before on the connection, an `output` of `text` or `html`, its `fields` and its `body`. For "a, b and c", add `"serial_comma":false` to the template. It may also have a `currency`, such as `"$"`, of up to 8 characters with no control character. That's printed as given, after any minus, and is escaped like a value: `-$1,200.50`.

Only the last template submitted can be switched to. If you send an accepted template again, it's refused for its version, and its marker then halts the stream. So to go back to an earlier template, submit it with a higher version.

| A field's kind | Its value in a record |
|-|-|
| `text` | A string. Send dates and account numbers this way, as they should appear. |
| `count` | A whole number from 0, which is printed as 1,200. |
| `flag` | `true` or `false`. |
| `list` | An array of strings. |
| `money` | A string with an optional minus, 1 to 12 digits, and optionally a point with one or two digits. `"1200.5"` is printed as 1,200.50, and zero has no minus. A JSON number is `invalid`. |
| An object of columns, such as `{"no":"text","amount":"money"}` | A [table](#tables): an array of up to 2,000 objects, each read as a record is. More rows, or one bad row, make the record `invalid`. |

Wherever a rejection names a table's row or a list's item, it counts from 1, as in `invoices[2].for[3]`.

A value that's left out or null is missing, and that rejects the record if its letter needs the value. An empty or blank string is missing only for a `text` or a `money` field. For any other kind, it makes the record `invalid`. A kind with a `?`, such as `text?`, is optional: when it's missing, its passage or address line is left out instead.

## Templates
| Tag | Gives |
|-|-|
| `{name}` | The value. A list comes out as "a", "a and b" or "a, b, and c". If it has three or more items and one has a comma, it uses semicolons. |
| `{either ways}` | A list joined with "or". |
| `{plural days\|day\|days}` | The first form for a count of one or a list of one, and otherwise the second. |
| `{if late}…{else}…{end}` | The first passage for a true flag, a count or an amount over 0, a list with items or an optional text that's there. `{else}` may be left out. |
| `{if one days}…{else}…{end}` | The first passage for a count of one or a list of one. |
| `{if negative balance}…{else}…{end}` | The first passage for an amount below 0. |
| `{each invoices}…{end}` | The passage once for each row, in order. Inside it, `{invoices.amount}` is that row's value. |
| `{total invoices.amount}` | The exact sum of a `money` column that isn't optional. |
| `{if total invoices.amount}`, `{if negative total invoices.amount}` | These test the sum as they would an amount. |
| `{count invoices}` | The number of rows, printed as a count. |
| `{address}` … `{end}` | The lines between, without those that come out blank. A line whose only tag is a missing optional value goes too, with its wording. HTML has [more rules](#addresses-in-html). These two tags need lines of their own. |
| `\{`, `\}`, `\\` | A brace or a backslash. |

A line that only opens or closes passages leaves no gap. An optional field may be printed or counted only inside an `{if}` on it, or printed as the only tag of an address line. An `html` body is written in HTML, and its tags in braces may stand only in ordinary text, so not in an attribute, a comment, a script or a style. The one exception is a [link](#links). A title or a text area is fine, as in `<title>Bill for {name}</title>`. HTML that a browser could read in a way that leaves one of the others open is refused too, as is an HTML tag or a comment that's wrapped over lines of an address. NOTES.md lists those cases.

In a `text` body, a form feed is a page break. Wherever it stands, it counts as a word would, and never as white space. So its line isn't one that only opens or closes passages, or a blank address line, or a line of its own for `{address}`. A plural's form keeps it, and anywhere else inside a tag's braces it's refused. In an `html` body it's white space, and in a record's value it's a control character, which makes the record `invalid`.

### Tables
    {count invoices} {plural invoices|invoice is|invoices are} open:
    {each invoices}
    {invoices.no}: {invoices.amount}{if invoices.note} ({invoices.note}){end}
    {end}
    {if total invoices.amount}Please pay {total invoices.amount}.{else}Nothing is due.{end}

- A table has one or more columns, and is never optional. A column has any kind but a table, and may be optional.
- Inside its table's `{each}`, a column works in every tag as a field does, and so do the record's other fields. Outside, it can only be totaled. The table itself can't be printed, but `{if}`, `{if one}` and `{plural}` treat it as a list.
- An `{each}` can't stand inside another, or inside an address. An address may stand inside an `{each}`.
- A total needs its amount from every row, whether it's printed or tested.
- An empty table is missing for `{each}` and for a printed total, so put those inside `{if invoices}` if there may be no rows. Otherwise it counts and sums to zero.
- A rejection names a missing column once, with the lowest row that needs and lacks it, counted from 1: `invoices[2].amount`.
- `unused` names a column as `invoices.no`, or the table alone if no tag names it.

### Links
    <p>Please <a class="btn" href="{pay_url}">pay now</a>.</p>
    {each invoices}<a href="{invoices.url}">{invoices.no}</a> {end}

- In an `html` body, a `text` field or column may be the whole of the `href` of an `<a>`, in double or single quotes. `a` and `href` match in either case.
- The value is trimmed and escaped as any other is, so `&` becomes `&amp;`. It isn't percent-encoded. An optional one needs its `{if}`, around the whole `<a …>`, and a column needs its `{each}`.
- A template is refused if a value is only part of an `href`, or has no quotes, or if the `<a …>` has any other tag in braces or a second `href`. A link can't stand between `{address}` and its `{end}`.
- A link's trimmed URL must begin with `https://`, `http://`, `mailto:` or `tel:`, in either case of ASCII letters, and have at least one character after that. It can't have a tab, a line break or any of Unicode's spaces inside it, such as a no-break space. Otherwise the record is rejected as `invalid`, and the message names the first bad link. An invisible character that isn't a space, such as U+200B, goes out as it was given. **Where a link leads isn't checked,** and nor is a URL that's written in the template itself.
- Only a link that's in the letter counts, so the same value may be printed as words, or left in a passage that isn't chosen. If the record is also `missing` something or `too_large`, that's the reason given.

### Addresses in HTML
A line's own wording is what stands outside its tags in braces and its passages. In an `html` letter, an address line also goes when all three of these are so:
- It has at least one tag in braces. So a logo or a lone `<div>` stays.
- Everything that its tags and passages give is blank. A value never is, and nor is HTML inside a passage.
- Its own wording is only HTML tags, HTML comments and white space.

When an address line goes from an `html` letter, by any rule, each start or end tag in its own wording whose partner isn't in that wording stays. Those tags stay exactly as written and in order, with nothing else from the line, not even its line break. So `{unit}</p>` leaves `</p>`, and `<b>{unit}</b><br>` leaves nothing. Element names match in either case. `<br>`, `<img>` and HTML's other elements that never have an end tag go with the line, as does a tag that ends in `/>`.

The server doesn't guess at end tags that HTML lets you leave out, such as `</li>`. So `<li>{unit}` leaves an empty item, and you should write `<li>{unit}</li>`.

A comment goes with its address line, even if it's one of Outlook's conditional comments. So `{unit}<!--<![endif]-->` can leave its section open, and Outlook may then hide the rest of the letter. Give each conditional comment a line of its own.

## Limits
A line may have 1 MiB, a body 256 KiB and a letter 4 MiB, and passages may nest 64 deep, counting an `{each}`. A template is refused if the names of its unused columns come to over 4 MiB. A letter takes time for each part of an `{each}` in each row, and other clients wait meanwhile. That's milliseconds for a notice, but can be over 10 seconds if 2,000 rows repeat 256 KiB of tags or address lines that give nothing.

A client that doesn't read its replies can get 16 MiB ahead, so read as you send if a batch is larger. Its connection is reset if its replies have been backed up for an hour. Once the server has closed a connection, the operating system keeps the last few hundred KB of replies for only some minutes. A client that reads later than that is reset, and has to send those records again.

The server has room for about one connection for each 512 MiB of the machine's memory, or of `STET_MEMORY` if that's set, as in `STET_MEMORY=8G`. There's no sign-in or encryption, and anyone who can connect can take every place, so listen only where the billing team alone can connect.

## What's proved
These hold for every template and record, from the point where the server has read them. src/letter_rules.stet has the rules for letters, written apart from the code that follows them. Here, a "value" is what's left of a text once it has been trimmed and put on one line.

- A template is accepted only if each of its tags names a declared field or column of a suitable kind, its optional fields and its columns are used only as described above, and no `{each}` is inside another.
- A record that's been read has only declared fields, with values of their kinds, and so does each of its rows.
- A letter is made only if the record has every value that's printed in it or that chooses one of its passages, in every row. Such a record does get its letter, unless that would be over 4 MiB or have a link that isn't allowed.
- A letter's text is exactly the template's wording and the record's values, in order. Each `{if}` and plural chooses as the table above says, and counts, amounts and lists are punctuated as described.
- An `{each}` gives every row once, in order, and a column's value there is that row's own.
- A total is the exact sum, in cents, of every row of its table. If a row has no amount, no letter prints or tests that total.
- No record is read as a template. Every value in an `html` letter is escaped, and each angle bracket and quote in the letter is the template's own.
- A link is filled with a `text` value from its own record or row, escaped. That value follows the rule for [links](#links), so a browser would never read it as `javascript:`, `vbscript:` or `data:`, and no link that follows the rule is rejected.
- Closing up an address never takes a value out of a letter, and never hides a missing one that the letter needs. A line goes in just two cases: its only tag is an optional value that's missing, or its tags and passages give nothing and its own wording was found to have no words. A page break that one of its passages gives keeps the line.
- Each record is answered with one letter or one rejection that has the next number, and the connection sends one reply for each line before it reads another.
- A rejection has the version in use. If its `reason` is `missing`, it names each field and column that the letter needs and the record lacks, and no other, with the lowest such row for a column.
- A letter is made from its own record and the template in use, whose version it carries. Only a marker changes that template. A marker that names the last template submitted brings it in, if it was accepted, and any other marker leaves none in use. No version is accepted twice on a connection.

A proof is about the calls that return, so it doesn't rule out a panic or running out of memory.

## What's only tested
- **Reading a template** is only tested. That covers its fields, `output`, `serial_comma` and `currency`, and finding the wording, page breaks, tags, links, passages and address lines in its body.
- **Reading a record** is only tested. That covers taking each value and row from its JSON, finding which values are blank and how many cents an amount has, trimming a text, turning its tabs and line breaks into spaces, and rejecting control characters. So it's only tested that a link is exactly as its record gave it, apart from trimming and escaping.
- **That a value lands in ordinary HTML text, or is the whole of a link's `href`,** is tested against a separate HTML tokenizer and a few examples worked out by hand.
- Tests check that a good template is accepted, that an `{each}` or a link in an address is refused, and what `unused` and a refusal's messages say.
- Tests check whether an address line's own wording has words, and which HTML tags stay in the place of a line that goes.
- Tests check which link, row or item an `invalid` rejection names, that a `missing` one repeats no name, and that a record which lacks a value is called `missing` rather than `too_large`.
- Tests check that the bytes are split into lines, that each line is matched with its answer and written as JSON, and that connections are kept apart.
- Tests check the limits on a line, a body, a table's rows and nesting, and what happens to slow clients, in a shutdown and on a full server.

Generated templates, addresses, tables, links and streams are compared with a plain model, and test/run.py puts 100,000 records, many clients and the largest requests through the built server.

To check all of this yourself, run `stet prove --thorough` and then `stet test --thorough --scripts`.
