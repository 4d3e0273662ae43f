# Reviews

## 2027-01-07, after links were added
I found one small bug, in a rejection's message. I found no wrong letter, lost record or panic.

### Bug: an `invalid` rejection names the row before the bad one
    template {"version":1,"output":"text","fields":{"invoices":{"amount":"money"}},"body":"{each invoices}{invoices.amount} {end}"}
    switch 1
    record {"invoices":[{"amount":"5"},{"amount":null}]}
    record {"invoices":[{"amount":"5"},{"amount":"1,200"}]}

- **Right answer:** both rejections name `invoices[2].amount`. The second row is at fault in both, and README.md counts a rejection's rows from 1. It says so only of missing columns, but gives no other way to count.
- **What it did:** the first names `invoices[2].amount`. The second says `"invoices[1].amount": must have an optional minus, …`, which sends the reader to a good invoice. A bad first row is `[0]`.
- Even `invalid` rejections disagree with each other. In the second row of a table `t`, a `data:` link is `t[2].u`, and a link with a control character is `t[1].u`. A list's items are counted from 0 too.
- The record is rightly rejected. src/main.tests expects the count from 0, but neither README.md nor NOTES.md mentions it.

### For the owner to decide
I saw each of these. They're documented gaps or the server library's ways, so I don't count them as bugs.
1. **A link can go out changed.** `"https://p/a\r\nb"` gives `href="https://p/a b"`, and so does a tab. A browser would have dropped the break, but it keeps the space. The ticket says "exactly the address", and also "as other values are". This is open question 2 in NOTES.md.
2. **A link can go out dead, or dangerous.** `N/A`, `pay.example/7` and `https://p/` with an invisible U+FEFF before it all become links that a browser takes for relative ones. `file://evil/share` and `ms-msdt:x` become links too. Allowing only `https:`, `http:` and `mailto:` would reject them all (open question 1).
3. **Closing up can leave Outlook's section open.** With the address lines `<!--[if !mso]><!-->` and `{unit}<!--<![endif]-->`, a record with no unit loses the `<![endif]`, without warning. Less seriously, `<li>{unit}` leaves an empty item.
4. **One slow letter holds up everyone, and doesn't survive a shutdown.** An `{each}` over 2,000 rows, around an address of 250,000 blank lines, took 15 s. A SIGTERM during it reset the connection with no reply and no `shutting_down`, though NOTES.md says that the reply under way is finished. No real notice comes near this.
5. **A client that sends a large batch before it reads gets stuck.** Sending 1 KB records blocked after about 20 MB, with no message. Nothing was lost once the client began to read.
6. **`idle` isn't only silence.** A client that sent a byte of one record every 5 s was closed as `idle` within 70 s. README.md speaks only of a minute's silence.
7. **Anyone who can connect can take every place.** With `STET_MEMORY=2G`, four connections shut out the next ones.

### What I tried
All of it was against the built server.
- Links in odd but allowed HTML, near misses in other attributes, comments and titles, quotes and braces in an address, and disguised scripts.
- 100,000 drawn HTML bodies, sent to this build and to the one before links. The 21,131 that the old one accepted gave the same letters and rejections. In the 24,418 that only this one accepts, Python's HTML parser found each value in ordinary text or as a whole `href`, except where it reads `<!-->` or `<![endif]` differently from a browser.
- The edges of amounts, counts and lists, repeated keys, bad UTF-8, CRLF, and a line of 1 MiB and a byte either side.
- 256 KiB of links, attributes or nested passages, and 2,000 rows with long links and the largest amounts. Each took under a second.
- Eight clients with 20,000 records each, a bad line in a batch that's read 40 s late, a line cut off, a full server, a shutdown in a batch and a restart.

## 2027-01-07, a second look, away from links
I found two small bugs: a page break that's silently dropped, and a refusal that gives a false reason. I found no wrong value, lost record or panic. The bug in the review above is still there.

### Bug 1: a page break beside a passage's tag is left out of the letter
    template {"version":1,"output":"text","fields":{"slip":"flag"},"body":"Your bill\n{if slip}\f{end}\nPayment slip"}
    switch 1
    record {"slip":true}

- **Right answer:** `"Your bill\n\f\nPayment slip"`. README.md says that `{if}` gives its first passage for a true flag, and that a letter has exactly the template's wording. Only a line that does nothing but open or close passages leaves no gap. This line also prints a form feed, which is how plain text starts a new page.
- **What it did:** it accepted the template and gave `"Your bill\nPayment slip"`, with no warning. Printed, the slip wouldn't get its own page.
- `{each t}\n{t.a}\n\f{end}`, for a page to each row, loses every page break too, and so does `{if slip}\f\nPayment slip\n{end}`.
- The form feed is kept if there's a word on its line, or if it has a line to itself outside an address.

### Bug 2: an HTML tag that's wrapped over two lines of an address is refused as unclosed
    template {"version":1,"output":"html","fields":{"name":"text"},"body":"{address}\n<img src=\"logo.png\"\n  alt=\"Acme\"><br>\n{name}<br>\n{end}"}

- **Right answer:** `accepted`, or else a refusal that gives the real reason. `{name}` is in ordinary text, and README.md says that NOTES.md lists the other HTML that's refused. Neither says that a tag in an address has to be on one line.
- **What it did:** it refused, saying that the `<img` "must be closed before the next tag in braces". It already is, so the message doesn't tell the author what to change. The same lines are accepted outside an address.
- A comment over several lines of an address gets the same refusal, including Outlook's usual `<!--[if mso]>\n<table><tr><td>\n<![endif]-->`.
- So do two closed elements anywhere in a body, which NOTES.md doesn't list either: `<style>…</style >`, and a `<script>` that holds `<!-- … -->`.
- No wrong letter goes out. src/templates.tests expects the refusal of a wrapped tag, so it may be that only the message and the list are wrong.

### For the owner to decide
I saw each of these. An owner could have wanted them, so I don't count them as bugs.
1. **An empty string isn't always "blank".** README.md says that a blank value is missing. `""` is missing for `text?` and `money?`, but makes the record `invalid` for `count?`, `flag?` and `list?`. An export that writes `""` for every empty cell would have those records rejected.
2. **Closing up takes whatever shares the line.** With no unit, `{unit}<br><img src="barcode.png">` loses the image, and `<br>{unit}<br>1 Elm St` loses the street. Both follow README.md's rules, and neither gives a warning.
3. **Sending the same template twice halts the stream.** The repeat is refused for its version, and then `switch 1` halts, although version 1 was accepted. Records are rejected until a higher version is sent and switched to.
4. **One empty line ends the connection,** as `unknown_command`, and the records after it get no answer.
5. **Slow letters hold up new clients for longer than one letter.** While one client sent letters that took 13 to 18 s each, three newcomers waited 36, 54 and 72 s for one small letter each. None was turned away. This adds to item 4 in the review above, and no real notice comes near it.

### What I tried
All of it was against the built server.
- 30,000 drawn templates and 180,000 records, against a model of my own in Python that follows README.md. They mixed addresses, tables, totals, plurals, lists and currencies, in text and HTML, with LF and CRLF. Every template was accepted, and every letter and list of missing values agreed.
- Every Unicode character as a whole value on an address line, and at the ends and in the middle of a value. Each was kept, trimmed, made a space, found blank or rejected as NOTES.md says.
- JSON of the wrong shape for records, rows and settings, 200,000 nested arrays, escaped surrogates, versions up to 2^63, and odd spellings of a marker.
- A refusal's line and column after emoji, escapes, CRLF and a byte order mark, and the HTML that mail templates usually have for Outlook.
- 21 bodies of 256 KiB, each sent three times on a connection, and the largest templates with the largest records and a client that reads late. Every request was answered. The server's peak was 280 MiB.
- A batch sent in pieces of 97 bytes for 90 s, and 4,500 letters read at ten a second, after `end`, after a half close and after neither. Nothing was lost.
- 972,200 records in one stream, while other clients were answered within 9 ms, and 20,000 template versions on one connection, which used 4 MiB.
