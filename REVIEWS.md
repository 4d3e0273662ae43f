# Reviews

## 2027-01-07, after links were added
I found one small bug, in a rejection's message. I found no wrong letter, lost record or panic.

### Bug: an `invalid` rejection names the row before the bad one
    template {"version":1,"output":"text","fields":{"invoices":{"amount":"money"}},"body":"{each invoices}{invoices.amount} {end}"}
    switch 1
    record {"invoices":[{"amount":"5"},{"amount":null}]}
    record {"invoices":[{"amount":"5"},{"amount":"1,200"}]}

- **Right answer:** both rejections name `invoices[2].amount`. The second row is at fault in both, and README.md counts a rejection's rows from 1. It says so only of missing columns, but gives no other way to count.
- **What it did:** the first names `invoices[2].amount`. The second says `"invoices[1].amount": must have an optional minus, …`, which sends the reader to a good invoice. A bad first row is `[0]`.
- Even `invalid` rejections disagree with each other. In the second row of a table `t`, a `data:` link is `t[2].u`, and a link with a control character is `t[1].u`. A list's items are counted from 0 too.
- The record is rightly rejected. src/main.tests expects the count from 0, but neither README.md nor NOTES.md mentions it.

### For the owner to decide
I saw each of these. They're documented gaps or the server library's ways, so I don't count them as bugs.
1. **A link can go out changed.** `"https://p/a\r\nb"` gives `href="https://p/a b"`, and so does a tab. A browser would have dropped the break, but it keeps the space. The ticket says "exactly the address", and also "as other values are". This is open question 2 in NOTES.md.
2. **A link can go out dead, or dangerous.** `N/A`, `pay.example/7` and `https://p/` with an invisible U+FEFF before it all become links that a browser takes for relative ones. `file://evil/share` and `ms-msdt:x` become links too. Allowing only `https:`, `http:` and `mailto:` would reject them all (open question 1).
3. **Closing up can leave Outlook's section open.** With the address lines `<!--[if !mso]><!-->` and `{unit}<!--<![endif]-->`, a record with no unit loses the `<![endif]`, without warning. Less seriously, `<li>{unit}` leaves an empty item.
4. **One slow letter holds up everyone, and doesn't survive a shutdown.** An `{each}` over 2,000 rows, around an address of 250,000 blank lines, took 15 s. A SIGTERM during it reset the connection with no reply and no `shutting_down`, though NOTES.md says that the reply under way is finished. No real notice comes near this.
5. **A client that sends a large batch before it reads gets stuck.** Sending 1 KB records blocked after about 20 MB, with no message. Nothing was lost once the client began to read.
6. **`idle` isn't only silence.** A client that sent a byte of one record every 5 s was closed as `idle` within 70 s. README.md speaks only of a minute's silence.
7. **Anyone who can connect can take every place.** With `STET_MEMORY=2G`, four connections shut out the next ones.

### What I tried
All of it was against the built server.
- Links in odd but allowed HTML, near misses in other attributes, comments and titles, quotes and braces in an address, and disguised scripts.
- 100,000 drawn HTML bodies, sent to this build and to the one before links. The 21,131 that the old one accepted gave the same letters and rejections. In the 24,418 that only this one accepts, Python's HTML parser found each value in ordinary text or as a whole `href`, except where it reads `<!-->` or `<![endif]` differently from a browser.
- The edges of amounts, counts and lists, repeated keys, bad UTF-8, CRLF, and a line of 1 MiB and a byte either side.
- 256 KiB of links, attributes or nested passages, and 2,000 rows with long links and the largest amounts. Each took under a second.
- Eight clients with 20,000 records each, a bad line in a batch that's read 40 s late, a line cut off, a full server, a shutdown in a batch and a restart.
