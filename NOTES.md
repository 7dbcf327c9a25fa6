# Notes

## Rules that must always hold
1. Every complete line is counted exactly once, whatever its size, even while the view is frozen or filtered, templates merge or the file is rotated. Half a line isn't counted. Zero bytes at a line's start change neither that nor its row.
2. A line that says "failed" never shares a row with one that doesn't, such as "backup succeeded", however long they are and however many words they have in common. Nor do two request lines whose status codes differ, by README.md's rule.
3. Lines that differ only in an ID, an address or a duration share a row, within the limits that README.md gives.
4. In a JSON line, an outcome counts next to an escape that README.md lists just as it does next to the character itself.
5. The row that I selected stays selected as the rankings shift, whatever surges. If it merges, the merged row is selected.
6. After settling in, an unfamiliar message lights up. A row lights up for a surge exactly when one begins while it isn't muted, by README.md's test.
7. A light stays on until I acknowledge it, whatever is frozen or merged. No key puts out the light of a row that's hidden by the filter and isn't open.
8. Neither a surge nor a filter ever changes a count or a template.
9. A frozen view doesn't change unless I change it, apart from the notices at the bottom, such as that the log is missing.
10. No character that I type at the prompt acts as a command.
11. Nothing in the log, escaped or not, can crash the monitor or send commands to my terminal.
12. A line of 10 MB or more takes at most ten times its size in memory.

## Other rules

### Reading the log
- Lines that are already in the file stay out of the rates.
- A line is complete at its line feed. An empty line counts, and has a row of its own.
- An unfinished line is dropped when its file is truncated or given up. With `--tail`, one that's unfinished at the start is counted once it's complete.
- The log is looked at five times a second. Lines that are truncated away before they're read can't be counted, and nor can a file that has the name only between two looks.
- A log that's missing or isn't a regular file at the start is an error, with exit code 1. Later, the monitor says so and keeps trying.

### Words and labels
- Different words that end in -ed, -ing or -ion aren't taken as variants of each other, though a blank takes any of them. Two ordinary words in a row are never both blanked.
- "ok" and "up" are outcomes where they only touch an ID, a status code or an escape, as in `eth0:up`, `status=200_OK` and `\"ok\"`, or are the whole name, as in `node up`.
- Symbols such as ✓, and text in scripts without spaces, are treated as outcomes.
- An address, or an ID or a name with a hyphen, isn't a label, so the word after `/api/user` or `pod-1-worker` isn't a name. A key before `=` always is one, and `x-b3-status` labels a status.
- A word is cut in two at its fourth apostrophe.

### Status codes and units
- A class such as `5xx` is a status code wherever a labeled number would be.
- "exited" may be the last part of a longer word, as other labels may.
- A status may have a minus sign. A number in a query or inside `"status": {…}` is no result.
- `success=0`, `status=1006` and `exited with 1` aren't a request's status code, so `GET /cart -> 500 success=0` keeps its 500.
- A unit's name is a key, and no unit, in `status=500 bytes=13` and `status: 500 bytes: 13`.
- The parts of a duration such as `1h 30m` make one blank. A size is never such a part, and nor is a term such as `12345d`, which is taken for a hex ID.

### Where a value ends
- A path or a URL may have commas, semicolons, equals signs and pairs of brackets in it. It ends at one that comes before an outcome, as in `/db(offline)`, `/db[0]:offline` and `/cart,status=500`. In a query, it takes a field with a key, such as `,status=500`.
- Any other ID, address or time ends at a colon that comes before an outcome, as in `05:36:30:ERROR` and `web-1:unhealthy`, unless it all reads as an IPv6 address.
- Neither ends before a word that only starts a base64 ID or an e-mail address, as in `SHA256:No+bg6k` and `smtp1:info@example.com`.
- An outcome word after a colon or dots ends its value even if another field follows, as in `/dev/sda:offline,size=7`. Dots divide it from an ordinary word too, and any number of them count as three. A symbol after a path's colon is part of the path.

### Escapes and color codes
- The white space before a JSON line's `{` is ASCII's. A line with a color code or a byte-order mark there isn't JSON.
- Color codes are left out, including `\e(B` and those with colons, such as `\e[38:5:196m`. That's done after escapes are read, so a `\n` with one between it and the quote isn't straight before that quote.
- Other control characters and invalid UTF-8 show as �. In a template, an ASCII control character is a space.

### Lights and muting
- A message lights up as NEW if it needs a new row, or if it's the variant that turns an ordinary word into a blank. One that differs from a known row only in a name or at a blank doesn't.
- A merged row is lit for each reason that any of its parts was, and muted only if all were. A muted row that lights up as NEW is unmuted.
- The selection follows a row that's muted or acknowledged.
- In a frozen view, keys act on what's shown. A row that has lit up behind it stays lit, and so isn't muted. A row that's acknowledged as NEW there comes back as SURGE if a surge has lit it since. Rows that have merged behind it stay lit until each one is acknowledged, and aren't muted until each one is.

### Surges
- A second's test for a surge is made at the next look at the log, before any more lines are counted. A key that's pressed before that look comes before the test. Seconds that pass while the monitor is busy or suspended are all tested afterward.
- A surge's peak is its highest RATE at any test, passed or failed, from the one that began it to the one that ended it.
- If a merged row's surges began at once, it has the higher, or else the older row's. Its surge lasts while any part's would, or longer if the merged row passes, and until then its peak follows the merged row's RATE.
- The lines that were kept when a surge began include any that were already in the file. If another surge begins while they're shown, its lines take their place. Tab starts at the end of the lines that it switches to.
- A surge's age is written as `19s`, `2m 0s` or `26h 0m 5s`.
- `--surge` takes only digits or `off`, so `+5` and `OFF` are refused.

### The filter
- The filter `blank` finds `(blank line)`, and spaces at a filter's ends count. In a frozen view, it's matched against the frozen templates.
- A row comes into a filtered list, or leaves it, when a new blank changes its template. If it's open, it stays open, and `a`, `A` and `m` still act on it.
- A selected row that the filter hides stays selected, and is highlighted again once it's listed.
- The filter's line isn't shown in an opened row. A filter that's too long for that line is cut, and the numbers aren't.
- The prompt takes the key help's place, and its cursor stays at the end. Pasted text is text there, with spaces for its line breaks. Keys that move through the list do nothing there.

### What's drawn
- On a screen of under 88 columns, the key help leaves out `down select`, to make room for `/`.
- Only the first 4 KB of a real line is kept to show.
- The outcomes past a huge line's start end its template, as a checksum such as `…3fa2c41b9d07e655`. That's seldom in the part that's drawn, so two such rows can look the same.
