# Log Pattern Watch
A live monitor for a log that's growing too fast to read. It collapses the lines into message templates, shows how often each occurs, and lights up the ones that it hasn't seen before, or that surge.

    practice log                        2 NEW   83,215 lines  81.1/s  15 templates
                COUNT      RATE 1 MIN  TEMPLATE, by count
    NEW             8     0.8/s      █ ___ WARN disk on ___ is full
    NEW             3     0.3/s      █ ___ INFO backup ___ failed
               32,032    31.4/s  ▃█▇▅▃ ___ INFO GET ___ 200 in ___ from ___
                2,597     1.6/s  ▃▇█▅▂ ___ INFO user ___ signed in from ___
                   92     0.0/s  ▂▅▂█  ___ INFO backup ___ succeeded

## Running it
    stet build -o tmp/logwatch
    tmp/logwatch --practice                  # a made-up shop, whose first incident comes after 35 s
    tmp/logwatch app.log                     # counts what's in the file, and then follows it
    tmp/logwatch --tail --settle 2m app.log  # only new lines, and learns for 2 minutes, not 30 s
    tmp/logwatch --surge 10 app.log          # a surge takes ten times the usual rate, not five

| Key | What it does |
|-|-|
| Up, Down, `k`, `j`, Page Up, Page Down | Selects a row |
| Home, End, `g`, `G` | Selects the first or the last row |
| Left, Right | Scrolls long templates sideways |
| `/` | Filters the rows by some text. Enter sets the filter, or removes it if nothing's typed, and Esc cancels |
| Enter | Opens the real lines behind the row |
| Tab | Switches between the latest lines and those from when the row's surge began |
| Esc | Closes them, or drops the selection and goes back to the top |
| `a`, `A` | Acknowledges the row, or every row that's listed or open |
| `m` | Mutes or unmutes the row. A muted row is dimmed at the bottom, and is still counted |
| `f` | Freezes or resumes the view. Counting goes on behind it |
| `s` | Sorts by count, by rate or by the newest template. NEW rows always come first, and then SURGE rows |
| `q` | Quits |

With nothing selected, Enter, `a` and `m` act on the top row that's listed. They do so too while a filter hides the selected row.

## How it works
**Filtering.** A filter lists only the rows whose template contains its text, in their usual order, muted ones included. The template is taken as it's drawn, with `___` for a blank, including any part that you'd have to scroll to. The letters A to Z match in either case, and no character is a wildcard. Real lines aren't searched, so a value that became a blank isn't found: `cart` doesn't find `GET ___ 502`, but `___ 502` does.

A line under the list shows the filter, as in `filter "cache": 2 of 5 rows`. The rows that it hides are still counted and still light up, and the top line includes them. `A` acknowledges the rows that are listed, on the screen or scrolled off it, and the one that's open. A hidden row keeps its light. A frozen view goes by its frozen list.

**Surges.** Each row is tested at the end of every second, once settling in is over and the watch is 20 seconds old. It passes if its last ten seconds have
- at least 20 lines,
- at least five times its usual rate, which is its average over the 300 seconds before those ten, or as many of them as the watch has had, and
- at least twice the lines of any ten seconds that ended 45 to 300 seconds ago, so that a job that runs each minute doesn't keep lighting up.

Lines that were already in the file play no part. `--surge N` puts a whole number from 2 to 1,000 in place of five, and `--surge off` turns the test off.

A surge begins when a row passes and isn't already in one, and is over once the row has failed 30 tests running. Its beginning lights the row as SURGE, unless it's muted, until `a`, `A` or `m` acknowledges it. A row that's also NEW shows as NEW, and one acknowledgment clears both. Enter tells of the row's latest surge, lit or not, as in `surged 2m 48s ago, peak 21.0/s, usually 1.0/s`. Testing goes on behind a frozen view. A merged row has the sum of its parts' histories, and tells of the surge that began last.

The test has limits. A very slow rise can stay dark, since the usual rate rises with it. So can an early repeat, within five minutes of a burst that was over half its size. Lines are timed by when they're read, so those that are read late, in a lump, can pass for a surge, as after Ctrl-Z, a long backlog or a writer that buffers.

**Likeness.** IDs, addresses, dates, durations and other numbers are blanked at once. Outcomes are never blanked: those are words such as "failed", "not" and "ERROR", status codes, and any word that follows `status=`. A name after a word such as "user" becomes a blank when a second one is seen. Any other word takes four variants, and then only if most of the words are shared. The vocabulary is English, and is in src/vocabulary.stet.

A line that matches no template exactly is compared with the 100 latest rows that have the same punctuation and outcomes. So after a flood of free text, even a line that's been seen, such as `user bob left`, can light up again in a row of its own.

**New words at a name or a blank.** A word of eight or more letters from a to z that starts with "un", in lower case, capitalized or in capitals, is an outcome wherever "offline" is. So `node unresponsive` lights up, and so does `user Underwood`. Any other word that isn't a known outcome stays dark there: `replica lag is enormous` joins `replica lag is ___`, and `node sluggish` joins `node responsive`.

**Status codes.** A status code is an outcome, and any other number is a changing part, so `errors=0` and `errors=5` share a row. A path is an address, so `GET /cart` and `GET /orders/7` do too. A number of up to three digits is a status code after a word such as "status", "code", "exit" or "HTTP/1.1", or right after a request such as `GET /cart`, unless a unit such as "ms" or "bytes" comes next.

A request line has GET, HEAD, POST, PUT, PATCH, DELETE or OPTIONS followed by a path or a URL, quoted or not, with only punctuation between them. So `GET | /ping` is one, and `TRACE /ping`, `CONNECT db:443` and `method=GET path=/ping` aren't. If it has no status code in those places, its status code is the first whole number from 100 to 599 that
- has white space, or an end of the line, on each side,
- has no unit after it, such as "ms" or "bytes", and
- doesn't come straight after a word that labels an ID, such as "request" or "user", or after such a word and `:` or `=`. So `user: 200` is an ID, and `user | 200` isn't.

That rule has two limits. A request line with some other bare number from 100 to 599 ahead of its status is split by that number, and its real status is a blank. A status in any other form, such as `[500] GET /cart`, `GET /cart -> 500,` or `{"log":"500 GET /cart"}`, is a blank too, so those failures are counted with the good requests.

In a request line, a whole number from 100 to 599 that follows a label such as "status", "code" or "HTTP/1.1" is a status code whatever word comes after it, except "ms" in lower case. So `"GET /cart HTTP/1.1" 500 US` and `GET /cart status 500 bytes 13` keep their 500. The limit is that a real size or duration there is taken for a status too, so `"GET /cart HTTP/1.1" 512 bytes` gets its own row, and a bare status after it is a blank. A number is still a quantity if it has a unit and no label, as in `GET /cart 500 US`, if its unit touches it, or if its line has no request, as in `last status 240 seconds ago`.

**Results that are numbers.** These are outcomes too: 0 or 1 as the value of the key "success", a whole number of up to five digits as the value of the key "status", and a number after "exited with" that would be one after "exit". A key may be in either case, comes before `=` or `:`, and may be quoted, as may its value. `success=17` and `code=4821` are blanks.

**Longer labels.** "status", "code" and "success" label a value at the end of a longer word too, after punctuation or with a capital letter: `http_status`, `httpStatus`, `HTTPStatus`, `responseCode` and `isSuccess` are labels, and `barcode` isn't. The limit is that `countryCode` is one as well, just as `country_code` is. So `countryCode=44` gets its own row, and counts as a request's status code, which leaves the bare 500 of `GET /cart -> 500 countryCode=44` a blank.

**Outcomes inside an ID or an address.** The short words "ok" and "up", in either case, aren't outcomes when they're only a part of an ID or an address, as in `V1St-ok_jd`, `/sign-up` or `user up-north`. Everywhere else they are, as in `link 7 up` and `backup_ok`. They also count as the last part of a name that has no digit, dot or slash, even after a label, so `job sync_ok` and `user pick-up` get their own rows. Longer words such as "failed", "done" and "not" still count inside an ID or an address, as in `job-42-failed`. So an ID or an address that spells one of those gets its own row. Words for a state, such as "skipped" and "offline", count only as a field of their own, as in `web-1:offline`. After a hyphen they're part of the ID, so `job-42-skipped` shares a row with `job-42-complete`.

Any outcome word counts when it ends an ID, an address or a path and comes straight after a colon, or after three or more dots, as in `/dev/sda:offline` and `disk1...corrupt`. So `/v1/jobs:start` gets its own row too. That doesn't go for a URL's query, or for an IPv6 address such as `fe80::dead`.

Any term with a digit in it is taken for an ID. One that has no digit and no label is taken for a word. With a label or without, its "ok" or "up" is ignored if it's long and strewn with capitals. About one in a million random IDs of 21 characters still gets its own row for such a part.

**Escapes.** A line is JSON if its first character, after any white space, is `{`. In such a line, `\n`, `\r`, `\t`, `\"`, `\/`, `\\`, and `\u` with four hex digits are read as the characters that they stand for, once, from left to right. A surrogate pair is one character, and half a pair stays as written. After that, in any line, `\n` or `\r\n` straight before a double quote is white space. The line is judged that way, so Docker's `{"log":"GET /cart 500\n"}` has the template `{"log":"GET ___ 500 "}`. An escaped line feed never ends a line, and the real lines show their escapes as written.

Every other backslash is taken for a part of a Windows path, so an outcome that touches it can be blanked and stay dark. That goes for `msg="db\toffline"` and `msg="offline\n\n"`, and for JSON that has something before its brace, as in `web-1 | {"msg":"db\toffline"}`. The other way around, a quoted path that ends in `\n`, such as `"logs\n"`, loses that ending and may get a row of its own.

**Huge lines.** A line of up to 64 KB is judged whole. A longer one's row depends on its start, and on which outcomes occur in the rest, in any order and however often. Other words in the rest don't count. The start is its first 65,536 words, marks and blanks, or 512 KB of them if that comes first, and in that case a longer name can move the cut and cost a row. A single word, ID or address of over 192 KB is judged by its two ends, and by which of the outcome words that count inside an ID occur in it.

A line of 10 MB or more takes at most ten times its size in memory. The keys and the screen wait while it's scanned, for about a second for each 10 MB. An unfinished line is held in memory until its line feed comes.

**History.** Each row keeps its count, five or six minutes of activity and its last 100 lines. One that has surged also keeps its latest surge, with the lines that it had when that began. The rate is over the last 10 seconds. Templates are never forgotten, and nothing is saved between runs.

**A replaced file.** The log is followed by its name. A file that takes the name is read from its start, and the old one is read until it's been quiet for five minutes. A replacement is a new log, even if it starts with the old one's lines, so a log that's kept up to date by rsync is counted again at each copy. So is a rotated file that's overwritten, as by `shred`. A truncated file is read again from its start, even if it has already grown back.

Zero bytes at the start of any line are no part of it, however many there are. They aren't shown and take no memory, and a line of nothing else is a blank line. So the hole that `echo > app.log` leaves, when the writer keeps its position, is harmless. Zero bytes after other text are part of their line, so the hole after a `printf x > app.log` makes a huge one.

**Speed.** On one test machine it read about 150,000 lines a second, in 4 MB of memory. A log of free text, where every line is its own template, took 1.3 KB for each. With 100,000 rows, a key took under 0.2 s, and a filter added little to that. Setting one searches every template, which took 0.1 s for as many JSON rows, and 0.7 s for templates of 2 KB. When each of 100,000 rows had had a line every second for five minutes, they took 3.3 GB, and freezing took up to a second. Lines of 10 MB took 40 to 60 MB if they were JSON, and up to 80 MB if they weren't UTF-8. Each row of such lines can keep several MB for good.

## What's proved
**Counting**
- Cutting the input into lines leaves out the zero bytes at each line's start, and never keeps them for a later read. It loses and repeats no other byte, and never passes on half a line. Whatever is read is taken in once.
- Each line that's taken in adds exactly one to the total, frozen or not, and the rows' counts always add up to that total.
- A line is counted in one row, whose template fits it and always will. That row gains just this line and those of any rows that merge into it, and no other row changes.

Two steps that every rule here relies on are only tested: reading the right bytes from a growing, truncated or rotated file, and handing each line's whole text on to be counted.

**Outcomes**
- Lines share a row only if the same outcomes were found in them, in the same places. In a huge line, only the places in its start count.
- A line with the word "failed" never shares a row with a line that doesn't contain it anywhere, however long they are. The same goes for "succeeded". That's proved where the word is in lower case, capitalized or in capitals, and stands by itself, with at most one of `.:,;` after it. Both lines are taken with their escapes read and their color codes left out.

Finding any other outcome is only tested, and one that's missed can be counted with the good lines and stay dark. That goes for `[failed]` and `job-42-failed`, the other outcome words, status codes, results that are numbers, and the checksum that stands for those past a huge line's start. Telling which lines are JSON, reading escapes and taking out color codes are only tested too, though it's proved that no escape is read in a line that isn't JSON and has no `\n"`.

**NEW lights**
- After settling in, a line lights up its row as NEW unless it's familiar. A familiar line leaves a dark row dark, unless that row merges with a lit one.
- Nothing lights up as NEW while settling in, or for a line that was already in the file. Telling which lines those are is only tested.
- A line can only be familiar if some row differs from it in nothing but names and blanks. It always is if it matches a row's template exactly, however old the row is. It also is if it differs only that way from a row that it's compared with, and they share most of their words. That it's compared with the 100 latest is only tested.

**SURGE lights**
- A surge lights its row exactly when it begins while the row isn't muted. Surges change no count or template, put out no light, and mute or unmute no row. A line or a merge never makes a row SURGE unless a part of it was.
- Whenever a row is put to the surge test, a surge begins exactly if it passes and hasn't in the 30 seconds before. No second comes due for that test twice, while settling in, or before the watch is 20 seconds old.
- A row passes only if its history shows at least 20 lines in ten seconds, and more than its usual rate.

It isn't proved that a real surge is noticed. That a busy row passes, the factor of five, the rule on repeats, keeping the history, and that no second is skipped are only tested, against a slow model.

**Acknowledging and muting**
- No line or merge puts a light out, or mutes a row.
- `a` and `m` change only the row that they act on, and `A` only puts out lights. They keep the selection, and every row's count and template.
- A light that comes on behind a frozen view stays on, whatever you acknowledge or mute there. A row behind that view is lit only if it has lit up since or a part of it is shown lit, and it's never muted while it's shown unmuted. That muting in a frozen view lasts after it's resumed is only tested.

**The view**
- New lines, surges, the clock, sorting and freezing don't change which row is selected. It's still found in the list after a merge, unless a filter hides it.
- Sorting puts each row in the order once, with the NEW ones first, and then the SURGE ones.
- New lines, surges and the clock don't change a frozen view's rows or their order.

**Filtering**
- Setting or removing a filter changes no count, template, light or selection. The rules on counting hold with any filter.
- A filter only leaves rows out, and keeps the rest in their order. Which rows it lists is only tested, including that it keeps up with their templates, and that every row is listed when there's no filter.
- `a`, `A` and `m` never change a row that the filter hides, unless it's open. `A` does put out the light of each row that's listed or open.
- While the prompt is open over the list, no key runs one of the monitor's commands: only the prompt, the filter and the list's scrolling can change. Ctrl-C and Ctrl-Z are the terminal library's, and still work.

**Crashes**
- Scanning and counting any lines comes to an end, and can't panic. Its time and memory are only tested, on lines of up to 11 MB.
- No index, sum or conversion in the rest of the program's own code can fail either. The libraries that read the file and draw the screen aren't covered.
- Both rules assume that counts of lines and bytes stay under 2^56, and that the system's timer never goes back. Those are checked at run time. Neither covers running out of memory, which a line of gigabytes or an endless flood of new templates can cause.

The rest is only tested: what's taken for an ID, an address or a duration, and so which lines are grouped together; the rates; what a row tells of its surge, and which surge a merged row has; the order of the rows, beyond their lights; the real lines that are kept; which key does what; and all that's drawn, including that a log's control characters don't reach the terminal.
