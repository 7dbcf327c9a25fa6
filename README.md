# Log Pattern Watch
Log Pattern Watch is a terminal program for an operator whose log is growing too fast to read. It collapses the lines into message templates, and shows each template in a row with its count and its recent rate.

A template has a blank, `___`, for each part that changes, such as an ID. It keeps each *outcome*, which is a word or a number that says how something went, such as "failed" or 503. Once the monitor has settled in, a row lights up as NEW for a message that it hasn't seen before, or as SURGE for one that suddenly comes much faster. The light stays on until you acknowledge it.

## Running it
Run these commands from the top of the project. They build the monitor and start it on a small log, in which a backup fails three seconds later.

    stet build -o tmp/logwatch
    printf 'backup 1 succeeded\nbackup 2 succeeded\n' > tmp/app.log
    (sleep 3; echo 'backup 3 failed' >> tmp/app.log) &
    tmp/logwatch --settle 0s tmp/app.log

The two good backups share a row, and the failure lights up in its own. Your rates may differ. Press `a` to acknowledge it, and `q` to quit.

    tmp/app.log                                  1 NEW   3 lines  0.2/s  2 templates
                COUNT      RATE 1 MIN  TEMPLATE, by count
    NEW             1     0.2/s      █ backup ___ failed
                    2     0.0/s        backup ___ succeeded

The monitor counts the lines that are already in the file, and then follows it. To try a busier log, run `tmp/logwatch --practice`.

| Option | What it does |
|-|-|
| `--practice` | Watches the made-up log of a shop in place of a file. Its first incident comes after 35 seconds. |
| `--tail` | Skips the lines that are already in the file. |
| `--settle 2m` | Sets how long the monitor learns before anything lights up. The default is 30 seconds. |
| `--surge 10` | Sets how many times its usual rate a row has to reach, from 2 to 1,000. The default is 5, and `off` turns surges off. |

| Key | What it does |
|-|-|
| Up, Down, `k`, `j`, Page Up, Page Down | Selects a row. |
| Home, End, `g`, `G` | Selects the first or the last row. |
| Left, Right | Scrolls long templates sideways. |
| `/` | Filters the rows by some text. Enter sets the filter, or removes it if nothing's typed, and Esc cancels. |
| Enter | Opens the real lines behind the row. |
| Tab | Switches between the latest lines and those from when the row's surge began. |
| Esc | Closes the real lines. In the list, it drops the selection and goes back to the top, and leaves any filter. |
| `a` | Acknowledges the row. |
| `A` | Acknowledges every row that's listed, on the screen or scrolled off it, and the one that's open. |
| `m` | Mutes or unmutes the row. Muting acknowledges it too. A muted row is dimmed at the bottom, and is still counted. |
| `f` | Freezes or resumes the view. Counting goes on behind it. |
| `s` | Sorts by count, by rate or by the newest template. NEW rows always come first, and then SURGE rows. |
| `q` | Quits. |

If nothing is selected, or a filter hides the selected row, Enter, `a` and `m` act on the top row that's listed.

## What's proved and what's only tested
`stet prove` proves the statements in these lists for every input, and `stet test --scripts` runs the tests. In short, it's proved that each line that's taken in is counted once, that a line with the word "failed" by itself never shares a row with a line that lacks it, and that a light stays on until you put it out. Which words count as IDs or as other outcomes is only tested, and it has [limits](#limits).

**Counting**
- Cutting the input into lines leaves out the zero bytes at each line's start, and never keeps them for a later read. It loses and repeats no other byte, and never passes on half a line. Whatever is read is taken in once.
- Each line that's taken in adds exactly one to the total, frozen or not, and the rows' counts always add up to that total.
- A line is counted in one row, whose template fits it and always will. That row gains just this line and those of any rows that merge into it, and no other row changes.

Two steps that every rule here relies on are only tested: reading the right bytes from a growing, truncated or rotated file, and handing each line's whole text on to be counted.

**Outcomes**
- Lines share a row only if the same outcomes were found in them, in the same places. In a huge line, only the places in its start count.
- A line with the word "failed" never shares a row with a line that doesn't contain it anywhere, however long they are. The same goes for "succeeded". That's proved where the word is in lower case, capitalized or in capitals, and stands by itself, with at most one of `.:,;` after it. Both lines are taken with their escapes read and their color codes left out.

Finding any other outcome is only tested, and one that's missed can be counted with the good lines and stay dark. That goes for `[failed]` and `job-42-failed`, the other outcome words, status codes, results that are numbers, and the checksum that stands for those past a huge line's start. Telling which lines are JSON, reading escapes and taking out color codes are only tested too, though it's proved that no escape is read in a line that isn't JSON and has no `\n"`.

**NEW lights**
- After settling in, a line lights up its row as NEW unless it's familiar. A familiar line leaves a dark row dark, unless that row merges with a lit one.
- Nothing lights up as NEW while settling in, or for a line that was already in the file. Telling which lines those are is only tested.
- A line can only be familiar if some row differs from it in nothing but names and blanks. It always is if it matches a row's template exactly, however old the row is. It also is if it differs only that way from a row that it's compared with, and they share most of their words. That it's compared with the 100 latest is only tested.

**SURGE lights**
- A surge lights its row exactly when it begins while the row isn't muted. Surges change no count or template, put out no light, and mute or unmute no row. A line or a merge never makes a row SURGE unless a part of it was.
- Whenever a row is put to the surge test, a surge begins exactly if it passes and hasn't in the 30 seconds before. No second comes due for that test twice, while settling in, or before the watch is 20 seconds old.
- A row passes only if its history shows at least 20 lines in ten seconds, and more than its usual rate.

It isn't proved that a real surge is noticed. That a busy row passes, the factor of five, the rule on repeats, keeping the history, and that no second is skipped are only tested, against a slow model.

**Acknowledging and muting**
- No line or merge puts a light out, or mutes a row.
- `a` and `m` change only the row that they act on, and `A` only puts out lights. They keep the selection, and every row's count and template.
- A light that comes on behind a frozen view stays on, whatever you acknowledge or mute there. A row behind that view is lit only if it has lit up since or a part of it is shown lit, and it's never muted while it's shown unmuted. That muting in a frozen view lasts after it's resumed is only tested.

**The view**
- New lines, surges, the clock, sorting and freezing don't change which row is selected. It's still found in the list after a merge, unless a filter hides it.
- Sorting puts each row in the order once, with the NEW ones first, and then the SURGE ones.
- New lines, surges and the clock don't change a frozen view's rows or their order.

**Filtering**
- Setting or removing a filter changes no count, template, light or selection. The rules on counting hold with any filter.
- A filter only leaves rows out, and keeps the rest in their order. Which rows it lists is only tested, including that it keeps up with their templates, and that every row is listed when there's no filter.
- `a`, `A` and `m` never change a row that the filter hides, unless it's open. `A` does put out the light of each row that's listed or open.
- While the prompt is open over the list, no key runs one of the monitor's commands: only the prompt, the filter and the list's scrolling can change. Ctrl-C and Ctrl-Z are the terminal library's, and still work.

**Crashes**
- Scanning and counting any lines comes to an end, and can't panic. Its time and memory are only tested, on lines of up to 11 MB.
- No index, sum or conversion in the rest of the program's own code can fail either. The libraries that read the file and draw the screen aren't covered.
- Both rules assume that counts of lines and bytes stay under 2^56, and that the system's timer never goes back. Those are checked at run time. Neither covers running out of memory, which a line of gigabytes or an endless flood of new templates can cause.

Everything else is only tested. That includes what's taken for an ID, an address or a duration, and so which lines are grouped together. It also includes the rates, what a row tells of its surge, which surge a merged row has, the order of the rows beyond their lights, the real lines that are kept, which key does what, and all that's drawn, including that a log's control characters don't reach the terminal.

## The rules
NOTES.md has the finer points.

### Which lines share a row
IDs, addresses, dates, durations and other numbers are blanked at once, so `errors=0` and `errors=5` share a row. A path is an address, so `GET /cart` and `GET /orders/7` do too. Any term with a digit in it is taken for an ID, and one that has no digit and no label is taken for a word.

A name after a word such as "user" becomes a blank when a second one is seen. Any other word takes four variants, and then only if most of the words are shared. A line that matches no template exactly is compared with the 100 latest rows that have the same punctuation and outcomes.

An outcome that's been found is never blanked. The next two sections say which words and numbers are outcomes.

### Outcome words
The outcome words are English, and src/vocabulary.stet lists them. They include "failed", "not" and "ERROR", words for a state such as "skipped" and "offline", and any word that follows `status=`. A word of eight or more letters from a to z that starts with "un", in lower case, capitalized or in capitals, counts as a state. So `node unresponsive` lights up.

Inside an ID or an address, it depends on the word:
- A word such as "failed", "done" or "not" counts anywhere, as in `job-42-failed`.
- A state counts only as a field of its own, as in `web-1:offline`.
- The short words "ok" and "up", in either case, don't count, as in `V1St-ok_jd`, `/sign-up` or `user up-north`. Nor do they in a term that's long and strewn with capitals. They do count everywhere else, as in `link 7 up` and `backup_ok`, and as the last part of a name that has no digit, dot or slash, as in `job sync_ok`.
- Any outcome word counts if it ends the ID or the address and comes straight after a colon, or after three or more dots, as in `/dev/sda:offline` and `disk1...corrupt`. That doesn't go for a URL's query, or for an IPv6 address such as `fe80::dead`.

### Status codes
A *request line* has GET, HEAD, POST, PUT, PATCH, DELETE or OPTIONS followed by a path or a URL, quoted or not, with only punctuation between them. So `GET | /ping` is one, and `TRACE /ping`, `CONNECT db:443` and `method=GET path=/ping` aren't.

A number is an outcome in three cases:
1. **It's a status code.** It has up to three digits and follows a label such as "status", "code", "exit", "exited with" or "HTTP/1.1", or it has three and comes right after a request such as `GET /cart`.
2. **It's a result.** It's 0 or 1 as the value of the key "success", or a whole number of up to five digits as the value of the key "status". A key may be in either case, comes before `=` or `:`, and may be quoted, as may its value. So `success=17` and `code=4821` are blanks.
3. **It's a request's bare status.** In a request line that has no status code, that's the first whole number from 100 to 599 that has white space, or an end of the line, on each side. It can't come straight after a word that labels an ID, such as "request" or "user", or after such a word and `:` or `=`. So `user: 200` is an ID, and `user | 200` isn't.

In each case, a number that has a unit after it, such as "ms" or "bytes", is a quantity, and so a blank. The one exception is a labeled number from 100 to 599 in a request line, which is kept before any separate word but "ms" in lower case. So `"GET /cart HTTP/1.1" 500 US` and `GET /cart status 500 bytes 13` keep their 500, and `GET /cart status 500us` and `last status 240 seconds ago` have only quantities.

The labels "status", "code" and "success" may end a longer word, after punctuation or with a capital letter. So `http_status`, `httpStatus`, `HTTPStatus`, `responseCode` and `isSuccess` are labels, and `barcode` isn't.

### Escapes
A line is JSON if its first character, after any white space, is `{`. In such a line, `\n`, `\r`, `\t`, `\"`, `\/`, `\\`, and `\u` with four hex digits are read as the characters that they stand for, once, from left to right. A surrogate pair is one character, and half a pair stays as written. After that, in any line, `\n` or `\r\n` straight before a double quote is white space. Every other backslash is taken for a part of a Windows path.

The line is judged that way, so Docker's `{"log":"GET /cart 500\n"}` has the template `{"log":"GET ___ 500 "}`. An escaped line feed never ends a line, and the real lines show their escapes as written.

### Huge lines
A line of up to 64 KB is judged whole. A longer one's row depends on its start, and on which outcomes occur in the rest, in any order and however often. The start is its first 65,536 words, marks and blanks, or 512 KB of them if that comes first. A single word, ID or address of over 192 KB is judged by its two ends, and by which of the outcome words that count inside an ID occur in it.

### Surges
Each row is tested at the end of every second, once settling in is over and the watch is 20 seconds old, even behind a frozen view. Lines that were already in the file play no part. A row passes if its last ten seconds have
- at least 20 lines,
- at least five times its usual rate, which is its average over the 300 seconds before those ten, or as many of them as the watch has had, and
- at least twice the lines of any ten seconds that ended 45 to 300 seconds ago, so that a job that runs each minute doesn't keep lighting up.

A surge begins when a row passes and isn't already in one, and is over once the row has failed 30 tests running. Its beginning lights the row, unless that's muted. A row that's also NEW shows as NEW, and one acknowledgment clears both.

Enter tells of the row's latest surge, lit or not, as in `surged 2m 48s ago, peak 21.0/s, usually 1.0/s`. A merged row has the sum of its parts' histories, and tells of the surge that began last.

### Filtering
A filter lists only the rows whose template contains its text, in their usual order, muted ones included. The template is taken as it's drawn, with `___` for a blank, including any part that you'd have to scroll to. The letters A to Z match in either case, and no character is a wildcard. Real lines aren't searched, so `cart` doesn't find `GET ___ 502`, but `___ 502` does.

A line under the list shows the filter, as in `filter "cache": 2 of 5 rows`. The rows that it hides are still counted and still light up, and the top line includes them.

### Following the log
The log is followed by its name. A file that takes the name is read from its start, and the old one is read until it's been quiet for five minutes. A file that's seen to have been truncated is read again from its start, even if it has already grown back.

Zero bytes at the start of a line are no part of it, however many there are. They aren't shown and take no memory, and a line of nothing else is a blank line. So the hole that `echo > app.log` leaves, when the writer keeps its position, is harmless.

### History
Each row keeps its count, five or six minutes of activity and its last 100 lines. One that has surged also keeps its latest surge, with the lines that it had when that began. The rate is over the last 10 seconds. Templates are never forgotten, and nothing is saved between runs.

## Limits

### Failures that stay dark
- A word that isn't a known outcome is lost at a name or a blank. `node sluggish` joins `node responsive`, and `replica lag is enormous` joins `replica lag is ___`.
- A state after a hyphen is a part of its ID, so `job-42-skipped` joins `job-42-complete`.
- `daemon.info` passes for a host, so `daemon.err` joins it.
- Levels and results in other forms are blanks, such as `"level":50`, `E0107`, `HTTP 503` and `status=9/KILL`.
- A request's status is a blank if it has no label and touches punctuation, as in `[500] GET /cart`, `GET /cart -> 500,` and `{"log":"500 GET /cart"}`.
- A bare status is a blank after a name that ends like an ID's label, such as `checkout-worker`. It's also a blank if another bare number from 100 to 599 comes first, or if the line has any labeled code, such as `code=0` or `countryCode=44`.
- A word can pass for a unit, which hides the number in `GET /cart 500 US` and `exit code 1 second attempt`.
- An outcome that touches an escape that isn't read can be blanked. That goes for `msg="db\toffline"` and `msg="offline\n\n"`, and for JSON that has something before its brace, as in `web-1 | {"msg":"db\toffline"}`.
- A no-break space doesn't divide words, so with one, `web-1 offline` joins `web-1 online`.
- A UTF-16 log is read as single letters, with no warning, so its status codes are lost.
- A very slow rise may never be a surge, since the usual rate rises with it. Nor may a repeat that comes within five minutes of a burst of over half its size.

### False lights
- An ID, an address or a name that spells an outcome gets its own row, as in `/v1/jobs:start`, `user pick-up` and `user Underwood`. About one in a million random IDs of 21 characters gets one for an "ok" or "up".
- A number that passes for a status splits its row, as in `countryCode=44`, `"GET /cart HTTP/1.1" 512 bytes` and `shelf 301 GET /cart -> 200`.
- Some punctuation ends a path early, as in `/wiki/Moore's_law` and `/css?family=Lato|Roboto`. A quoted path such as `"logs\n"` loses its ending.
- Some durations aren't blanked whole, such as `9.5e-05 seconds` and `2 months`.
- The `==` that pads a base64 ID stays in the template unless the ID starts with a slash, so such IDs take two rows.
- A drive letter isn't a part of its path, so `D:\data` doesn't join `C:\data`.
- Some names light up one by one, such as Nguyễn and 민수.
- A flood of free text can push a row out of the 100 latest, so that a line such as `user bob left` lights up again.
- If a huge line's start is cut at 512 KB, a longer name can move the cut and cost a row.
- Lines are timed by when they're read, and not by their timestamps. So those that are read in a lump can pass for a surge, as after Ctrl-Z, a long backlog or a writer that buffers.

### Lines that are missed or counted again
- A log that's written in place, as by a memory-mapped logger, isn't followed, and there's no warning.
- A truncation is noticed by the 1 KB before the reading position. So a log that's rewritten with the same text isn't counted again, as when a job runs `echo backup failed > log` twice.
- A log whose writer trims its end, even by half a line, can be counted again from its start.
- A replacement is a new log, even if it starts with the old one's lines. So a log that's kept up to date by rsync is counted again at each copy, and so is a rotated file that's overwritten, as by `shred`.
- Each rotated file stays open for five minutes, so very fast rotation can run out of open files and miss lines.

### The screen
- Only the first 2 KB of a template is drawn, and a filter finds nothing past that.
- Right scrolls past the end of every template, which leaves the rows with no text until you press Left.

### Time and memory
On one test machine, the monitor read about 150,000 lines a second in 4 MB of memory. A log of free text, where every line is its own template, took 1.3 KB for each.

With 100,000 rows, a key took under 0.2 s, and a filter added little to that. Setting one searches every template, which took 0.1 s for as many JSON rows, and 0.7 s for templates of 2 KB. When each of 100,000 rows had had a line every second for five minutes, they took 3.3 GB, and freezing took up to a second.

A line of 10 MB or more takes at most ten times its size in memory. Lines of 10 MB took 40 to 60 MB if they were JSON, and up to 80 MB if they weren't UTF-8, and each row of such lines can keep several MB for good. The keys and the screen wait while one is scanned, for about a second for each 10 MB.

An unfinished line is held in memory until its line feed comes. Zero bytes after other text are a part of their line, so the hole after a `printf x > app.log` makes a huge one.
