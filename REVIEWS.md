# Reviews

## 2027-01-07, at 97bfa10
I ran the built program in a real terminal, and found four bugs, all in how lines are grouped.

These held:
- The filter: typing in one burst, pasting, Tab, non-ASCII text, screens down to 1 by 1, and rows that merge behind a frozen, filtered view.
- Surges, in real time, under a filter, behind a frozen view and in a muted row.
- Counting 400,000 lines through 20 rotations in mid-line, while freezing and resuming. Following a link that's pointed elsewhere, a replaced folder, and a pipe that takes the log's name.
- Size: a million templates were read in 11 s, lines of 10 MB took under 60 MB, and none of about 100 repetitive lines of 1 MB took a second.

### Bugs, worst first
In each, run with `--settle 0s` on a file that has the first line, and then append the others. `\e` is the escape byte.

**1. Some color codes aren't left out, and hide the outcome beside them.**

| First line | Then | The one row, with nothing lit |
|-|-|-|
| `\e[1mexit code\e(B\e[m 0` | `\e[1mexit code\e(B\e[m 1` | `exit code (B ___` |
| `db is \e[38:5:46monline\e[0m` | `db is \e[38:5:196moffline\e[0m` | `db is :___` |
| `GET /cart \e[38:5:46m200\e[0m` | `GET /cart \e[38:5:196m500\e[0m` | `GET ___ :___` |

`\e(B\e[m` is what `tput sgr0` prints on an xterm, and `38:5:196` is the standard form of `38;5;196`. The second line should light up in its own row, as it does with `\e[0m` or with semicolons. NOTES.md says that color codes are left out, and README.md that outcomes are never blanked. The opened row shows the remains too, as `db is :5:196moffline`.

**2. A status whose key is in camel case is blanked, so failed requests are counted with the good ones.**

    {"path":"/cart","httpStatus":200}
    {"path":"/cart","httpStatus":500}

These share the row `{"path":"___","httpStatus":___}`, and nothing lights up. The same goes for `DownstreamStatus`, `httpStatusCode`, `responseCode` and `isSuccess` (1, then 0). The second line should light up in its own row, as it does with `http_status`, `response_code` or `statusCode`. NOTES.md says that "status", "success" and other labels may be the last part of a longer word, and README.md gives no such limit.

**3. A syslog level is blanked once `daemon.info` has been seen.**

    Jan 7 10:00:00 gw daemon.info app[1]: sync
    Jan 7 10:00:00 gw daemon.err app[1]: sync
    Jan 7 10:00:00 gw daemon.crit app[1]: sync

All three share the row `___ gw ___ app[___]: sync`, and nothing lights up. Each should have its own row, and the last two should be lit, since "info", "err" and "crit" are outcomes and `daemon.info` is no ID or address. With `daemon.notice` in the first line, `daemon.err` does light up.

**4. Ordinary paths and URLs get their own rows, and light up.**

    GET /wiki/Cat 200
    GET /wiki/Moore's_law 200
    GET /wiki/Rubik's_Cube 200
    GET /css?family=Lato|Roboto 200
    GET /wiki/Apple_Inc. 200

These make five rows, and four are NEW: `GET ___'s_law 200`, `GET ___'s_Cube 200`, `GET ___|Roboto 200` and `GET ___. 200`. It's the same in an access log's quoted requests. They should share one dark row by rule 4, since they differ only in an address, and README.md gives no such limit. Each new text after an apostrophe can be another false alarm.

### For the owner to decide
I saw each of these. The first two are NOTES.md's open questions.
- **`A` puts out lights that the filter hides.** With the filter `cache`, `backup failed` came, and showed only as `1 NEW` in the top line. After `A` and removing the filter, nothing marked it.
- **`m` mutes another row while the selected one is hidden.** It took the top listed row, and so put out that row's NEW light.
- **A log that's written in place isn't followed, and there's no warning.** I padded a file with zeros, as a memory-mapped logger does, and wrote `backup failed` over the padding. It wasn't counted. When the padding was cut off, the whole file was counted again, giving 3 lines for 2.
- **A short file that's rewritten with the same text isn't counted again,** as when a job runs `echo backup failed > log` twice. NOTES.md gives this limit, and README.md says that a truncated file is always read again.
- **A result with a digit is taken for an ID, even after `status=`.** `status=9/KILL` joins `status=15/TERM`, and `status=200,12ms` joins `status=500,12ms`. So are some levels: `"level":50` joins `"level":30`, `E0107` joins `I0107`, and `WARNING/ForkPoolWorker-1` joins `INFO/ForkPoolWorker-1`. `HTTP 503` joins `HTTP 200` too.
- **Some names light up one by one.** After `user bob left`, the names Nguyễn, Trần, 민수 and राहुल each got a NEW row, though their scripts have spaces. Müller and Иван didn't.
- **A filter misses a word past a template's first 2 KB,** and says `0 of 1 row`. Only NOTES.md gives this limit.

These limits are in README.md, and earlier tickets accepted them, but they can still hide an incident or fake one:
- Failures stayed dark in `[500] GET /cart`, `GET /cart -> 500,`, `method=GET path=/ping 500`, `node sluggish`, `job-42-skipped` and `web-1 | {"msg":"db\toffline"}`.
- A burst of 90 lines stayed dark 78 s after one of 50.
- A steady row lit up as SURGE after the monitor was stopped for 65 s, and `user bob left` lit up again after 150 lines of free text.
- A log of 3 lines that was replaced by a copy with one more was counted as 7.

## 2027-01-07, at f05e42e
I ran the built program in a real terminal, looking where the review above didn't, and found four more bugs. The code hasn't changed since that review, so its four are still open.

These held:
- The opened row: scrolling, lines taller than the screen, resizing, and a merge while it's open. Drawing 100 long lines of combining marks, emoji or invalid UTF-8 stayed prompt.
- The terminal: control sequences in a line or in the log's name didn't reach it, and four signals left it restored. Ctrl and Alt keys, and a paste of 100 KB, ran no command in the list or at the prompt. Ctrl-Z at the prompt lost no line in a rotation.
- Bad options, pipes, and sending the program's output to its own log were refused.
- In nearly seven minutes of `--practice`, all four incidents lit up, and nothing else did.
- 5,000 each of UUIDs, hex and URL-safe base64 IDs, IPv4, IPv6 and MAC addresses, and Go's and systemd's durations shared one row, in each of eight kinds of line.

### Bugs, worst first
In 1, 2 and 4, run with `--settle 0s` on a file that has the first line, and then append the second.

**1. A status code is blanked when the next word only looks like a unit, so failures stay dark.**

| First line | Then | The one row, with nothing lit |
|-|-|-|
| `"GET /cart HTTP/1.1" 200 US` | `"GET /cart HTTP/1.1" 500 US` | `"GET ___" ___` |
| `GET /cart status=200 US` | `GET /cart status=500 US` | `GET ___ status=___` |
| `GET /cart status 200 bytes 13` | `GET /cart status 500 bytes 13` | `GET ___ status ___` |
| `exit code 0 second attempt` | `exit code 1 second attempt` | `exit code ___ attempt` |

`US` is the client's country, and `GB` does the same. The second line should light up in its own row, as it does with `DE`. By README.md, a number after "status", "code" or "HTTP/1.1" is a status code, and rule 3 keeps those apart.

**2. A request's status is blanked after a host whose name ends in a word such as "worker".**

    GET /cart from checkout-worker 200
    GET /cart from checkout-worker 500

These share the row `GET ___ from checkout-worker ___`, and nothing lights up. So do those with `payments-client`, `cache-node` or `upstream=api-worker` before the status. The 500 should light up in its own row by rule 3, as it does after `checkout-proxy` or `pod-1-worker`. NOTES.md says that an address, or a name with a hyphen, isn't a label.

**3. Emptying a live log with `echo > log` takes three times the log's old size in memory.**

    (yes 'cache hit' | head -c 500000000; for i in $(seq 1500); do echo cache hit; sleep .01; done) > log &
    sleep 3; tmp/main --settle 0s --tail log
    echo > log    # in another terminal, while the loop is still writing

The writer keeps its position, so the file is now a line feed, a hole of zeros and the new lines. The monitor should stay at 3 MB, as it does after `: > log`, since no long line was written. It peaked at 1.5 GB. With a log of 2 GB it peaked at 5.9 GB, and the next line, `backup failed`, took 9 s to show. Opening that row showed only � and `… and 1,999,996,127 more bytes`, where after `: > log` it shows the line. Starting without `--tail` on such a file of 1 GB took 2.9 GB. An operator does this when a big log has filled the disk, so the service's own machine could run out of memory.

**4. Some ordinary durations, IDs and addresses light up in a row of their own.**

| First line | Then | The NEW row |
|-|-|-|
| `query took 0.0012 seconds` | `query took 9.5e-05 seconds` | `query took ___ seconds` |
| `job took 23:59:58` | `job took 1 day, 0:00:04` | `job took ___, ___` |
| `cert expires in 3 days` | `cert expires in 2 months` | `cert expires in ___ months` |
| `{"id":"k3Jd8sLq0vXb2mNp7RtYwA=="}` | `{"id":"/3Jd8sLq0vXb2mNp7RtYwA=="}` | `{"id":"___"}`, beside `{"id":"___=="}` |
| `reading C:\data\a.txt` | `reading D:\data\a.txt` | `reading D:___` |
| `dial 10.0.0.1:22` | `dial [fe80::1%eth0]:22` | `dial [___]:___` |

The first two are how Python prints a duration, and one in 64 base64 IDs starts with a slash. Each pair should share a dark row by rule 4, and README.md gives no such limit.

### For the owner to decide
I saw each of these.
- **Any labeled code hides a request's bare status.** `GET /cart -> 500 code=0` joins `GET /cart -> 200 code=0`. That's README.md's rule, but it isn't among the limits that it warns of.
- **A no-break space doesn't divide words.** With one in place of the space, `web-1 offline` joins `web-1 online`, and `exit code 1` joins `exit code 0`.
- **A UTF-16 log is read as single letters, with no warning.** Its `GET /cart 500` joins its `GET /cart 200`, as `G E T ___ c a r t ___`.
- **A writer that trims its own half line has the whole log counted again,** which gave 2,001 lines for 1,001. README.md does say that a truncated file is read again.
- **Very fast rotation runs out of open files.** With a limit of 256 and three rotations a second, 246 of 300 lines were counted. The screen did say `too many files are open`.
- **Right scrolls past the end of every template.** After three presses on short ones, the rows show no text, even a NEW one, and nothing says why.
- **A folder is refused as "a pipe, a socket or a device".**
