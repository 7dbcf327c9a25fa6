# Reviews

## 2027-01-07, at 97bfa10
I ran the built program in a real terminal, and found four bugs, all in how lines are grouped.

These held:
- The filter: typing in one burst, pasting, Tab, non-ASCII text, screens down to 1 by 1, and rows that merge behind a frozen, filtered view.
- Surges, in real time, under a filter, behind a frozen view and in a muted row.
- Counting 400,000 lines through 20 rotations in mid-line, while freezing and resuming. Following a link that's pointed elsewhere, a replaced folder, and a pipe that takes the log's name.
- Size: a million templates were read in 11 s, lines of 10 MB took under 60 MB, and none of about 100 repetitive lines of 1 MB took a second.

### Bugs, worst first
In each, run with `--settle 0s` on a file that has the first line, and then append the others. `\e` is the escape byte.

**1. Some color codes aren't left out, and hide the outcome beside them.**

| First line | Then | The one row, with nothing lit |
|-|-|-|
| `\e[1mexit code\e(B\e[m 0` | `\e[1mexit code\e(B\e[m 1` | `exit code (B ___` |
| `db is \e[38:5:46monline\e[0m` | `db is \e[38:5:196moffline\e[0m` | `db is :___` |
| `GET /cart \e[38:5:46m200\e[0m` | `GET /cart \e[38:5:196m500\e[0m` | `GET ___ :___` |

`\e(B\e[m` is what `tput sgr0` prints on an xterm, and `38:5:196` is the standard form of `38;5;196`. The second line should light up in its own row, as it does with `\e[0m` or with semicolons. NOTES.md says that color codes are left out, and README.md that outcomes are never blanked. The opened row shows the remains too, as `db is :5:196moffline`.

**2. A status whose key is in camel case is blanked, so failed requests are counted with the good ones.**

    {"path":"/cart","httpStatus":200}
    {"path":"/cart","httpStatus":500}

These share the row `{"path":"___","httpStatus":___}`, and nothing lights up. The same goes for `DownstreamStatus`, `httpStatusCode`, `responseCode` and `isSuccess` (1, then 0). The second line should light up in its own row, as it does with `http_status`, `response_code` or `statusCode`. NOTES.md says that "status", "success" and other labels may be the last part of a longer word, and README.md gives no such limit.

**3. A syslog level is blanked once `daemon.info` has been seen.**

    Jan 7 10:00:00 gw daemon.info app[1]: sync
    Jan 7 10:00:00 gw daemon.err app[1]: sync
    Jan 7 10:00:00 gw daemon.crit app[1]: sync

All three share the row `___ gw ___ app[___]: sync`, and nothing lights up. Each should have its own row, and the last two should be lit, since "info", "err" and "crit" are outcomes and `daemon.info` is no ID or address. With `daemon.notice` in the first line, `daemon.err` does light up.

**4. Ordinary paths and URLs get their own rows, and light up.**

    GET /wiki/Cat 200
    GET /wiki/Moore's_law 200
    GET /wiki/Rubik's_Cube 200
    GET /css?family=Lato|Roboto 200
    GET /wiki/Apple_Inc. 200

These make five rows, and four are NEW: `GET ___'s_law 200`, `GET ___'s_Cube 200`, `GET ___|Roboto 200` and `GET ___. 200`. It's the same in an access log's quoted requests. They should share one dark row by rule 4, since they differ only in an address, and README.md gives no such limit. Each new text after an apostrophe can be another false alarm.

### For the owner to decide
I saw each of these. The first two are NOTES.md's open questions.
- **`A` puts out lights that the filter hides.** With the filter `cache`, `backup failed` came, and showed only as `1 NEW` in the top line. After `A` and removing the filter, nothing marked it.
- **`m` mutes another row while the selected one is hidden.** It took the top listed row, and so put out that row's NEW light.
- **A log that's written in place isn't followed, and there's no warning.** I padded a file with zeros, as a memory-mapped logger does, and wrote `backup failed` over the padding. It wasn't counted. When the padding was cut off, the whole file was counted again, giving 3 lines for 2.
- **A short file that's rewritten with the same text isn't counted again,** as when a job runs `echo backup failed > log` twice. NOTES.md gives this limit, and README.md says that a truncated file is always read again.
- **A result with a digit is taken for an ID, even after `status=`.** `status=9/KILL` joins `status=15/TERM`, and `status=200,12ms` joins `status=500,12ms`. So are some levels: `"level":50` joins `"level":30`, `E0107` joins `I0107`, and `WARNING/ForkPoolWorker-1` joins `INFO/ForkPoolWorker-1`. `HTTP 503` joins `HTTP 200` too.
- **Some names light up one by one.** After `user bob left`, the names Nguyễn, Trần, 민수 and राहुल each got a NEW row, though their scripts have spaces. Müller and Иван didn't.
- **A filter misses a word past a template's first 2 KB,** and says `0 of 1 row`. Only NOTES.md gives this limit.

These limits are in README.md, and earlier tickets accepted them, but they can still hide an incident or fake one:
- Failures stayed dark in `[500] GET /cart`, `GET /cart -> 500,`, `method=GET path=/ping 500`, `node sluggish`, `job-42-skipped` and `web-1 | {"msg":"db\toffline"}`.
- A burst of 90 lines stayed dark 78 s after one of 50.
- A steady row lit up as SURGE after the monitor was stopped for 65 s, and `user bob left` lit up again after 150 lines of free text.
- A log of 3 lines that was replaced by a copy with one more was counted as 7.
