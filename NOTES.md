# Notes

## Open questions
- **Is a status code an ID or an outcome?** It's taken as an outcome, so `status=200` and `status=500` get separate rows. Any other number is a changing part, so `errors=0` and `errors=5` share one.
- **Is a path an address?** It's taken as one, so `GET /cart` and `GET /orders/7` share a row.
- **Do the lines that are already in the file count?** They do. They're taken as familiar, and stay out of the rates.

## Rules that must always hold
1. Every complete line is counted exactly once, even while the view is frozen, templates merge or the file is rotated. Half a line isn't counted.
2. "backup succeeded" and "backup failed" never share a row, however many other words they have in common.
3. Lines that differ only in an ID, an address or a duration share a row.
4. The row that I selected stays selected as the rankings shift. If it merges, the merged row is selected.
5. After settling in, an unfamiliar message lights up, and stays lit until I acknowledge it.
6. A frozen view doesn't change unless I change it.
7. Nothing in the log can crash the monitor or send commands to my terminal.
