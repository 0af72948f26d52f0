# Reviews

## 2027-01-09, at dd5850e (after `--night`)
One bug. Below, the sun rises at 06:00 and sets at 18:00, and runs use `--night --table`.

### Bug: a lion with 30 of its 31 visits by night is called 33% by night, with no warning
- **Input.** One camera works for 60 days from 2026-07-01 00:00. It's off from 12:00 to 12:15 each day for a change of card, except on the first. A lion comes at 22:00 on each of the first 30 days, and once by day, at 12:06 on the first.
- **Right answer.** About 97%, or else no share, or a warning that it can't be trusted. The ticket counts visits, and the camera worked for 99% of the time, so little is left to correct. The lion's own curve peaks at 22:00.
- **What it did.** It printed `,Lion,,,31,1425.3,22:00,,no,33`, with nothing on standard error. Move that one visit to 12:18, and the share is 97.

README.md admits that one visit "can swing the figure", and the answer follows the weights in NOTES.md. It's listed as a bug because a report would call a nocturnal animal diurnal, and nothing in the run says to look again.

### For the owner to decide
The first five are gaps that README.md or NOTES.md names, or that follow from one.
1. **A short daily stop removes every share.** With the camera above off on the first day too, no species has a share, though 99% of the time was watched. There's a warning.
2. **A plain survey's share isn't the ticket's count.** One camera runs unbroken from 07-01 10:00 to 07-03 22:00. A lion with six of eight visits by night, and its two others at 07:15 and 08:00, is 71%, not 75% (`--min-visits 3`). See the open question in NOTES.md.
3. **A skewed share can go unmarked.** A kudu comes to one camera every hour for 30 days, so it's 50% by night. Add a night-only camera that it never comes to. With 14 nights of that, it's 41% and not doubtful. With 30 nights it's 33% and doubtful, but `--smoothing 300` takes the mark away and leaves the 33%.
4. **Nights watched only while an animal was away count as quiet.** A camera works by day for 30 days while a kudu comes hourly, and round the clock for 30 more after it has left. It's 0% by night, with no mark or warning.
5. **A comparison can differ over hours that only one part watched.** A kudu comes to two cameras at noon on the same 20 days. One works 06:00 to 18:00. The other works round the clock, and also sees it at 18:06 on 30 days. With a part for each, the overlap is 61%, though the visits in the shared hours are the same.
6. **Likely mistakes in the sun file pass in silence.** With `5:42,6:15`, from a 12-hour clock, the day lasts 33 minutes, and an animal that comes at noon is 100% by night. Only the chart's heading hints at it, and the table has none. A jump of an hour for summer time passes too.
7. **Quotes in an unused column matter.** In a hand-typed `note` column, two ditto marks (a lone `"`) on rows in a row are read as one quoted cell, so the second row's visit is lost in silence. A note such as `5" cut` has the file refused, with its line. Both are by CSV's rules, and a spreadsheet would have quoted them.

### What was tried, and held
- 1,500 random surveys against a separate model, for visits, hours, peaks, overlaps and shares, with and without parts. They had days and nights as short as a second, visits within a second of sunrise, sunset and midnight, and smoothing of 5, 45 and 720. Each SVG was well-formed, and gave the table's shares and overlaps.
- Names with markup, control characters, commas and other scripts; odd times; empty, cut and doubled files; and other encodings and line ends. Doubled rows change only the counts of pictures.
- `--out` as an input, by name, by both kinds of link and through standard input; a full disk; and the table piped back in.
- Two charts in a browser, with long names, parts, shares and marks of doubt. Nothing collided.
- Five years of 225 cameras, 80 species and 3 million pictures: 5 s, or 25 s for the table of 225 parts, in under 300 MB.
