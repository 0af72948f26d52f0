# Reviews

## 2027-01-09, at dd5850e (after `--night`)
One bug. Below, the sun rises at 06:00 and sets at 18:00, and runs use `--night --table`.

### Bug: a lion with 30 of its 31 visits by night is called 33% by night, with no warning
- **Input.** One camera works for 60 days from 2026-07-01 00:00. It's off from 12:00 to 12:15 each day for a change of card, except on the first. A lion comes at 22:00 on each of the first 30 days, and once by day, at 12:06 on the first.
- **Right answer.** About 97%, or else no share, or a warning that it can't be trusted. The ticket counts visits, and the camera worked for 99% of the time, so little is left to correct. The lion's own curve peaks at 22:00.
- **What it did.** It printed `,Lion,,,31,1425.3,22:00,,no,33`, with nothing on standard error. Move that one visit to 12:18, and the share is 97.

README.md admits that one visit "can swing the figure", and the answer follows the weights in NOTES.md. It's listed as a bug because a report would call a nocturnal animal diurnal, and nothing in the run says to look again.

### For the owner to decide
The first five are gaps that README.md or NOTES.md names, or that follow from one.
1. **A short daily stop removes every share.** With the camera above off on the first day too, no species has a share, though 99% of the time was watched. There's a warning.
2. **A plain survey's share isn't the ticket's count.** One camera runs unbroken from 07-01 10:00 to 07-03 22:00. A lion with six of eight visits by night, and its two others at 07:15 and 08:00, is 71%, not 75% (`--min-visits 3`). See the open question in NOTES.md.
3. **A skewed share can go unmarked.** A kudu comes to one camera every hour for 30 days, so it's 50% by night. Add a night-only camera that it never comes to. With 14 nights of that, it's 41% and not doubtful. With 30 nights it's 33% and doubtful, but `--smoothing 300` takes the mark away and leaves the 33%.
4. **Nights watched only while an animal was away count as quiet.** A camera works by day for 30 days while a kudu comes hourly, and round the clock for 30 more after it has left. It's 0% by night, with no mark or warning.
5. **A comparison can differ over hours that only one part watched.** A kudu comes to two cameras at noon on the same 20 days. One works 06:00 to 18:00. The other works round the clock, and also sees it at 18:06 on 30 days. With a part for each, the overlap is 61%, though the visits in the shared hours are the same.
6. **Likely mistakes in the sun file pass in silence.** With `5:42,6:15`, from a 12-hour clock, the day lasts 33 minutes, and an animal that comes at noon is 100% by night. Only the chart's heading hints at it, and the table has none. A jump of an hour for summer time passes too.
7. **Quotes in an unused column matter.** In a hand-typed `note` column, two ditto marks (a lone `"`) on rows in a row are read as one quoted cell, so the second row's visit is lost in silence. A note such as `5" cut` has the file refused, with its line. Both are by CSV's rules, and a spreadsheet would have quoted them.

### What was tried, and held
- 1,500 random surveys against a separate model, for visits, hours, peaks, overlaps and shares, with and without parts. They had days and nights as short as a second, visits within a second of sunrise, sunset and midnight, and smoothing of 5, 45 and 720. Each SVG was well-formed, and gave the table's shares and overlaps.
- Names with markup, control characters, commas and other scripts; odd times; empty, cut and doubled files; and other encodings and line ends. Doubled rows change only the counts of pictures.
- `--out` as an input, by name, by both kinds of link and through standard input; a full disk; and the table piped back in.
- Two charts in a browser, with long names, parts, shares and marks of doubt. Nothing collided.
- Five years of 225 cameras, 80 species and 3 million pictures: 5 s, or 25 s for the table of 225 parts, in under 300 MB.

## 2027-01-09, at 85207ba (a second look, away from `--night`)
No new bug. The one above is still there. Below, the sun rises at 06:00 and sets at 18:00 unless a latitude is given.

### For the owner to decide
None of these gives a warning or a mark of doubt. Each follows a rule in README.md or NOTES.md, or could fairly be wanted. The likeliest to mislead come first.
1. **An animal that's already there when a camera starts makes a false peak.** A camera works from 18:00 to 06:00 for 96 nights. An elephant with no rhythm arrives at 06:07 on the first day, and 15 minutes later each day. It stays an hour, and is pictured every minute that the camera is on. Four stays that began before 18:00 are timed at 18:00, so its curve peaks there, at twice its midnight value. With one picture for each stay, the curve is flat.
2. **A peak slides to the edge of the hours watched.** A lion comes at 18:36 on each of 60 nights. With a camera that works round the clock, its `peak` is 18:35. With one that works from 18:00 to 06:00 it's 18:00, a time that was watched 60 times without a visit. With `--smoothing 180`, a lion that comes at 20:00 also peaks at 18:00.
3. **The table doesn't say how little a comparison covers.** For 180 days, one camera works from 06:00 to 18:05, and sees a kudu at 11:00, 12:00 and 13:00. Another works from 18:00 to 06:00, and sees it at 23:00, 00:00 and 01:00. Both also see it at 18:01:48 on 20 days. With a part for each, the row is `Day,Kudu,Night,Kudu,,,,100,no`, from five shared minutes. The table has nothing in place of the chart's hatching.
4. **A seasonal visitor gets a rhythm that it hasn't got, even with one camera that's always on.** The camera works for a year. A stork comes every 37 minutes for 60 days of summer. Its noon is drawn at 1.2 times its midnight at 19° S (from 8 November), and 1.7 times at 52° N (from 1 July). With the survey cut to those 60 days, it's flat. README.md says that dates aren't corrected for, but also that pooling is harmless when cameras keep the same hours.
5. **A herd that's there all day can be 100% by night.** Impala are pictured every 20 minutes from 05:54 to 17:34, for 30 days. That's one visit a day, which begins before sunrise. It's just what the ticket asks for, but 35 of every 36 pictures are by day.
6. **A file option that's given twice drops the first file.** `--parts a.csv --parts b.csv` uses only b.csv, though repeating `--species` adds to it. Add `-o a.csv`, and a.csv is overwritten, since it no longer counts as an input.
7. **A wrong year in one row of a part drops those dates.** With `Dry,,2026-07-01,2026-07-10` and `Dry,,2025-07-11,2025-07-30`, a survey of July 2026 has 10 of the 30 days that were meant.
8. **Two kinds of apostrophe make two species.** `Grant's gazelle` and `Grant’s gazelle`, with 15 visits each, are listed apart, and neither gets a curve. Turkish `AYI` and `ayı` are two species too.
9. **A name that looks like a formula goes into the table as it is,** such as `=1+1`. That matters if someone else's sightings are opened in a spreadsheet.
10. **The chart outgrows its use.** 100 species with curves make 125 MB of SVG. 300 make 1.1 GB, and need 3 GB of memory. README.md only warns of size for parts. Also, a part's name runs off the page after about 100 letters.

### What was tried, and held
- 400 random surveys against a separate model of the doubts and the warning of thin hours, with up to four cameras, periods as short as two minutes, and smoothing from 5 to 720. Standard error and the table agreed with it, and as many cards were marked as rows. Shuffling all three files' rows, splitting the periods and respelling the cameras left each SVG the same, byte for byte.
- The options at and past their limits, and `--species` with a comma, a dash, nothing, or one name twice.
- Names that differ only in punctuation or accents stay apart. Times in 13 other forms, stray CRs and a tail of NULs are refused, with their line.
- `--out` as a named pipe, a dangling link, a loop of links, a folder, a private file (which stays private), and standard output that's being appended to. A save that fails halfway leaves the old chart whole. All three inputs can be pipes at once.
- A chart at 60° N in a browser, with hatching, and Arabic and wide Cyrillic names. The cards' titles fit.
- Tables for five years of 100 cameras that are listed night by night: 2 s, or 6 s with a parts file of 182,500 rows. 1,200 parts take 7 s, and 3,600 take 38 s. A table of 600 species takes 2 s and 1.3 GB.
