# Notes

## Rules that must always hold
1. A burst of one species at one camera counts as one visit, and no other visit is lost.
2. Every day's sunrise falls at one place on the clock, and so does every sunset. A visit by day never shows in the night, nor the other way round.
3. Hours without a working camera never count as quiet, and hours with more cameras never count as busier. That goes for the share by night too.
4. The curve joins smoothly across midnight.
5. A species with too few visits gets tick marks, and no curve or overlap.
6. The overlap that's printed is the overlap that's shaded. In a comparison, it measures only hours that both parts watched.
7. When all cameras work the same hours on the same dates, no species is doubtful, however much it prefers one of them. In a part, that goes by the hours and dates that the part gives each camera.
8. A pair is marked as doubtful exactly when one or both of its species are.
9. Adding empty rows to any file never changes the chart.
10. When parts divide the survey with nothing shared or left out, their visits and their time watched add up exactly to the whole survey's.
11. A species' card and its row in the table give the same share by night, and neither `--smoothing` nor `--species` ever changes it.
12. No share by night is given in which the correction has added more than ten points to one visit's part.
13. Quotes never lose full rows in silence. This reaches as far as a quoted cell that holds both a line break and a row's worth of separators, which gets its file refused. Any other quoted cell is read as it stands, so a row can still be lost if a stray quote is in the header, or in a row that's also short of cells.
14. No file that's named as an input is ever overwritten.

## Other rules
- A camera's period includes its start and not its end.
- A picture from outside its camera's hours is left out of the visits, though it still keeps a burst going. The chart and standard error both say how many were left out.
- A picture from a camera that has no hours at all is refused, as a likely typing mistake. So is a blank cell in any column that's used, except for a part's camera and dates.
- Names of species, cameras, parts and columns ignore case, the amount and kind of space around their words, and characters that can't be seen. The spelling that sorts first is shown.
- Times have no zone, and one with an offset is refused. Cameras and the sun file have to keep one clock, with no change for summer time.
- Each date's sunset has to come after its sunrise on that same date, so polar days and nights are refused. A sunset that's before noon and not after its sunrise, as in `7:24,5:56`, is also told that times need a 24-hour clock. Every row is checked, even for a date on which no camera worked. A date may be listed twice only with the same times.
- A night that reaches into a date that isn't listed borrows the times of the date beside it.
- The average sunrise and sunset are taken over the dates on which any camera worked.
- The clock has 5-minute slots, and a slot is hatched only if none of it was ever watched.
- If part of the clock, after smoothing, was watched less than a tenth as long as the best part, the chart and standard error warn of it.
- After the other warnings (of their part, if there are parts) come the lines about peaks that can't be timed, then shares that rest on one visit, and then doubtful species. Each kind is in the order of the cards, and only for species that are drawn and have a curve. They aren't repeated at the top of the chart or under a part's name. A line break or other control character in a name is escaped there.
- Visits in the same minute of the clock share a tick mark, which stands at the earliest of them, unless the sun rose or set between them.
- Species are ordered by their visits, and pairs by their overlap, most first.
- With `--species`, the totals at the top still describe the whole survey.
- A row is empty if all its cells are blank, which means that they hold only spaces and characters that can't be seen. Cells are split by the file's own separator, so `,,` in a file of semicolons isn't empty. Line numbers in messages count empty rows.
- The check for stray quotes covers the header too, and takes a CR alone for a line break. An empty row is skipped whatever it quotes, even a line break and a row's worth of tabs, because of rule 9.
- Files that aren't UTF-8, or whose lines end in CR alone, are refused.
- A column that's used can't be in the header twice.
- Semicolons, tabs or bars may separate a file's columns, and a T may separate a date from its time.
- A visit's date is that of the picture that times it. So one that runs past midnight, out of one part and into another, is only in the first.
- With parts, only parts are warned of for thin hours and doubts. The whole survey isn't, since its curves aren't drawn.
- In a comparison both curves have the species' color, and the later part's is dashed.
- For the table's `peak`, slots are tied if they differ by less than one part in a million million, which rounding alone can cause. The earliest is the one that has to be clear of the hatching, and that distance is on the stretched clock.
- The table's lines end in LF, and its names are written as they were read, even if a spreadsheet would take one for a formula.
- For the share by night, a visit's weight is how long its 5-minute slot would have been watched if each camera had worked the whole of its dates, over how long it was.
- If a slot came round on those dates and was never watched, no species has a share by night, and `--night` warns of that, after any warning of thin hours. No visit is weighed then, so no share is said to rest on one.
- A doubtful species still has its share by night. On a card, the share comes after the peak and before the mark of doubt.
