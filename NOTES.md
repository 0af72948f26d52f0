# Notes

## Rules that must always hold
1. A burst of one species at one camera counts as one visit, and no other visit is lost.
2. Every day's sunrise falls at one place on the clock, and so does every sunset. A visit by day never shows in the night, nor the other way round.
3. Hours without a working camera never count as quiet, and hours with more cameras never count as busier. That goes for the share by night too.
4. The curve joins smoothly across midnight.
5. A species with too few visits gets tick marks, and no curve or overlap.
6. The overlap that's printed is the overlap that's shaded. In a comparison, it measures only hours that both parts watched.
7. When all cameras work the same hours on the same dates, no species is doubtful, however much it prefers one of them. In a part, that goes by the hours and dates that the part gives each camera.
8. A pair is marked as doubtful exactly when one or both of its species are.
9. Adding empty rows to any file never changes the chart.
10. When parts divide the survey with nothing shared or left out, their visits and their time watched add up exactly to the whole survey's.
11. A species' card and its row in the table give the same share by night, and neither `--smoothing` nor `--species` ever changes it.
12. No share by night is given in which the correction has added more than ten points to one visit's part.
13. Quotes never lose full rows in silence. This reaches as far as a quoted cell that holds both a line break and a row's worth of separators, which gets its file refused. Any other quoted cell is read as it stands, so a row can still be lost if a stray quote is in the header, or in a row that's also short of cells.
14. No file that's named as an input is ever overwritten.

## Other rules
### Files and options
- Except for `--species`, an option that's given a value twice is refused, even if it's the same one. `--night` and `--table` may be repeated.
- Files that aren't UTF-8, or whose lines end in CR alone, are refused. So is a header with a used column twice, and a time with an offset.
- Semicolons, tabs or bars may separate a file's columns, and a T may separate a date from its time.
- A row is empty if all its cells are blank, which means that they hold only spaces and characters that can't be seen. Cells are split by the file's own separator, so `,,` in a file of semicolons isn't empty.
- A mistake in a row is reported with the line on which the row begins. Empty rows count as lines.
- A picture from a camera that has no hours at all is refused, as a likely typing mistake. So is a blank cell in any column that's used, except for a part's camera and dates.
- A row's worth of separators, in rule 13, is as many as lie between the header's columns. The check covers the header too, and takes a CR alone for a line break. An empty row is skipped whatever it quotes, because of rule 9.
- Names of species, cameras, parts and columns ignore case, the amount and kind of space around their words, and characters that can't be seen. The spelling that sorts first is shown.
- Each date's sunset has to come after its sunrise on that same date, so polar days and nights are refused. If a refused sunset is before noon, as in `7:24,5:56`, the message adds that times need a 24-hour clock. Every row is checked, even for a date on which no camera worked. A date may be listed twice only with the same times.

### Visits and hours
- A camera's period includes its start and not its end.
- A picture from outside its camera's hours still keeps a burst going. The chart and standard error both say how many such pictures were left out.
- A night that reaches into a date that isn't listed borrows the times of the date beside it.
- The average sunrise and sunset are taken over the whole survey's dates on which any camera worked, and every part uses them.
- Parts divide hours at midnight. A visit's date is that of the picture that times it, so one that runs out of one part and into another is only in the first.
- For a doubt, a species' rate at a camera is its visits there over all the hours that camera worked. The imagined animal's curve has the same smoothing and correction, and hatched hours play no part.
- For the share by night, the weights go by 5-minute slots, and whole dates are each camera's own. A slot only counts as never watched if it came round on those dates. No visit is weighed then, so no share is said to rest on one. A doubtful species still has its share.

### The chart and the table
- Species are ordered by their visits, and pairs by their overlap, most first.
- With `--species`, the totals at the top still describe the whole survey.
- The first clock shows the hours watched before smoothing.
- A tick that several visits share stands at the earliest of them.
- On a card, the share by night comes after the peak and before the mark of doubt.
- A species keeps its color in every part. In a comparison both curves have that color, the later part's is dashed, and the hours that only one part watched are hatched.
- If slots tie for the table's `peak`, it's the earliest. They're tied if they differ by less than one part in a million million, which rounding alone can cause. A card's "most in common around" takes the very highest slot, so on such a tie it may be a later one.
- A peak's distance from the hatching is between the slots' starts, either way round the stretched clock, and exactly `--smoothing` minutes is too near. A blank peak changes no curve, card, overlap or share.
- The table's `hours` has one decimal, with halves rounded up. Without `--parts` both part cells are blank, and without `--night` there's no `night` column.
- The table's lines end in LF, and its names are written as they were read, even if a spreadsheet would take one for a formula.

### Warnings
- Hours are thin if part of the clock, after smoothing, was watched less than a tenth as long as the best part.
- Standard error has the same warnings for a chart as for a table, in this order: pictures left out, thin hours, unwatched hours that rule out a share, peaks that can't be timed, shares that rest on one visit, and doubtful species. The first three are also written on the chart.
- The last three are each in the order of the cards, and only for species that are drawn and have a curve. A control character in a name, such as a line break, is escaped there.
- With parts, all but the first come part by part, and begin with the part's name. On the chart they stand under that name. The whole survey gets only the first, since its curves aren't drawn.
