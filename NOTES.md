# Notes

## Open questions about the spec
- The spec gives rangers "sunrise times", but asks that sunsets line up too. A sunset can't be worked out from a sunrise alone, so the sun file has to give both.
- The spec doesn't say how long a burst is, or how few visits are too few. A burst ends after 30 minutes without a picture, and a curve needs 20 visits. Both are options.
- "Pairs of clocks" is read as two species' clocks laid over each other on one dial, since that's where their shared activity can be shaded.

## Rules that must always hold
1. A burst of one species at one camera counts as one visit, and no other visit is lost.
2. Every day's sunrise falls at one place on the clock, and so does every sunset. A visit by day never shows in the night, nor the other way round.
3. Hours without a working camera never count as quiet, and hours with more cameras never count as busier.
4. The curve joins smoothly across midnight.
5. A species with too few visits gets tick marks, and no curve or overlap.
6. The overlap that's printed is the overlap that's shaded.
