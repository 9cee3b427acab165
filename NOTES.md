# Notes

## Open questions about the spec
- **What is a reading?** Here it's a time, to the microsecond, and a whole number of counts that fits in 32 bits, as a digitizer gives. A store holds one channel.
- **What is a gap?** The store doesn't know the sampling rate, so each request says how far apart two readings may be and still be joined. If it doesn't say, there are no gaps.
- **Are excluded periods, scaling and sign changes stored?** Here they belong to the request. One factor, which may be negative, applies to the whole chart.
- **What if two readings have the same time?** The one that arrived last is taken as a correction, and replaces the other.

## Rules that must always hold
1. The chart has exactly the pixels that it would have if every reading were drawn, so no spike disappears.
2. A summary is used only when its whole block falls in one column, with no gap or excluded period in it.
3. A late reading shows in the very next chart. A summary that it made stale is never used.
4. Nothing from an excluded period is shown, and no line crosses such a period or a gap.
5. Scaling is exact, and a change of sign turns the highest reading into the lowest without losing either.
6. Readings that were reported as added are never lost. A command that's interrupted or refused changes everything or nothing.
7. A damaged file is reported, and never drawn.
