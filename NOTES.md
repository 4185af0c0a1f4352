# Notes

## Open questions about the spec
- **Do intervals that only touch overlap?** The spec says that 2.5 covers 2.45 to 2.55, and not
  which way a tie rounds. Both ends are included here, so "2.5 cm (26 mm)" passes: exactly 2.55 cm
  could have been written either way.
- **Which of the two figures is the mistake?** The program can't know. It takes the first as the
  source, and suggests a replacement for the second.

## Rules that must always hold
1. A pair is never called wrong if some real measurement rounds to both of its figures.
2. A pair whose intervals don't overlap is always called wrong, however small the gap. The
   program's own rounding never changes a verdict.
3. A temperature change converts without the offset, and a reading converts with it.
4. When the words don't settle whether it's a change or a reading, the report says so and shows
   both results.
5. If I put the suggested figure in the manuscript, the pair passes.
6. A pair is never judged on a piece of a measurement, such as the "2 inch" in "1/2 inch".
7. Each finding points to the line and column where its pair starts.
