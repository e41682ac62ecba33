# Notes

## Open questions about the spec
None.

## Rules that must always hold
1. Brackets with a gap or an overlap are never accepted, and sound ones are never refused.
2. Recoding never loses or invents a record: each source's total stays exactly what it was.
3. A record only goes into a bracket that holds the whole of its own. It's never placed by a guess.
4. Every source fits the common brackets, and they're as fine as that allows. They have every shared
   boundary, and don't depend on the order of the sources. A row that's wholly outside its source's
   covered range never keeps a boundary out. So for sources made from rows, harmonizing all of one
   call's results with further sources gives the same brackets and counts as a single call.
5. An open-ended record only goes into an open bracket, and the common brackets keep every open end.
6. The true count is never outside the reported bounds, and each bound could really be the count,
   with every record inside the covered range.
7. What a refusal says is true, and what it names is really at fault. A list of gaps and overlaps
   has every gap once, and names every bracket that overlaps another.
8. Whatever numbers the records really had, the true count, base, share and median are within what a
   comparison reports, and each reported end could really happen. A share's count and base come from
   the same numbers, and numbers that leave the base empty give no share and no median.
9. A comparison never shows a count for a bracket that a source didn't cover, and always marks one
   that it covered in part. A source covers the range of the rows that it was first made from, empty
   ones included. Recoding and harmonizing never change that, and no record lies outside it.
10. A comparison never fails, and its work grows with the rows plus the cells, never with the counts.
11. A source that's converted to a larger unit has exactly the original's total. Each row keeps its
    count, and its closed ends are divided and rounded down. An open end stays open.
12. A conversion is refused just when the divisor is under 1, or two rows would overlap, even if one
    is empty. Its work grows with the rows, never with the counts or the divisor.
13. Where the covered range starts or stops partway through a new unit, that unit is partial, and it
    stays so through every later call. An open end never is. A cell or column that holds one is
    partly covered and names it, and the common range leaves it out.

## Other rules that a user would notice
- Sources count different records, so one source's counts never narrow another's bounds.
- A gap is refused, since it may be a row that was lost. A row with a count of 0 says that the range
  is really empty.
- Every call but `compare` counts 0 outside a source's range, and the common brackets span all of
  the sources' ranges.
- An empty open row may be recoded into closed brackets, such as "65 and over" into a scheme that
  stops at 120.
- `recode` and `to_larger_unit` go by a row's whole bracket, even where the source covers only part
  of it. So a survey of 18 and over with a row "15 to 24" can't be recoded into "18 to 24".
- A source keeps which units are partial, but not how much of them it had. So two that differ only in
  that are equal, and neither equals one that has the whole unit.
- Harmonized sources' rows always line up, whatever that costs in memory.
- A bracket that reaches the smallest or the largest Int is open at that end.
- An empty row inside the covered range shapes the common brackets, so they never depend on the
  counts. A row that's only partly inside shapes them with its whole bracket.
- A row that's wholly outside the covered range still gives the common brackets its own ends, so a
  source that's harmonized by itself is left as it is.
- Where only some sources cover a range, the common brackets keep their boundaries there, although
  `shared_boundaries` doesn't list those.
- Not every overlapping pair is listed. A bracket that overlaps several earlier ones is listed once,
  with the one that reaches highest, so removing that one may bring another overlap to light.
- A source with both a bad count and a gap or an overlap is refused for the count.
- A record that straddles several boundaries is refused for the lowest.
- Counts are whole numbers. Weighted counts have to be scaled first.
- A comparison takes names as they come, even if they're blank or repeated.
- A column that covers none of the table has a base of exactly 0, but prints "not covered" for it,
  since a 0 there would read as a count for brackets that the source never asked about.
- A conversion that would make several pairs of rows overlap is refused for the lowest pair.
