# Notes

## Open questions about the spec
None.

## Rules that must always hold
1. Brackets with a gap or an overlap are never accepted, and sound ones are never refused.
2. What a refusal says is true, and what it names is really at fault. A list of gaps and overlaps
   has every gap once, and names every bracket that overlaps another.
3. Recoding, harmonizing and converting never lose or invent a record, so each source's total stays
   exactly what it was.
4. A record only goes into a bracket that holds the whole of its own, and is never placed by a guess.
   So an open-ended record only goes into an open bracket.
5. Every source fits the common brackets, and they're as fine as that allows. They have every shared
   boundary and every open end, and don't depend on the order of the sources. A row that's wholly
   outside its source's covered range never keeps a boundary out. So for sources made from rows,
   harmonizing all of one call's results with further sources gives the same brackets and counts as
   a single call.
6. Whatever numbers the records really had inside the covered range, the true count, base, share and
   median are within the reported bounds, and each bound could really happen. A share's count and
   base come from the same numbers, and numbers that leave the base empty give no share or median.
7. A source covers the range of the rows that it was first made from, empty ones included, and no
   record lies outside it. A conversion makes a unit partial where that range starts or stops partway
   through it, which an open end never does. Recoding and harmonizing never change the range, and a
   partial unit stays so through every later call. A comparison never shows a count for a bracket
   that isn't covered. It marks each cell or column that's covered in part or holds a partial unit,
   and names that unit. The common range leaves partial units out.
8. A conversion keeps each row's count, divides its closed ends and rounds them down, and leaves an
   open end open. It's refused just when the divisor is under 1, or two rows would overlap, even if
   one is empty.
9. A comparison never fails. Its work grows with the rows plus the cells, and a conversion's with the
   rows. Neither grows with the counts or the divisor.

## Other rules that a user would notice
- Sources count different records, so one source's counts never narrow another's bounds.
- A gap is refused, since it may be a row that was lost. A row with a count of 0 says that the range
  is really empty.
- Every call but `compare` counts 0 outside a source's range, and the common brackets span all of
  the sources' ranges.
- An empty open row may be recoded into closed brackets, such as "65 and over" into a scheme that
  stops at 120.
- `recode` and `to_larger_unit` go by a row's whole bracket, even where the source covers only part
  of it. So a survey of 18 and over with a row "15 to 24" can't be recoded into "18 to 24".
- A source keeps which units are partial, but not how much of them it had. So two that differ only in
  that are equal, and neither equals one that has the whole unit.
- Harmonized sources' rows always line up, whatever that costs in memory.
- A bracket that reaches the smallest or the largest Int is open at that end.
- An empty row inside the covered range shapes the common brackets, so they never depend on the
  counts. A row that's only partly inside shapes them with its whole bracket.
- A row that's wholly outside the covered range still gives the common brackets its own ends, so a
  source that's harmonized by itself is left as it is.
- Where only some sources cover a range, the common brackets keep their boundaries there, although
  `shared_boundaries` doesn't list those.
- Not every overlapping pair is listed. A bracket that overlaps several earlier ones is listed once,
  with the one that reaches highest, so removing that one may bring another overlap to light.
- A source with both a bad count and a gap or an overlap is refused for the count.
- A record that straddles several boundaries is refused for the lowest.
- Counts are whole numbers. Weighted counts have to be scaled first.
- A comparison takes names as they come, even if they're blank or repeated.
- A column that covers none of the table has a base of exactly 0, but prints "not covered" for it,
  since a 0 there would read as a count for brackets that the source never asked about.
- A conversion that would make several pairs of rows overlap is refused for the lowest pair.
