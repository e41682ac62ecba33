# Notes

## Open questions about the spec
None.

## Rules that must always hold
1. Brackets with a gap or an overlap are never accepted, and sound ones are never refused.
2. What a refusal says is true, and what it names is really at fault. A list of gaps and overlaps
   has every gap once, and names every bracket that overlaps another.
3. Recoding, harmonizing and converting never lose or invent a record, so each source's total stays
   exactly what it was.
4. A record only goes into a bracket that holds the whole of its own, and is never placed by a
   guess. So an open-ended record only goes into an open bracket.
5. Every source fits the common brackets, and they're as fine as that allows. They have every shared
   boundary and every open end, and don't depend on the order of the sources. A row that's wholly
   outside its source's covered range never keeps a boundary out. So for sources made from rows,
   harmonizing all of one call's results with further sources gives the same brackets and counts as
   a single call.
6. Whatever numbers the records really had inside the covered range, the true count, base, share and
   median are within the reported bounds, and each bound could really happen. A share's count and
   base come from the same numbers, and numbers that leave the base empty give no share or median.
7. A source covers the range of the rows that it was first made from, empty ones included, and no
   record lies outside it. A conversion makes a unit partial where that range starts or stops
   partway through it, which an open end never does. Recoding and harmonizing never change the
   range, and a partial unit stays so through every later call. A comparison never shows a count for
   a bracket that isn't covered. It marks each cell or column that's covered in part or holds a
   partial unit, and names that unit. The common range leaves partial units out.
8. A conversion keeps each row's count, divides its closed ends and rounds them down, and leaves an
   open end open. It's refused just when the divisor is under 1, or two rows would overlap, even if
   one is empty.
9. A comparison never fails. Its work grows with the rows plus the cells, and a conversion's with
   the rows. Neither grows with the counts or the divisor.

## Other rules that a user would notice
- A bracket that reaches the smallest or the largest Int is open at that end.
- An empty row may be recoded into any scheme, so an empty "65 and over" fits one that stops at 120.
- `recode`, `harmonize` and `to_larger_unit` go by a row's whole bracket, even where the source
  covers only part of it. So a survey of 18 and over with a row "15 to 24" can't be recoded into "18
  to 24".
- The common brackets reach just as far as the sources' rows, and a range between those rows becomes
  a single bracket. Where only some sources reach, their boundaries are kept, although
  `shared_boundaries` doesn't list those.
- Sources that cover different ranges, or have different partial units, aren't equal even if their
  rows are. A source doesn't keep how much of a partial unit it had.
- A bracket that overlaps several earlier ones is listed once, with the one that reaches highest, so
  removing that one may bring another overlap to light.
- When several things are at fault, a bad count is named ahead of a gap or an overlap. Otherwise a
  refusal names the first record or row, the lowest boundary that it straddles, or the lowest pair
  of rows that a conversion would make overlap.
- A comparison takes names as they come, even if they're blank or repeated.
- A cell that holds a partial unit is partly covered, even if the covered part is its whole bracket.
  A `coverage` that's printed by itself doesn't name that unit.
- A column that covers none of the table has a base of exactly 0, but prints "not covered" for it.
- The median of an even base is the lower of its two middle records.
- A share is kept in lowest terms. A known one prints to the nearest tenth of a percent, with halves
  up. Otherwise its smallest is rounded down, and its largest up.
