# Notes

## Open questions about the spec
- **Do two sources count the same people?** The spec speaks of each source's own total, so they're
  taken to count different records. One source's counts never narrow another's bounds.
- **What if the sources cover different ranges?** Dropping the part that only some of them cover
  would change a total, so the common brackets span them all. A source has no records outside its
  own range, so it counts 0 there, which says nothing about the population that it was drawn from.
- **Is a gap an error?** Yes, as an overlap is: it may be a row that was lost. A row with a count of
  0 says that the range is really empty.
- **Does an open bracket have to stay open if it has no records?** It does in the common brackets.
  But `source.recode` takes an empty "65 and over" into a caller's scheme that stops at 120, since
  no count can come out wrong. The alternative is to refuse that.
- **Will there be thousands of sources with different ranges?** `harmonize` gives each a row for
  every common bracket, so that their rows line up, and its memory then grows with the square of
  their number. Giving each just the brackets in its own range would end that, but callers could no
  longer read one index across all of them.

## Rules that must always hold
1. Brackets with a gap or an overlap are never accepted, and sound ones are never refused.
2. Recoding never loses or invents a record: each source's total stays exactly what it was.
3. A record only goes into a bracket that holds the whole of its own. It's never placed by a guess.
4. Every source fits the common brackets, and they're as fine as that allows. They have every shared
   boundary, and don't depend on the order of the sources.
5. An open-ended record only goes into an open bracket, and the common brackets keep every open end.
6. The true count is never outside the reported bounds, and each bound could really be the count.
7. What a refusal says is true, and what it names is really at fault. A list of gaps and overlaps
   has every gap once, and names every bracket that overlaps another.

## Other rules that a user would notice
- A bracket that reaches the smallest or the largest Int is open at that end.
- An empty row still shapes the common brackets, so they depend on the sources' brackets alone.
- Where only some sources cover a range, the common brackets keep their boundaries there, although
  `shared_boundaries` doesn't list those.
- Not every overlapping pair is listed. A bracket that overlaps several earlier ones is listed once,
  with the one that reaches highest, so removing that one may bring another overlap to light.
- A source with both a bad count and a gap or an overlap is refused for the count.
- A record that straddles several boundaries is refused for the lowest.
- Counts are whole numbers. Weighted counts have to be scaled first.
