# brackets
A Stet package that harmonizes records whose numbers were collected in different brackets. It checks
each source for gaps and overlaps, finds the finest brackets that the sources have in common, and
recodes records and counts into them. For any other bracket, it gives the smallest and largest
possible count, and it compares sources side by side in brackets of your choice. It never guesses
which side of a boundary a record is on.

Add it to your project with `stet add PATH/TO/THIS/FOLDER local/brackets`, and then:

```stet
import local/brackets { Bracket, Row, Source, harmonize }

fn main() {
  north = Source.new([
    Row { bracket: Bracket.between(18, 24), count: 40 },
    Row { bracket: Bracket.between(25, 34), count: 60 },
    Row { bracket: Bracket.at_least(35), count: 200 },
  ])

  south = Source.new([
    Row { bracket: Bracket.between(18, 29), count: 70 },
    Row { bracket: Bracket.between(30, 34), count: 20 },
    Row { bracket: Bracket.at_least(35), count: 170 },
  ])

  common = harmonize([north, south])
  Console.print("{common.scheme.brackets}")  // [18 to 34, 35 and over]
  Console.print("{common.sources[1].rows.map(row => row.count)}")  // [90, 170]
  Console.print("{common.scheme.recode(Bracket.between(25, 34))}")  // 18 to 34
  Console.print("{north.bounds(Bracket.between(18, 29))}")  // between 40 and 100
}
```

demo/main.stet is a longer example.

## The calls
A **Bracket** is a range of whole numbers: `between(18, 24)`, `from_until(10, 20)` for "10 to under
20", `at_least(65)`, `at_most(17)`, `exactly(7)` or `any_number()`. For amounts with decimals, use
the smallest unit, such as cents. A **boundary** is named by the number just above it, so 25 lies
between "18 to 24" and "25 to 34". A **Scheme** is a set of brackets with no gap or overlap, and a
**Source** also has a count for each.

| Call | What it does |
|-|-|
| `Scheme.new(brackets)`, `Source.new(rows)` | Checks and sorts them, or fails with a list of the gaps and overlaps. |
| `Source.tally(scheme, records)` | Makes a source by counting records, given each one's bracket. |
| `shared_boundaries(schemes)` | Lists the boundaries that they all have. |
| `harmonize(sources)` | Returns the finest common scheme, and each source recoded into it. |
| `Scheme.finest_for(brackets)` | Returns the finest scheme that holds any mix of brackets, such as those of raw records. |
| `scheme.recode(bracket)`, `scheme.recode_records(records)` | Gives a record its bracket in the scheme, or fails if it straddles a boundary or lies outside. `locate` returns that bracket's index. |
| `source.recode(scheme)` | Adds the counts up into a scheme of your choice, or fails if that would split or drop a row that has records. |
| `source.to_larger_unit(divisor)` | Converts a source to a larger unit, such as months to years with 12. It fails if the divisor is under 1, or if two rows would overlap. |
| `source.bounds(bracket)` | Returns the `least` and `most` records that could be in any bracket. |
| `pooled_bounds(sources, bracket)` | Does the same for several sources' records together. |
| `compare(named_sources, scheme)` | Gives each source's counts, shares and median in a scheme of your choice, as a table that prints. |
| `common_range(sources)` | Returns the range that they all cover, without any partial unit, or none. |

- Take bounds from the original sources, since recoding loses detail. Each bracket's bounds stand
  alone: two neighbors may not both reach their upper bounds at once.
- Counts are of a source's own records. A survey of adults counts 0 in "0 to 17" because it didn't
  ask any children. If your sources cover different ranges, use `compare`, which says "not covered".
- If your table is labeled "0–10, 10–20", decide which bracket has 10. With `between`, it's an overlap.

No call but `harmonize` and `compare` does much more work than sorting its input. A test that runs
them on 2.6 million rows, 3 million records and 100,000 sources takes a few seconds and 210 MB.

`harmonize` gives every source a row for every common bracket, at 24 bytes each. If the sources' rows
cover one range, that's no more rows than they had. If they don't, it can be far more: 8,000 sources
that each have a bracket of their own take 1.5 GB. In that case, pass all of their brackets to
`Scheme.finest_for`, and call `source.recode` on one at a time. Take the brackets from before any
recoding, since a bracket alone doesn't say whether it was covered.

## What a source covers
A source covers the range of the rows that it was first made from, empty ones included. Recoding and
harmonizing never change that. A survey of 18 to 64 that's harmonized with a census gains an empty
row for 65 and over, but `compare` still calls that "not covered".

- No record lies outside the covered range, so bounds, shares and medians treat each row as cut to
  it. If that survey has a row "15 to 24", its count for "15 to 17" is exactly 0.
- A row that's wholly outside the covered range never keeps a boundary out of the common brackets. So
  you can harmonize all of an earlier call's results with a new source, and lose no more detail than
  in a single call. An empty row inside that range shapes them as any other row does.
- Sources that cover different ranges aren't equal, even if their rows are. `Source.new(source.rows)`
  makes a new source, which covers all of those rows.
- Records can't say what was asked, so `Source.tally` gives a source that covers its whole scheme.
  Adults who are tallied into brackets for all ages show "exactly 0" children. To avoid that, tally
  into the brackets that were asked, and then `recode`.

## Converting to a larger unit
The divisor says how many of the old unit make one of the new. Numbers convert as ages do, in
completed units, so 23 months is 1 year, and −1 cent is −1 dollar. Each row keeps its count, and an
open end stays open.

```stet
months = Source.new([
  Row { bracket: Bracket.between(0, 11), count: 30 },
  Row { bracket: Bracket.between(12, 23), count: 25 },
  Row { bracket: Bracket.at_least(24), count: 80 },
])

years = months.to_larger_unit(12)
Console.print("{years.scheme().brackets}")  // [0, 1, 2 and over]
```

- Each boundary between two rows has to be a multiple of the divisor. "0 to 17" and "18 to 35" months
  are refused, since both would have age 1. Use `source.recode` to merge them first.
- If the covered range starts or stops partway through a new unit, that unit is **partial**. So 6 to
  59 months becomes 0 to 4 years, and `compare` marks a cell that holds age 0 with "only part of 0".
  The mark stays through later recoding, harmonizing and converting. An open end is never partial.

## Comparing sources
Ordinary survey bands often harmonize to a single bracket, such as "18 and over". Then choose your
own brackets, called the **table**, and compare the sources in those. This is demo/comparison.stet:

```stet
import local/brackets { Bracket, NamedSource, Row, Scheme, Source, common_range, compare }

fn main() {
  survey = Source.new([
    Row { bracket: Bracket.between(18, 24), count: 40 },
    Row { bracket: Bracket.between(25, 64), count: 60 },
  ])

  census = Source.new([
    Row { bracket: Bracket.between(0, 14), count: 30 },
    Row { bracket: Bracket.between(15, 24), count: 20 },
    Row { bracket: Bracket.between(25, 64), count: 50 },
    Row { bracket: Bracket.at_least(65), count: 25 },
  ])

  if common_range([survey, census]) is some(range) { Console.print("Both cover {range}") }

  ages = Scheme.new([Bracket.between(16, 24), Bracket.between(25, 64), Bracket.at_least(65)])
  sources: List<NamedSource> = [
    NamedSource { name: "Survey", source: survey },
    NamedSource { name: "Census", source: census },
  ]

  Console.print("{compare(sources, ages)}")
}
```
```text
Both cover 18 to 64
Bracket      Survey                             Census
16 to 24     exactly 40 (40.0%), 18 to 24 only  between 0 and 20 (0.0% to 21.1%)
25 to 64     exactly 60 (60.0%)                 exactly 50 (52.6% to 66.7%)
65 and over  not covered                        exactly 25 (26.3% to 33.4%)
Coverage     18 to 64 only                      covered
Base         exactly 100                        between 75 and 95
Total        100                                125
Median       in 25 to 64                        in 25 to 64
```

`compare` never fails. Its `columns` have one for each source, in the order given, and a column's
`cells` have one for each of the table's brackets.

| Field | What it holds |
|-|-|
| `cell.coverage` | `:covered`, `:partly_covered(part)` or `:not_covered`. A cell that holds a partial unit is partly covered, even if `part` is its whole bracket. |
| `cell.partial_units` | The partial units that it holds, in ascending order. A printed cell names them, but a `coverage` that's printed by itself doesn't. |
| `cell.count` | The same bounds as `source.bounds`, or none if the cell isn't covered. |
| `cell.share` | The `least` and `most` that the count divided by the base could be. Each has a `numerator` and a `denominator`, in lowest terms. It's none if the cell isn't covered, or if the base must be empty. |
| `column.coverage`, `column.partial_units` | The same, for the table's whole range. |
| `column.base` | The bounds on how many of the source's records lie in the table's range. |
| `column.total` | How many records the source has in all, so you can see how many the table leaves out. |
| `column.median` | The `lowest` and `highest` of the table's brackets that could hold the base's median, or none if the base must be empty. For an even base, the median is the lower of the two middle records. |

- Don't divide the count's bounds by the base's. A share takes both from the same possible numbers,
  and ignores those that leave the base empty. Like counts, each cell's shares stand alone.
- A partly covered column's shares and median are of the part that it covers. Above, the survey's
  60.0% is of ages 18 to 64. To compare like with like, fit the table to the `common_range`.
- A known share prints to the nearest tenth of a percent, with halves up. Otherwise its smallest is
  rounded down, and its largest up.

A column's work grows with its rows plus its cells, times a logarithm for binary searches, and never
with the counts. A test that compares and prints a million rows in half a million brackets, and then
100,000 sources, takes about 2 seconds and 330 MB.

## What's proved
Each rule is about the source that you pass in. A recoded or harmonized source remembers what its
original covered, but not its rows, so its bounds may be wider than the original's.

**Checking**
- Brackets are accepted exactly when there's at least one, with no gap or overlap. A source also
  needs counts that aren't negative, and whose total fits in an Int.
- When brackets are refused, each listed gap is real and runs from one bracket to the next, and each
  listed overlap is between two of the given brackets. They're in ascending order, with no gap
  twice. Every number that's missing or repeated is in one of them, and every bracket that overlaps
  another is named, though not every such pair (proofs/faults.stet).
- When counts are refused, the row that's named is a given one with a negative count, or the total
  really is too large. A source with faults of both kinds is refused for just one kind.

**Coverage**
- A source that's made from rows covers just those rows, and a tallied one just its scheme. Recoding
  and harmonizing change neither the covered range nor its partial units.
- After a conversion, a unit is covered just when some of it was before. It's partial just when
  another part of it wasn't, or was partial already (proofs/units.stet).

**Recoding**
- Recoding keeps each source's total, and each new count is that of the rows or records that lie
  wholly in its bracket. Whatever numbers a source's records really had, each of its recoded or
  harmonized counts is the true one (proofs/recoding.stet).
- A record is recoded exactly when one bracket holds the whole of its own, and it gets that bracket.
  So an open-ended record only ever gets an open-ended bracket.
- A refusal names the first record that doesn't fit, or for a source, a row that has records and
  doesn't fit. Either it really lies outside the scheme, or the boundary that's named is one of the
  scheme's and it has numbers on both sides.

**Converting** (parts/units.stet, proofs/units.stet)
- A source is converted exactly when the divisor is at least 1, and each boundary between its rows is
  a multiple of it. The result has no gap or overlap, and a divisor of 1 gives an equal source.
- It keeps its total, its rows and each row's count. Closed ends are divided and rounded down, and
  an end is open just when it was before.
- Whatever number a record really had, that number in the new unit is in the record's own row, and
  in no other. A closed row has only numbers that its old ones convert to.
- A refusal gives the divisor. Either that's under 1, or the two rows that are named are neighbors
  with numbers in the same new unit.

**The common brackets**
- Any one or more sources can be harmonized. The common brackets reach just as far as the sources'
  rows. Call a row *asked* unless it's wholly outside its source's covered range. They hold every
  asked row, and have a boundary exactly where some source has one and no asked row straddles it. So
  a range between the sources' rows becomes a single bracket.
- They don't depend on the counts. In any order, the sources get the same common brackets, and each
  gets the same counts (proofs/common.stet).
- For sources made from rows, harmonizing all of one call's results with further sources gives the
  same brackets as a single call (proofs/steps.stet). That the counts are the same is only tested.
- The shared boundaries are exactly those that every scheme has, and each is a boundary of the
  common brackets. If every row is asked, any other boundary of the common brackets is outside some
  source's rows. So if those all reach equally far, the two lists are the same
  (proofs/boundaries.stet).

**Bounds**
- Here and in comparisons, a record could have had any number that's both in its row and in its
  source's covered range.
- Whatever numbers the records really had, the true count is within the bounds. For each bound, and
  each count between them, there are numbers that the records could have had which give exactly that
  count (proofs/bounds.stet). That's for one bracket at a time, and pooled sources are taken to
  count different records.
- A count's `is_exact` is true just when the records could have given only one count.

**Comparisons** (proofs/comparison.stet)
- There's a column for each source, in order and with its name, and a cell for each bracket.
- A cell or a column is called covered, partly covered or not covered as the source covers all, some
  or none of it, and the covered part is exact. It lists just the partial units that it holds, and
  with one it's partly covered. A cell has a count just when some of it is covered.
- A column's total is its source's.
- Whatever numbers the records really had, the true count, base, share and median are within their
  bounds, and for each end there are numbers that give it. That's for one end at a time. Shares are
  in lowest terms (proofs/shares.stet, proofs/median.stet).
- A column has a median, and each cell with a count has a share, unless the base must be empty.
- The common range has just the numbers that every source covers, and that are partial in none.
  There's none if there are no such numbers, or no sources.

No call panics. The proofs assume that Stet's standard library keeps its claims, and that memory
doesn't run out. None of them rests on a call checking its own answer at run time.

## What's only tested
- That a bracket which overlaps several earlier ones is listed once, with the one that reaches
  highest.
- Which row or boundary a refusal names when several are at fault, and that a bad count is reported
  ahead of a gap.
- That after a whole chain of calls, a comparison allows all that the original's records could have
  given. The proofs take one call at a time.
- That a program which says `must not panic` can make any call, and print what it gives.
  slow/must_not_panic.sh releases two such programs, one of which is the comparison above. It's run
  by hand.
- That a share's `is_exact` is true just when its ends are equal.
- How values and refusals print, and speed. That includes the rounding of percentages, and that a
  printed comparison shows its figures, marks and totals.

The tests compare the package with a model that treats each bracket as a set of numbers. They try
each generated input with small ends, negative ones and ones at the limits of Int, and
tests/counts.tests adds counts up to the largest Int.
tests/possibilities.tests checks comparisons against every way that a few records could fall, for
new sources and for those that have been recoded, harmonized and converted.
