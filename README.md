# brackets
This Stet package is for counts that were collected in different brackets, as when one survey has
ages 18 to 24 and another has 18 to 29. It can **harmonize** such sources, by recoding them into the
finest brackets that they all fit. It can also **compare** them in brackets of your choice, by
giving the smallest and largest that each figure could be. It never guesses which side of a boundary
a record is on.

Add it to your project with `stet add PATH/TO/THIS/FOLDER local/brackets`.

## Harmonizing sources
A `Bracket` is a range of whole numbers, such as `between(18, 24)`, `at_least(65)`, `at_most(17)`,
`exactly(7)`, or `from_until(10, 20)` for "10 to under 20". A `Scheme` is a set of brackets with no
gap or overlap, and a `Source` also has a count for each. Making either one fails with a list of any
gaps and overlaps, so give a range that has no records a row with a count of 0.

```stet
import local/brackets { Bracket, Row, Source, harmonize }

fn main() {
  north = Source.new([
    Row { bracket: Bracket.between(18, 24), count: 40 },
    Row { bracket: Bracket.between(25, 34), count: 60 },
    Row { bracket: Bracket.at_least(35), count: 200 },
  ])

  south = Source.new([
    Row { bracket: Bracket.between(18, 29), count: 70 },
    Row { bracket: Bracket.between(30, 34), count: 20 },
    Row { bracket: Bracket.at_least(35), count: 170 },
  ])

  common = harmonize([north, south])
  Console.print("Common brackets: {common.scheme.brackets}")
  Console.print("The south's counts: {common.sources[1].rows.map(row => row.count)}")
  Console.print("A record of 25 to 34 goes in {common.scheme.recode(Bracket.between(25, 34))}")
  Console.print("18 to 29 in the north: {north.bounds(Bracket.between(18, 29))}")
}
```
```text
Common brackets: [18 to 34, 35 and over]
The south's counts: [90, 170]
A record of 25 to 34 goes in 18 to 34
18 to 29 in the north: between 40 and 100
```

## Comparing sources
Ordinary survey bands often harmonize to a single bracket, such as "18 and over". In that case,
choose your own scheme, called the **table**, and compare the sources in that.

```stet
import local/brackets { Bracket, NamedSource, Row, Scheme, Source, common_range, compare }

fn main() {
  survey = Source.new([
    Row { bracket: Bracket.between(18, 24), count: 40 },
    Row { bracket: Bracket.between(25, 64), count: 60 },
  ])

  census = Source.new([
    Row { bracket: Bracket.between(0, 14), count: 30 },
    Row { bracket: Bracket.between(15, 24), count: 20 },
    Row { bracket: Bracket.between(25, 64), count: 50 },
    Row { bracket: Bracket.at_least(65), count: 25 },
  ])

  if common_range([survey, census]) is some(range) { Console.print("Both cover {range}") }

  ages = Scheme.new([Bracket.between(16, 24), Bracket.between(25, 64), Bracket.at_least(65)])
  sources: List<NamedSource> = [
    NamedSource { name: "Survey", source: survey },
    NamedSource { name: "Census", source: census },
  ]

  Console.print("{compare(sources, ages)}")
}
```
```text
Both cover 18 to 64
Bracket      Survey                             Census
16 to 24     exactly 40 (40.0%), 18 to 24 only  between 0 and 20 (0.0% to 21.1%)
25 to 64     exactly 60 (60.0%)                 exactly 50 (52.6% to 66.7%)
65 and over  not covered                        exactly 25 (26.3% to 33.4%)
Coverage     18 to 64 only                      covered
Base         exactly 100                        between 75 and 95
Total        100                                125
Median       in 25 to 64                        in 25 to 64
```

`compare` never fails. Its `columns` follow the order of the sources, and each column's `cells`
follow the table's brackets. You can read each printed figure from their fields.

- A cell's `count` has the `least` and `most` records that could be in it, and its `share` bounds
  that count as a fraction of the base. Both are none if the cell isn't covered.
- A column's `base` bounds how many of the source's records lie in the table's range, and its
  `total` is how many the source has in all.
- A column's `median` has the `lowest` and `highest` brackets that could hold the base's middle
  record. There's no median or share if the base must be empty.
- The `coverage` of a cell or a column says whether the source asked about all, some or none of it.

A source **covers** the range of the rows that it was first made from, empty ones included, and none
of its records lies outside that. Recoding and harmonizing never change it. If the survey above is
harmonized with the census, it gains an empty row for 65 and over, but that's still "not covered".

## Converting to a larger unit
Sources have to be in the same unit before you harmonize or compare them. Numbers convert as ages
do, by dividing and rounding down, so 23 months is 1 year.

```stet
import local/brackets { Bracket, Row, Source }

fn main() {
  months = Source.new([
    Row { bracket: Bracket.between(0, 11), count: 30 },
    Row { bracket: Bracket.between(12, 23), count: 25 },
    Row { bracket: Bracket.at_least(24), count: 80 },
  ])

  years = months.to_larger_unit(12)
  Console.print("{years.scheme().brackets}")
}
```
```text
[0, 1, 2 and over]
```

Each boundary between two rows has to be a multiple of the divisor. Rows of 0 to 17 and 18 to 35
months are refused, since both would have age 1, so merge them first with `source.recode`.

A source of 6 to 59 months has only part of age 0, which is then a **partial** unit. A cell or
column that holds one lists it in `partial_units`, and is marked with "only part of 0".

## Other calls
- `source.recode(scheme)` adds the counts up into a scheme of your choice. It fails if that would
  split or drop a row that has records.
- `scheme.recode_records(records)` recodes raw records, given each one's bracket, and
  `Source.tally(scheme, records)` counts them. Both fail on a record that doesn't fit.
- `Scheme.finest_for(brackets)` returns the finest scheme that holds any mix of brackets.
- `shared_boundaries(schemes)` lists the boundaries that the schemes all have. A boundary is named
  by the number just above it, so 25 lies between "18 to 24" and "25 to 34".
- `pooled_bounds(sources, bracket)` bounds the count of several sources' records together.
- `common_range(sources)` returns the range that they all cover, without any partial unit.

`stet doc brackets.stet` describes every call, and demo/main.stet is a longer example.

## Limits
- Numbers and counts are whole, so give money in cents, and scale weighted counts first. If your
  labels read "0–10, 10–20", you have to decide which bracket has 10.
- Recoding loses detail, so take bounds from the original sources. Sources are taken to count
  different records, so one's counts never narrow another's bounds.
- Each figure's bounds stand alone, so two neighbors may not both reach their upper bounds at once.
  Don't divide a count's bounds by the base's, but use the share.
- Only `compare` tells "not covered" from 0. The other calls count 0 children in a survey of adults.
- A partly covered column's shares and median are of the part that it covers. To compare like with
  like, fit the table to the `common_range`.
- A tallied source covers its whole scheme, since records can't say what was asked. So tally into
  the brackets that were asked, and then recode.
- `harmonize` gives every source a row for every common bracket, so 8,000 sources that each have a
  bracket of their own take 1.5 GB. For so many, pass their original brackets to
  `Scheme.finest_for`, and recode one source at a time. Otherwise, millions of rows take seconds and
  a few hundred MB.

## What's proved
The compiler proves these rules for every input. Each is about the sources that you pass in, and not
the ones that they were recoded from. The proofs assume that Stet's standard library keeps its
claims, and that memory doesn't run out.

- **Checking.** Brackets are accepted exactly when there's at least one, with no gap or overlap. A
  source also needs counts that aren't negative, and whose total fits in an Int. What a refusal
  names is really at fault. A list of faults has every gap once, and names every bracket that
  overlaps another.
- **Recoding.** A record is recoded exactly when one bracket holds the whole of its own, so an open
  record stays open. A recoded or harmonized source keeps its total and what it covers, and each of
  its counts is the true one, whatever numbers the records really had.
- **Common brackets.** Any one or more sources can be harmonized. The common brackets have a
  boundary exactly where some source has one and no row straddles it, not counting a row that's
  wholly outside its source's covered range. They have every boundary that the sources all share,
  and don't depend on the counts or on the order of the sources. For sources made from rows,
  harmonizing all of one call's results with further sources gives the same brackets as a single
  call.
- **Bounds.** Whatever numbers the records really had inside the covered range, the true count,
  base, share and median are within their bounds, and each bound could really happen. That goes for
  pooled counts too.
- **Coverage.** A source that's made from rows covers just those rows. A cell or column is called
  covered, partly covered or not covered just as the source covers it, and lists just its own
  partial units. A cell has a count just when some of it is covered. The common range has just the
  numbers that every source wholly covers.
- **Converting.** A source is converted exactly when the divisor is at least 1 and divides each
  boundary between its rows. Each record stays in its own row, and an open end stays open. A new
  unit is covered just when some of it was, and wholly covered just when all of it was.
- No call panics.

## What's only tested
- Harmonizing in steps gives the same counts as a single call.
- After a whole chain of calls, a comparison still allows all that the original's records could
  give.
- When several rows or boundaries are at fault, a refusal names the one that NOTES.md says.
- A share's `is_exact` is true just when its ends are equal.
- Values, refusals and comparisons print correctly, and large inputs are fast.
- A program that says `must not panic` can make any call. That test is slow/must_not_panic.sh, which
  is run by hand.

The tests in tests/ compare the package with a model that treats each bracket as a set of numbers.
`stet test --scripts` also runs large inputs, and the examples on this page.
