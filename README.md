# brackets
A Stet package that harmonizes records whose numbers were collected in different brackets. It checks
each source for gaps and overlaps, finds the finest brackets that the sources have in common, and
recodes records and counts into them. For any other bracket, it gives the smallest and largest
possible count. It never guesses which side of a boundary a record is on.

Add it to your project with `stet add PATH/TO/THIS/FOLDER local/brackets`, and then:

```stet
import local/brackets { Bracket, Row, Source, harmonize }

fn main() {
  north = Source.new([
    Row { bracket: Bracket.between(18, 24), count: 40 },
    Row { bracket: Bracket.between(25, 34), count: 60 },
    Row { bracket: Bracket.at_least(35), count: 200 },
  ])

  south = Source.new([
    Row { bracket: Bracket.between(18, 29), count: 70 },
    Row { bracket: Bracket.between(30, 34), count: 20 },
    Row { bracket: Bracket.at_least(35), count: 170 },
  ])

  common = harmonize([north, south])
  Console.print("{common.scheme.brackets}")  // [18 to 34, 35 and over]
  Console.print("{common.sources[1].rows.map(row => row.count)}")  // [90, 170]
  Console.print("{common.scheme.recode(Bracket.between(25, 34))}")  // 18 to 34
  Console.print("{north.bounds(Bracket.between(18, 29))}")  // between 40 and 100
}
```

demo/main.stet is a longer example.

## The calls
A **Bracket** is a range of whole numbers: `between(18, 24)`, `from_until(10, 20)` for "10 to under
20", `at_least(65)`, `at_most(17)`, `exactly(7)` or `any_number()`. For amounts with decimals, use
the smallest unit, such as cents. A **boundary** is named by the number just above it, so 25 lies
between "18 to 24" and "25 to 34". A **Scheme** is a set of brackets with no gap or overlap, and a
**Source** also has a count for each.

| Call | What it does |
|-|-|
| `Scheme.new(brackets)`, `Source.new(rows)` | Checks and sorts them, or fails with a list of the gaps and overlaps. |
| `Source.tally(scheme, records)` | Makes a source by counting records, given each one's bracket. |
| `shared_boundaries(schemes)` | Lists the boundaries that they all have. |
| `harmonize(sources)` | Returns the finest common scheme, and each source recoded into it. |
| `Scheme.finest_for(brackets)` | Returns the finest scheme that holds any mix of brackets, such as those of raw records. |
| `scheme.recode(bracket)`, `scheme.recode_records(records)` | Gives a record its bracket in the scheme, or fails if it straddles a boundary or lies outside. `locate` returns that bracket's index. |
| `source.recode(scheme)` | Adds the counts up into a scheme of your choice, or fails if that would split or drop a row that has records. |
| `source.bounds(bracket)` | Returns the `least` and `most` records that could be in any bracket. |
| `pooled_bounds(sources, bracket)` | Does the same for several sources' records together. |

- Take bounds from the original sources, since recoding loses detail. Each bracket's bounds stand
  alone: two neighbors may not both reach their upper bounds at once.
- Counts are of a source's own records. A survey of adults counts 0 in "0 to 17" because it didn't
  ask any children. If your sources cover different ranges, look at each original's
  `scheme().span()` before you compare their counts.
- If your table is labeled "0–10, 10–20", decide which bracket has 10. With `between`, it's an overlap.

No call does much more work than sorting its input. A test that runs them on 1.6 million rows and 3
million records takes about 2 seconds and 160 MB.

## What's proved
- Brackets are accepted exactly when there's at least one, with no gap or overlap. A source also
  needs counts that aren't negative, and whose total fits in an Int.
- Recoding keeps each source's total, and each new count is that of the rows or records that lie
  wholly in its bracket.
- A record is recoded exactly when one bracket holds the whole of its own, and it gets that bracket.
  So an open-ended record only ever gets an open-ended bracket.
- Any one or more sources can be harmonized. The common brackets hold every source's brackets and
  reach no further, and none that a source uses could be cut without cutting a source's bracket.
- The shared boundaries are exactly those that every scheme has.
- Whatever numbers the records really had, the true count is within the bounds. For each bound, there
  are numbers that the records could have had which give exactly that count (proofs/bounds.stet).
- No call panics.

## What's only tested
- What a failure says: which gaps and overlaps are listed, and which record or boundary is named.
- That a range between the sources, which none of them covers, becomes a single bracket.
- That every count between the two bounds is possible too.
- How values print, and speed.

The tests compare the package with a model that treats each bracket as a set of numbers.
