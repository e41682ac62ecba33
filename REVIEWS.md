# Reviews

## 2027-01-08, at 393dc18
No bug was found. Three gaps could mislead a user, and are listed below for the owner to decide.

### What was tried
All of it went through a separate program that imports the package.
- 140,000 random cases against an independent model, with no difference. They covered `Source.new`,
  `recode`, `tally`, `harmonize`, `shared_boundaries`, `common_range`, `pooled_bounds`,
  `to_larger_unit` and `compare`, with shuffled rows, open and negative ends, empty rows and totals
  near the largest Int. Each printed comparison was matched character by character. Where the model
  refused, only the fact of the refusal was compared.
- By hand: refusals' wording, empty input, ends and divisors at the limits of Int, totals that
  overflow, and names that are blank or have tabs, emoji or Hebrew.
- One call's result given to another: converted, recoded and harmonized sources were compared.
- Size: 3 million equal brackets, a million overlaps, 3 million rows converted, and a million cells
  compared and printed each took under a second. The README's figures for time and memory held.
  A `bounds` call visits each row that it overlaps, so asking for "N and under" at every row is
  quadratic: 0.1 s for 20,000 rows, and 18 s for 200,000. Real tables are far smaller.

### For the owner to decide
Each follows the rules as they're written. In the first two, a comparison says "covered" of numbers
that the source never asked about, which is what its coverage marks were added to prevent.

1. **A harmonized or recoded source is "covered" where it never asked.** Harmonize a survey of
   18–24: 40, 25–64: 60 with a census of 0–17: 30, 18–64: 50, 65+: 25, and compare in the common
   brackets. The original survey shows "not covered" for 0–17 and 65+. The harmonized one shows
   "exactly 0 (0.0%)" for both, and its column is "covered". `survey.recode(census.scheme())` does
   the same, and `common_range` goes from "18 to 64" to "0 and over". Harmonizing and then comparing
   is a natural order, and nothing in the output warns of it. Should a source keep its original
   coverage, or is a warning in the README enough?
2. **A conversion hides that a unit was covered only in part** (open in NOTES.md). Take 6–23: 40,
   24–59: 60 in months. In the table 0–23, 24–59, the first cell is "exactly 40 (40.0%), 6 to 23
   only". Converted by 12, in the same table in years, it's "exactly 40 (40.0%)", and the column is
   "covered". The missing part can be most of the unit: newborns of 0–27 days, converted by 365, are
   "covered" for age 0. Beside a census, such a count reads as that of the whole age. Should the
   conversion be refused, keep the mark, or stay as it is?
3. **`pooled_bounds` calls a count exact although a source never asked.** For 65+, a source of
   18–64: 100 pooled with one of 0–64: 5, 65+: 25 gives "exactly 25". That's true of the records, and
   the owner has settled that these calls count 0 outside a source's range. It's listed because the
   README's remedy, `compare`, gives no pooled figure. Is one with a coverage mark wanted?
