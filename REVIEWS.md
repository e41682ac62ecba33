# Reviews

## 2027-01-08, at 393dc18
No bug was found. Three gaps could mislead a user, and are listed below for the owner to decide.

### What was tried
All of it went through a separate program that imports the package.
- 140,000 random cases against an independent model, with no difference. They covered `Source.new`,
  `recode`, `tally`, `harmonize`, `shared_boundaries`, `common_range`, `pooled_bounds`,
  `to_larger_unit` and `compare`, with shuffled rows, open and negative ends, empty rows and totals
  near the largest Int. Each printed comparison was matched character by character. Where the model
  refused, only the fact of the refusal was compared.
- By hand: refusals' wording, empty input, ends and divisors at the limits of Int, totals that
  overflow, and names that are blank or have tabs, emoji or Hebrew.
- One call's result given to another: converted, recoded and harmonized sources were compared.
- Size: 3 million equal brackets, a million overlaps, 3 million rows converted, and a million cells
  compared and printed each took under a second. The README's figures for time and memory held.
  A `bounds` call visits each row that it overlaps, so asking for "N and under" at every row is
  quadratic: 0.1 s for 20,000 rows, and 18 s for 200,000. Real tables are far smaller.

### For the owner to decide
Each follows the rules as they're written. In the first two, a comparison says "covered" of numbers
that the source never asked about, which is what its coverage marks were added to prevent.

1. **A harmonized or recoded source is "covered" where it never asked.** Harmonize a survey of
   18–24: 40, 25–64: 60 with a census of 0–17: 30, 18–64: 50, 65+: 25, and compare in the common
   brackets. The original survey shows "not covered" for 0–17 and 65+. The harmonized one shows
   "exactly 0 (0.0%)" for both, and its column is "covered". `survey.recode(census.scheme())` does
   the same, and `common_range` goes from "18 to 64" to "0 and over". Harmonizing and then comparing
   is a natural order, and nothing in the output warns of it. Should a source keep its original
   coverage, or is a warning in the README enough?
2. **A conversion hides that a unit was covered only in part** (open in NOTES.md). Take 6–23: 40,
   24–59: 60 in months. In the table 0–23, 24–59, the first cell is "exactly 40 (40.0%), 6 to 23
   only". Converted by 12, in the same table in years, it's "exactly 40 (40.0%)", and the column is
   "covered". The missing part can be most of the unit: newborns of 0–27 days, converted by 365, are
   "covered" for age 0. Beside a census, such a count reads as that of the whole age. Should the
   conversion be refused, keep the mark, or stay as it is?
3. **`pooled_bounds` calls a count exact although a source never asked.** For 65+, a source of
   18–64: 100 pooled with one of 0–64: 5, 65+: 25 gives "exactly 25". That's true of the records, and
   the owner has settled that these calls count 0 outside a source's range. It's listed because the
   README's remedy, `compare`, gives no pooled figure. Is one with a coverage mark wanted?

## 2027-01-08, at 40c09f3
No bug was found. This review looked where the one above didn't, and adds four gaps to its three.

### What was tried
All of it went through programs that took the package by `stet add`.
- Known answers: 60,000 sources were tallied from records with known numbers, and put through random
  chains of `recode`, `harmonize`, `to_larger_unit` and `compare`. Every new count was the true one,
  and the printed bounds always held the true count, base, share and median.
- 77,000 refusals were matched word for word, including which row, boundary or pair is named when
  several are at fault. `finest_for`, `recode_records` and `boundaries` were checked alongside.
- An importer can't change a source's rows or total, or decode one from JSON, to get past its checks.
- The README's three examples print what it says, and its advice for a refused conversion and for
  8,000 sources works. Names with escapes, line separators or direction overrides don't break a table.
- Changing one argument, with a million rows or 100,000 sources: their order, nested and tied
  brackets, the large scheme first or last, zero or huge counts, and one row or one cell against a
  million. Each took 0.3 s or less. `source.scheme()` copies the brackets, so calling it for each of
  100,000 records, with as many rows, took 14 s. Calling it once before the loop took 9 ms.

### For the owner to decide
None is a wrong answer by the written rules.

4. **A program that says `must not panic` can't be released if it calls `compare`.** Add that line
   to the README's comparison example, in a project of its own. `stet release` fails with "`compare`
   may panic", at parts/base.stet:35 and other places, although the README says "No call panics".
   The package's own release proves every guard, and no panic was seen. Its other calls release
   under that line, and `compare` does under `must only panic explicitly`. Whether the package or
   the toolchain is at fault wasn't established. Should such programs be able to use `compare`?
5. **An empty row merges other sources' brackets** (a rule in NOTES.md). A census of 0–4: 5, 5–9: 6,
   10–17: 7, 18–64: 60 keeps all four when it's harmonized with a survey of 18–64: 100. Give the
   survey a row 0–17: 0, and the census's children become one row, 0–17: 18. No record needs that:
   `survey.recode(census.scheme())` succeeds. Should `harmonize` ignore empty rows, as `recode` does?
6. **Harmonizing in steps can lose detail that one call keeps.** Take children (0–4: 5, 5–17: 13),
   pensioners (65–79: 12, 80+: 4) and workers (18–24: 7, 25–44: 26, 45–64: 25). One call keeps all
   seven brackets. Harmonize the first two, and then those results with the workers, and the workers
   become 18–64: 58. Here the empty row of item 5 is one that the package added itself. Adding a new
   source to last year's result is a natural use. Should it be mended, or the README warn of it?
7. **A printed comparison doesn't show how much of a source the table leaves out.** Take incomes of
   0–9999: 1, 10000–19999: 2, 20000+: 997, in a table of the first two brackets. It prints "33.3%",
   "66.7%", "covered" and a median "in 10000 to 19999". That's right for the base, "exactly 3", but
   the total of 1,000 appears nowhere, so a reader may take it for the source's median. Is a line
   for the total, or for the records outside the table, wanted?

Item 1 also holds for `Source.tally`: adults' records that are tallied into a scheme of all ages are
"covered", with "exactly 0", for 0–17. There the caller has no original source to compare instead.
