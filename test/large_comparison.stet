// Compares far more rows and cells than real tables have, so that work which grew with their
// product, or with the counts, would show.
import brackets { Bounds, Bracket, NamedSource, Row, Scheme, Source, common_range, compare }
import ./verify { verify }

const per_row = 1_000_000_000_000

fn even_scheme(low: Int, width: Int, size: Int) -> Scheme {
  Scheme.new(List.filled_by(size, i => Bracket.from_until(low + i * width, low + (i + 1) * width)))
}

fn even_source(low: Int, width: Int, size: Int) -> NamedSource {
  rows = even_scheme(low, width, size).brackets.map(bracket => Row { bracket, count: per_row })
  NamedSource { name: "From {low}", source: Source.new(rows) }
}

// Each bracket of the table holds one row of the first source and straddles two more. The second
// source's only row straddles the whole table.
fn verify_many_rows_and_cells() {
  size = 500_000
  scheme = even_scheme(1, 4, size)
  comparison = compare([even_source(0, 2, 2 * size + 1), even_source(0, 5 * size, 1)], scheme)

  fine = comparison.columns[0]
  verify("the base", fine.base.least == (2 * size - 1) * per_row)
  verify("the base", fine.base.most == (2 * size + 1) * per_row)
  verify(
    "counts",
    fine.cells.all(cell => cell.count == Bounds { least: per_row, most: 3 * per_row }),
  )
  verify(
    "shares",
    fine.cells[1..size - 1].all(
      cell => cell.share is some(share)
        and "{share.least} to {share.most}" == "1/1000001 to 1/333333"
    ),
  )

  verify("the median", fine.median?.lowest == scheme.brackets[size / 2 - 1])
  verify("the median", fine.median?.highest == scheme.brackets[size / 2])

  coarse = comparison.columns[1]
  verify("the median", coarse.median?.lowest == scheme.brackets[0])
  verify("the median", coarse.median?.highest == scheme.brackets[size - 1])
  verify("printing", "{comparison}".count("(0.0% to 100.0%)") == size)
}

fn verify_many_sources() {
  sources = List.filled_by(100_000, i => even_source(i, 100_000, 3))
  range = common_range(sources.map(named => named.source))
  verify("common_range", range == Bracket.between(99_999, 299_999))

  comparison = compare(sources, even_scheme(0, 100_000, 5))
  verify("the base", comparison.columns.all(column => column.base.least == 3 * per_row))
  verify("printing", "{comparison}".count("not covered") == 100_001)
}

// Nearly all of the rows are outside the covered range, and both of its ends are partial.
fn verify_many_uncovered_rows() {
  size = 500_000
  source = even_source(1, 2, 1).source.recode(even_scheme(0, 4, size)).to_larger_unit(2)

  comparison = compare([NamedSource { name: "Narrow", source }], even_scheme(0, 1, size))
  verify("coverage", comparison.columns[0].cells.count(cell => cell.count is not none) == 2)
  verify("printing", "{comparison}".count("only part of") == 3)
}

fn main() {
  verify_many_rows_and_cells()
  verify_many_sources()
  verify_many_uncovered_rows()
}
