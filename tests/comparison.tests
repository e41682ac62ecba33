// Worked cases of a comparison.
import brackets { Bracket, Column, MedianBounds, NamedSource, Scheme, Source, compare }
import ./helpers {
  between, cell_counts, cell_shares, census, column_of, exactly, from_to, is_all_covered, north,
  only_in, open_row, row, south, survey,
}

fn percentages(column: Column) -> List<Text> {
  column.cells.filter_map(cell => cell.share).map(share => "{share}")
}

test "two surveys are compared in brackets that neither used" {
  scheme = Scheme.new([between(18, 29), between(30, 64), Bracket.at_least(65)])
  sources: List<NamedSource> = [
    NamedSource { name: "North", source: north() },
    NamedSource { name: "South", source: south() },
  ]

  columns = compare(sources, scheme).columns
  expect columns.map(column => column.name) == ["North", "South"]
  expect columns.all(column => is_all_covered(column))
  expect columns.all(column => column.median == only_in(between(30, 64)))

  expect columns[0].base == exactly(300)
  expect cell_counts(columns[0]) == [from_to(40, 100), from_to(150, 210), exactly(50)]
  expect cell_shares(columns[0]) == ["2/15 to 1/3", "1/2 to 7/10", "1/6"]
  expect percentages(columns[0]) == ["13.3% to 33.4%", "50.0% to 70.0%", "16.7%"]

  expect columns[1].base == exactly(260)
  expect cell_counts(columns[1]) == [exactly(70), from_to(90, 190), from_to(0, 100)]
  expect cell_shares(columns[1]) == ["7/26", "9/26 to 19/26", "0 to 5/13"]
  expect percentages(columns[1]) == ["26.9%", "34.6% to 73.1%", "0.0% to 38.5%"]
}

test "no sources gives no columns" { expect compare([], survey().scheme()).columns.is_empty() }

test "columns keep their order, whatever their names" {
  names: List<Text> = ["b", "", "a", "b"]
  sources = names.map(name => NamedSource { name, source: survey() })
  expect compare(sources, north().scheme()).columns.map(column => column.name) == names
}

test "a survey has no count for the ages that it never asked" {
  column = column_of(survey(), census().scheme().brackets)
  expect column.cells.map(cell => cell.coverage)
    == [:not_covered, :partly_covered(between(18, 24)), :covered, :not_covered]

  expect cell_counts(column) == [none, exactly(40), exactly(60), none]
  expect cell_shares(column) == ["none", "2/5", "3/5", "none"]
  expect column.coverage == :partly_covered(between(18, 64))
  expect column.base == exactly(100)
  expect column.median == only_in(between(25, 64))
}

test "a table outside the source's range has an empty base" {
  column = column_of(survey(), [between(70, 79)])
  expect column.coverage is :not_covered and column.cells[0].coverage is :not_covered
  expect cell_counts(column) == [none]
  expect cell_shares(column) == ["none"]
  expect column.base == exactly(0)
  expect column.median is none
}

test "a row that straddles an end of the table may be in the base or not" {
  column = column_of(census(), survey().scheme().brackets)
  expect column.base == from_to(50, 70)
  expect cell_counts(column) == [from_to(0, 20), exactly(50)]
  expect cell_shares(column) == ["0 to 2/7", "5/7 to 1"]
  expect column.median == only_in(between(25, 64))
}

test "rows may straddle both ends of the table" {
  source = Source.new([row(10, 19, 30), row(20, 29, 20), row(30, 39, 10)])
  column = column_of(source, [between(15, 19), between(20, 29), between(30, 34)])
  expect column.base == from_to(20, 60)
  expect cell_shares(column) == ["0 to 3/5", "1/3 to 1", "0 to 1/3"]
  expect column.median == MedianBounds { lowest: between(15, 19), highest: between(20, 29) }
}

test "a base may be empty or not" {
  column =
    column_of(Source.new([row(0, 19, 5), row(20, 39, 0)]), [between(10, 19), between(20, 39)])
  expect column.base == from_to(0, 5)
  expect cell_counts(column) == [from_to(0, 5), exactly(0)]
  expect cell_shares(column) == ["1", "0"]
  expect percentages(column) == ["100.0%", "0.0%"]
  expect column.median == only_in(between(10, 19))
}

test "an empty row is covered, with a count of 0" {
  column =
    column_of(Source.new([row(0, 19, 5), row(20, 39, 0)]), [between(20, 29), between(30, 39)])
  expect is_all_covered(column)
  expect cell_counts(column) == [exactly(0), exactly(0)]
  expect cell_shares(column) == ["none", "none"]
  expect column.median is none
}

test "a half rounds up in a known share, and an even base has the lower median" {
  source = Source.new([row(0, 9, 1), row(10, 19, 7), open_row(20, 8)])
  column = column_of(source, source.scheme().brackets)
  expect percentages(column) == ["6.3%", "43.8%", "50.0%"]
  expect column.median == only_in(between(10, 19))
}

test "shares and the median are exact at the largest total" {
  source = Source.new([row(0, 9, 1), row(10, 19, 9223372036854775806)])
  column = column_of(source, [between(0, 14), between(15, 19)])
  expect cell_shares(column)
    == ["1/9223372036854775807 to 1", "0 to 9223372036854775806/9223372036854775807"]

  expect percentages(column) == ["0.0% to 100.0%", "0.0% to 100.0%"]
  expect column.median == MedianBounds { lowest: between(0, 14), highest: between(15, 19) }
}
