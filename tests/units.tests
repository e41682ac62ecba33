import brackets {
  BadConversion, Bounds, Bracket, NamedSource, Row, Scheme, Source, common_range, compare,
  harmonize,
}
import ./helpers {
  Ruler, Sample, between, census, column_of, counts_of, open_row, printed_cells, row,
}

fn clinic() -> Source {
  Source.new([row(0, 11, 30), row(12, 23, 25), row(24, 59, 80)])
}

// What a refused conversion says.
fn refusal_of(source: Source, divisor: Int) -> Text {
  _ = source.to_larger_unit(divisor) catch e { return "{e}" }
  panic("the conversion wasn't refused")
}

test "months become completed years, and the original is left as it was" {
  months = clinic()
  years = months.to_larger_unit(12)
  expect years.rows == [row(0, 0, 30), row(1, 1, 25), row(2, 4, 80)]
  expect years.total == 135
  expect months == clinic()
}

test "a converted source is harmonized and bounded like any other" {
  years = clinic().to_larger_unit(12)
  common = harmonize([years, Source.new([row(0, 1, 40), row(2, 4, 70)])])
  expect common.scheme.brackets == [between(0, 1), between(2, 4)]
  expect counts_of(common.sources[0]) == [55, 80]
  expect years.bounds(between(0, 2)) == Bounds { least: 55, most: 135 }
}

test "cents become dollars, and an empty row stays" {
  cents = Source.new([
    row(0, 2_499_999, 310),
    row(2_500_000, 4_999_999, 0),
    row(5_000_000, 9_999_999, 510),
  ])

  expect cents.to_larger_unit(100).rows
    == [row(0, 24_999, 310), row(25_000, 49_999, 0), row(50_000, 99_999, 510)]
}

test "negative numbers round down too" {
  profits = Source.new([row(-5000, -1001, 4), row(-1000, -1, 9), row(0, 9999, 60)])
  expect profits.to_larger_unit(1000).rows == [row(-5, -2, 4), row(-1, -1, 9), row(0, 9, 60)]
}

test "a divisor of 1 gives an equal source, and one under 1 is refused" {
  expect clinic().to_larger_unit(1) == clinic()
  expect refusal_of(clinic(), 0) == "the divisor must be at least 1, but it's 0"
  expect refusal_of(clinic(), -12) == "the divisor must be at least 1, but it's -12"

  divisor = each(0, -1, -12, Int.min_value())
  expect clinic().to_larger_unit(divisor) fails BadConversion.divisor_under_one(named)
    and named == divisor
}

test "the largest counts are kept" {
  waits = Source.new([row(0, 59, 9_223_372_036_854_775_806), row(60, 179, 1)])
  expect waits.to_larger_unit(60).rows == [row(0, 0, 9_223_372_036_854_775_806), row(1, 2, 1)]
  expect waits.to_larger_unit(60).total == Int.max_value()
}

test "open ends stay open" {
  cents =
    Source.new([Row { bracket: Bracket.at_most(-1), count: 3 }, row(0, 99, 4), open_row(100, 5)])
  dollars = cents.to_larger_unit(100)
  expect "{dollars.scheme().brackets}" == "[-1 and under, 0, 1 and over]"
  expect dollars.bounds(Bracket.at_least(1)) == Bounds { least: 5, most: 5 }
  expect dollars.bounds(between(0, Int.max_value() / 100)) == Bounds { least: 4, most: 9 }
}

test "rows that would overlap are refused, lowest first, until they're merged" {
  months = Source.new([row(0, 11, 1), row(12, 17, 2), row(18, 29, each(0, 3)), row(30, 35, 4)])
  expect refusal_of(months, 12)
    == "12 to 17 and 18 to 29 would overlap, since 18 isn't a multiple of 12"

  merged = months.recode(Scheme.new([between(0, 11), between(12, 35)]))
  expect merged.to_larger_unit(12).rows == [row(0, 0, 1), row(1, 2, months.total - 1)]
}

test "empty rows that recoding added can make a conversion overlap" {
  months = Source.new([row(12, 23, 5), row(24, 35, 7)])
  expect months.to_larger_unit(12).rows == [row(1, 1, 5), row(2, 2, 7)]

  scheme = Scheme.new([between(0, 5), between(6, 11), between(12, 23), between(24, 35)])
  expect refusal_of(months.recode(scheme), 12)
    == "0 to 5 and 6 to 11 would overlap, since 6 isn't a multiple of 12"
}

test "a source may start and stop partway through a unit" {
  months = Source.new([row(6, 23, 7), row(24, 50, 8)])
  expect months.to_larger_unit(12).rows == [row(0, 1, 7), row(2, 4, 8)]
}

fn nutrition() -> Source { Source.new([row(6, 11, 60), row(12, 59, 480)]) }

test "a year that was only partly asked is marked" {
  whole_years = Scheme.new([between(0, 11), between(12, 59)])
  years = each(nutrition(), nutrition().recode(whole_years)).to_larger_unit(12)
  expect years.rows == [row(0, 0, 60), row(1, 4, 480)]
  expect printed_cells(years, years.scheme().brackets)
    == ["exactly 60 (11.1%), only part of 0", "exactly 480 (88.9%)"]

  column = column_of(years, years.scheme().brackets)
  expect column.coverage == :partly_covered(between(0, 4)) and column.partial_units == [0]
  expect column.cells.map(cell => cell.coverage) == [:partly_covered(between(0, 0)), :covered]
  expect column.cells.map(cell => cell.partial_units) == [[0], []]
  expect "{column.cells[0].share?.least else panic("no share")}" == "1/9"
  expect common_range([years, census()]) == between(1, 4)
  expect printed_cells(harmonize([years, census()]).sources[0], [between(0, 14)])
    == ["exactly 540 (100.0%), 0 to 4 only, only part of 0"]
}

test "the last unit may be partial, or both ends" {
  years = Source.new([row(0, 11, 30), row(12, 24, 26)]).to_larger_unit(12)
  expect years.rows == [row(0, 0, 30), row(1, 2, 26)]
  expect printed_cells(years, [between(0, 1), between(2, 2)])
    == ["between 30 and 56 (53.5% to 100.0%)", "between 0 and 26 (0.0% to 46.5%), only part of 2"]

  expect common_range([years]) == between(0, 1)

  both = Source.new([row(6, 18, 5)]).to_larger_unit(12)
  expect printed_cells(both, [between(0, 1)]) == ["exactly 5 (100.0%), only part of 0 and 1"]
  expect common_range([both]) is none
}

test "a negative unit may be partial" {
  dollars = Source.new([row(-150, -1, 3), row(0, 249, 5)]).to_larger_unit(100)
  expect dollars.rows == [row(-2, -1, 3), row(0, 2, 5)]
  expect common_range([dollars]) == between(-1, 1)

  signs = Scheme.new([Bracket.at_most(-1), Bracket.at_least(0)])
  expect printed_cells(dollars, signs.brackets) == [
    "exactly 3 (37.5%), -2 to -1 only, only part of -2",
    "exactly 5 (62.5%), 0 to 2 only, only part of 2",
  ]

  printed = "{compare([NamedSource { name: "Dollars", source: dollars }], signs)}"
  expect printed.lines()[3] == "Coverage      -2 to 2 only, only part of -2 and 2"
}

test "a unit is still partial after recoding drops its empty row" {
  years = Source.new([row(6, 11, 0), row(12, 59, 480)]).to_larger_unit(12)
  expect printed_cells(years.recode(Scheme.new([between(1, 4)])), [between(0, 0), between(1, 4)])
    == ["exactly 0 (0.0%), only part of 0", "exactly 480 (100.0%)"]
}

test "a source may cover no whole unit" {
  newborns = Source.new([row(0, 27, 9)]).to_larger_unit(365)
  expect printed_cells(newborns, [between(0, 0)]) == ["exactly 9 (100.0%), only part of 0"]
  expect common_range([newborns]) is none

  // A source doesn't keep which part of the unit it had.
  expect newborns == Source.new([row(28, 364, 9)]).to_larger_unit(365)
}

test "a partial unit stays marked through another conversion" {
  decades = Source.new([row(6, 119, 50)]).to_larger_unit(12).to_larger_unit(10)
  expect printed_cells(decades, [between(0, 0)]) == ["exactly 50 (100.0%), only part of 0"]
}

test "an end that's open, or on a whole unit, isn't partial" {
  years = each(
    Source.new([row(0, 11, 30), row(12, 59, 80)]),
    Source.new([Row { bracket: Bracket.at_most(11), count: 3 }, open_row(12, 4)]),
  ).to_larger_unit(12)

  expect column_of(years, years.scheme().brackets).coverage is :covered
  expect common_range([years]) == years.scheme().span()
}

// Rounds down without `floor_div`, which the package uses.
fn completed_units(number: Int, divisor: Int) -> Int {
  toward_zero = number / divisor
  if toward_zero * divisor > number { toward_zero - 1 } else { toward_zero }
}

// Divides a row's closed ends and rounds them down, without a thought for its neighbors.
fn model_row(given: Row, divisor: Int) -> Row {
  low = given.bracket.low().map(end => completed_units(end, divisor)) else Int.min_value()
  high = given.bracket.high().map(end => completed_units(end, divisor)) else Int.max_value()
  row(low, high, given.count)
}

test "a conversion matches the model, and is refused just if its rows are" (sample: Sample) {
  source = each(Ruler.all).source(sample)
  divisor = each(1, 2, 3, 7, 1 << 62, Int.max_value())
  rows = source.rows.map(given => model_row(given, divisor))

  expected = Source.new(rows) catch _ {
    at = try rows.find_where(a => rows.count(b => a.bracket.overlaps(b.bracket)) > 1)
    (lower, upper) = (source.rows[at].bracket, source.rows[at + 1].bracket)
    expect source.to_larger_unit(divisor) fails named
      and named == BadConversion.would_overlap(lower, upper, divisor)
    return
  }

  converted = source.to_larger_unit(divisor)
  expect converted.rows == expected.rows and converted.total == expected.total

  // A source that's made from rows has no partial unit.
  span = source.scheme().span()
  edges = [span.low() else 0, span.high().map(high => high + 1) else 0]
  expect (converted == expected) == edges.all(edge => edge % divisor == 0)
}
