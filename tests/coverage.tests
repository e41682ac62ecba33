import brackets { Bracket, Scheme, Source, common_range, harmonize }
import ./helpers {
  Ruler, Sample, between, cell_counts, cell_shares, census, column_of, exactly, from_to,
  has_row_for, is_all_covered, north, only_in, open_row, row, survey, wide_survey,
}
import ./history { History }

test "a harmonized or recoded survey still has no count for the ages that it never asked" {
  common = harmonize([survey(), census()])
  source = each(common.sources[0], survey().recode(census().scheme()))
  expect source.rows == [row(0, 14, 0), row(15, 24, 40), row(25, 64, 60), open_row(65, 0)]

  column = column_of(source, common.scheme.brackets)
  expect column.cells.map(cell => cell.coverage)
    == [:not_covered, :partly_covered(between(18, 24)), :covered, :not_covered]

  expect cell_counts(column) == [none, exactly(40), exactly(60), none]
  expect column.coverage == :partly_covered(between(18, 64))
  expect common_range([source, common.sources[1]]) == between(18, 64)
}

test "a recoded row's records stay inside the covered range" {
  source = wide_survey()
  expect source.rows == [row(15, 24, 40), open_row(25, 60)]
  expect source.bounds(between(15, 17)) == exactly(0)
  expect source.bounds(between(18, 29)) == from_to(40, 100)

  column = column_of(source, [between(15, 17), between(18, 64), Bracket.at_least(65)])
  expect column.cells.map(cell => cell.coverage) == [:not_covered, :covered, :not_covered]
  expect cell_counts(column) == [none, exactly(100), none]
  expect cell_shares(column) == ["none", "1", "none"]
  expect column.median == only_in(between(18, 64))
}

test "a range is still covered after recoding drops its empty row" {
  source = Source.new([row(0, 17, 0), row(18, 64, 100)]).recode(Scheme.new([between(18, 64)]))
  expect source.rows == [row(18, 64, 100)]
  expect common_range([source]) == between(0, 64)
  expect source != Source.new(source.rows)

  column = column_of(source, [between(0, 17)])
  expect is_all_covered(column) and cell_counts(column) == [exactly(0)]
}

test "a tallied source covers the scheme that it was tallied into" {
  records: List<Bracket> = [between(18, 24), between(25, 64)]
  all_ages = Scheme.new([between(0, 17), between(18, 64), Bracket.at_least(65)])

  direct = column_of(Source.tally(all_ages, records), [between(0, 17)])
  expect is_all_covered(direct) and cell_counts(direct) == [exactly(0)]

  recoded = Source.tally(Scheme.new(records), records).recode(all_ages)
  expect column_of(recoded, [between(0, 17)]).cells[0].coverage is :not_covered
}

test "the common range is what all of the sources cover" {
  expect common_range([census(), survey()]) == between(18, 64)
  expect common_range([north(), census()]) == Bracket.at_least(18)
  expect common_range([survey(), Source.new([open_row(64, 1)])]) == Bracket.exactly(64)
}

test "an empty row is part of a source's range" {
  expect common_range([Source.new([row(0, 19, 5), row(20, 39, 0)]), north()]) == between(18, 39)
}

test "there's no common range without a shared number, or without a source" {
  expect common_range([survey(), Source.new([open_row(65, 25)])]) is none
  expect common_range([]) is none
}

test "the common range has just the numbers that every source has" (samples: List<Sample>) {
  ruler = each(Ruler.all)
  sources = samples.map(sample => ruler.source(sample))
  shared_numbers = ruler.numbers()
    .filter(number => sources.size > 0 and sources.all(source => has_row_for(source, number)))

  expect (common_range(sources).map(range => ruler.members(range)) else []) == shared_numbers
}

test "the common range goes by what the originals asked" (a: History, b: History) {
  ruler = each(Ruler.all)
  both = [each(a.stages_on(ruler)), each(b.stages_on(ruler))]
  range = common_range(both.map(derived => derived.source))
  expect (range.map(bracket => ruler.members(bracket)) else [])
    == ruler.numbers().filter(number => both.all(derived => derived.was_wholly_asked(number)))
}

test "a unit is covered only if the original asked all of it" (history: History) {
  ruler = each(Ruler.all)
  derived = each(history.stages(ruler))
  for unit in ruler.numbers().map(number => number.floor_div(derived.scale)) + ruler.numbers() {
    cell = column_of(derived.source, [Bracket.exactly(unit)]).cells[0]
    is_whole = derived.was_wholly_asked(unit)
    expect (cell.count is not none) == derived.was_asked(unit)
    expect (cell.coverage is :covered) == is_whole
    expect "{cell}".ends_with(", only part of {unit}") == (derived.was_asked(unit) and not is_whole)
    expect (common_range([derived.source]) is some(range) and range.has(unit)) == is_whole
  }
}
