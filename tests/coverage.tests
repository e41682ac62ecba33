import brackets { Bracket, Source, common_range }
import ./helpers {
  Ruler, Table, between, census, column_of, is_covered_by, north, open_row, row, survey,
}
import ./history { History }

test "the common range is what all of the sources cover" {
  expect common_range([census(), survey()]) == between(18, 64)
  expect common_range([north(), census()]) == Bracket.at_least(18)
  expect common_range([survey(), Source.new([open_row(64, 1)])]) == Bracket.exactly(64)
}

test "an empty row is part of a source's range" {
  expect common_range([Source.new([row(0, 19, 5), row(20, 39, 0)]), north()]) == between(18, 39)
}

test "there's no common range without a shared number, or without a source" {
  expect common_range([survey(), Source.new([open_row(65, 25)])]) is none
  expect common_range([]) is none
}

test "the common range has just the numbers that every source has" (samples: List<Table>) {
  ruler = each(Ruler.all)
  sources = samples.map(sample => ruler.source(sample))
  shared_numbers = ruler.numbers()
    .filter(number => sources.size > 0 and sources.all(source => is_covered_by(source, number)))

  expect (common_range(sources).map(range => ruler.members(range)) else []) == shared_numbers
}

test "the common range goes by what the originals asked" (a: History, b: History) {
  ruler = each(Ruler.all)
  both = [each(a.stages_on(ruler)), each(b.stages_on(ruler))]
  range = common_range(both.map(derived => derived.source))
  expect (range.map(bracket => ruler.members(bracket)) else [])
    == ruler.numbers().filter(number => both.all(derived => derived.was_wholly_asked(number)))
}

test "a unit is covered only if the original asked all of it" (history: History) {
  ruler = each(Ruler.all)
  derived = each(history.stages(ruler))
  for unit in ruler.numbers().map(number => number.floor_div(derived.scale)) + ruler.numbers() {
    cell = column_of(derived.source, [Bracket.exactly(unit)]).cells[0]
    is_whole = derived.was_wholly_asked(unit)
    expect (cell.count is not none) == derived.was_asked(unit)
    expect (cell.coverage is :covered) == is_whole
    expect "{cell}".ends_with(", only part of {unit}") == (derived.was_asked(unit) and not is_whole)
    expect (common_range([derived.source]) is some(range) and range.has(unit)) == is_whole
  }
}
