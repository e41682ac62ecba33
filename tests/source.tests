import brackets {
  BadCount, BadScheme, Bracket, Misfit, RecordMisfit, Row, Scheme, Source, harmonize,
}
import ./helpers { Layout, Ruler, Sample, between, counts_of, open_row, row }

test "rows are put in order, and keep their counts" {
  source = Source.new([row(25, 34, 60), row(18, 24, 40)])
  expect source.rows == [row(18, 24, 40), row(25, 34, 60)]
  expect source.total == 100
  expect source.scheme().brackets == [between(18, 24), between(25, 34)]
}

test "a source with a gap, an overlap or no rows is refused" {
  expect Source.new([row(18, 24, 1), row(26, 34, 1)]) fails BadScheme { faults: [:gap(_)] }
  expect Source.new([row(18, 25, 1), row(25, 34, 1)]) fails BadScheme { faults: [:overlap(_, _)] }
  expect Source.new([]) fails BadScheme { faults: [:no_brackets] }
}

test "a negative count is refused" {
  expect Source.new([row(18, 24, 5), row(25, 34, -1)]) fails BadCount.negative(_)
  expect "{BadCount.negative(row(25, 34, -1))}" == "the count for 25 to 34 is negative: -1"
}

test "a bad count is reported ahead of a gap" {
  expect Source.new([row(18, 24, 5), row(30, 34, -1)]) fails BadCount.negative(_)
}

test "a total may be as large as an Int, and no larger" {
  largest = Source.new([row(0, 0, Int.max_value() - 1), row(1, 1, 1)])
  expect counts_of(largest.recode(Scheme.new([between(0, 1)]))) == [Int.max_value()]
  expect Source.new([row(0, 0, Int.max_value()), row(1, 1, 1)]) fails BadCount.total_too_large
  expect "{BadCount.total_too_large}" == "the counts add up to more than 9223372036854775807"
}

test "counts are added up into wider brackets" {
  source = Source.new([row(18, 24, 40), row(25, 34, 60), row(35, 44, 7)])
  scheme = Scheme.new([Bracket.at_most(17), between(18, 34), Bracket.at_least(35)])
  expect counts_of(source.recode(scheme)) == [0, 100, 7]
}

test "a row is neither split nor dropped, unless it's empty" {
  scheme = Scheme.new([between(18, 29), between(30, 34)])
  expect Source.new([row(18, 24, 40), row(25, 34, 1)]).recode(scheme) fails Misfit.straddles(_, 30)
  expect Source.new([row(30, 34, 40), row(35, 44, 1)]).recode(scheme) fails Misfit.outside(_)

  sparse = Source.new([row(18, 24, 40), row(25, 34, 0), row(35, 44, 0)])
  expect counts_of(sparse.recode(scheme)) == [40, 0]
}

test "an open row can be recoded into closed brackets only if it's empty" {
  closed = Scheme.new([between(18, 64), between(65, 120)])
  occupied = Source.new([row(18, 64, 5), open_row(65, 1)])
  expect occupied.recode(closed) fails Misfit.straddles(_, 121)

  empty = Source.new([row(18, 64, 5), open_row(65, 0)])
  expect empty.recode(closed).rows == [row(18, 64, 5), row(65, 120, 0)]
  expect harmonize([empty]).scheme.span() == Bracket.at_least(18)
}

test "records are tallied, and one that straddles a boundary is named" {
  scheme = Scheme.new([between(18, 29), Bracket.at_least(30)])
  records = [Bracket.exactly(29), between(18, 24), Bracket.at_least(65)]
  expect counts_of(Source.tally(scheme, records)) == [2, 1]
  expect counts_of(Source.tally(scheme, [])) == [0, 0]
  expect Source.tally(scheme, [between(18, 24), between(25, 34)]) fails RecordMisfit {
    index: 1,
    ..,
  }
}

test "recoding counts and tallying records both match the model" (sample: Sample, layout: Layout) {
  ruler = each(Ruler.all)
  source = ruler.source(sample)
  scheme = ruler.scheme(layout)
  records = source.rows.flat_map(each => List.filled(each.count, each.bracket))
  expected = scheme.brackets.map(bracket => Row {
    bracket,
    count: records.count(record => ruler.is_within(record, bracket)),
  })

  if expected.sum(each => each.count) == records.size {
    expect source.recode(scheme).rows == expected
    expect Source.tally(scheme, records) == Source.new(expected)

    // Sources that cover different ranges aren't equal, even if their rows are.
    is_same_range = scheme.span() == source.scheme().span()
    expect (Source.tally(scheme, records) == source.recode(scheme)) == is_same_range
  } else {
    // The records are in the order of their rows, so each call stops at the same bracket.
    index = try records.find_where(
      record => not scheme.brackets.any(each => ruler.is_within(record, each))
    )
    _ = scheme.recode(records[index]) catch misfit {
      refusal = RecordMisfit { index, misfit }
      expect source.recode(scheme) fails named and named == misfit
      expect Source.tally(scheme, records) fails named and named == refusal
      expect scheme.recode_records(records) fails named and named == refusal
      return
    }

    panic("a record that doesn't fit was recoded")
  }
}
