// Says what the bounds mean, in terms of the numbers that the records might really have had.
// Nothing here relies on how the bounds are worked out.

part of brackets

// One way that things could really be: for each row, the number of each of its records.
pub spec data Truth { numbers: [[Int]] }

// Each row has as many records as it says, and each record's number is in its row's bracket.
pub spec fn Truth.explains(self, rows: [Row]) -> Bool {
  @numbers.size == rows.size and every i, row in rows { could_fill(@numbers[i], row) }
}

// How many of the records really are in the bracket.
pub spec fn Truth.count_in(self, bracket: Bracket) -> Int {
  @numbers.sum(numbers => numbers.count(number => is_in(number, bracket)))
}

spec fn could_fill(numbers: [Int], row: Row) -> Bool {
  numbers.size == row.count and every number in numbers { is_in(number, row.bracket) }
}

spec fn is_in(number: Int, bracket: Bracket) -> Bool { bracket.first <= number <= bracket.last }

// The true count is within the bounds, and it could be either of them.
pub spec fn Bounds.is_tight_for(self, rows: [Row], bracket: Bracket) -> Bool {
  (every truth: Truth {
    if truth.explains(rows) { @least <= truth.count_in(bracket) <= @most }
  })
    and (any truth: Truth { truth.explains(rows) and truth.count_in(bracket) == @least })
    and any truth: Truth { truth.explains(rows) and truth.count_in(bracket) == @most }
}

pub proof fn bounds_are_tight(source: Source, bracket: Bracket) {
  claim source.bounds(bracket).is_tight_for(source.rows, bracket)

  sums_are_tight(source.bounds(bracket), source.rows, bracket)
}

pub proof fn pooled_bounds_are_tight(sources: [Source], bracket: Bracket) {
  claim if pooled_bounds(sources, bracket) returns bounds {
    bounds.is_tight_for(rows_of(sources), bracket)
  }

  sums_can_be_pooled(sources, bracket)
  if pooled_bounds(sources, bracket) returns bounds {
    sums_are_tight(bounds, rows_of(sources), bracket)
  }
}

pub spec fn rows_of(sources: [Source]) -> [Row] { sources.flat_map(source => source.rows) }

proof fn sums_can_be_pooled(sources: [Source], bracket: Bracket) {
  claim every row in rows_of(sources) { row.count >= 0 }
  claim count_within(rows_of(sources), bracket)
    == sources.sum(source => count_within(source.rows, bracket))
  claim count_overlapping(rows_of(sources), bracket)
    == sources.sum(source => count_overlapping(source.rows, bracket))
}

proof fn sums_are_tight(bounds: Bounds, rows: [Row], bracket: Bracket) {
  require every row in rows { row.count >= 0 }
  require bounds.least == count_within(rows, bracket)
  require bounds.most == count_overlapping(rows, bracket)
  claim bounds.is_tight_for(rows, bracket)

  prove every truth: Truth {
    if truth.explains(rows) { bounds.least <= truth.count_in(bracket) <= bounds.most }
  }

  extremes_reach_the_sums(rows, bracket)
}

// Every record that can be outside the bracket is.
spec fn emptiest(rows: [Row], bracket: Bracket) -> Truth {
  Truth { numbers: rows.map(row => all_at(row, outside_if_possible(row.bracket, bracket))) }
}

// Every record that can be inside the bracket is.
spec fn fullest(rows: [Row], bracket: Bracket) -> Truth {
  Truth { numbers: rows.map(row => all_at(row, inside_if_possible(row.bracket, bracket))) }
}

spec fn outside_if_possible(own: Bracket, requested: Bracket) -> Int {
  if own.first < requested.first { own.first } else { own.last }
}

spec fn inside_if_possible(own: Bracket, requested: Bracket) -> Int {
  min(max(requested.first, own.first), own.last)
}

spec fn all_at(row: Row, number: Int) -> [Int] { range_list(0, row.count).map(_ => number) }

proof fn extremes_reach_the_sums(rows: [Row], bracket: Bracket) {
  require every row in rows { row.count >= 0 }
  claim emptiest(rows, bracket).explains(rows)
  claim emptiest(rows, bracket).count_in(bracket) == count_within(rows, bracket)
  claim fullest(rows, bracket).explains(rows)
  claim fullest(rows, bracket).count_in(bracket) == count_overlapping(rows, bracket)
}
