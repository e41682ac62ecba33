// Says what the bounds mean, in terms of the numbers that the records might really have had.
// Nothing here relies on how the bounds are worked out.

part of brackets

// One way that things could really be: for each row, the number of each of its records.
pub spec data Truth { numbers: [[Int]] }

// Each row has as many records as it says, and each record's number is in its row's bracket.
pub spec fn Truth.explains(self, rows: [Row]) -> Bool {
  @numbers.size == rows.size and every i, row in rows { could_fill(@numbers[i], row) }
}

// How many of the records really are in the bracket.
pub spec fn Truth.count_in(self, bracket: Bracket) -> Int {
  @numbers.sum(numbers => numbers.count(number => is_in(number, bracket)))
}

spec fn could_fill(numbers: [Int], row: Row) -> Bool {
  numbers.size == row.count and every number in numbers { is_in(number, row.bracket) }
}

// The true count is within the bounds, and it could be either of them, or any count in between.
pub spec fn Bounds.is_tight_for(self, rows: [Row], bracket: Bracket) -> Bool {
  (every truth: Truth {
    if truth.explains(rows) { @least <= truth.count_in(bracket) <= @most }
  })
    and is_possible(@least, rows, bracket)
    and is_possible(@most, rows, bracket)
    and every count in @least..@most { is_possible(count, rows, bracket) }
}

spec fn is_possible(count: Int, rows: [Row], bracket: Bracket) -> Bool {
  any truth: Truth { truth.explains(rows) and truth.count_in(bracket) == count }
}

// Going by a source's cut rows allows just the numbers that are in a record's row and were covered.
pub proof fn cut_rows_keep_records_in_range(source: Source, truth: Truth) {
  claim truth.explains(source.cut_rows())
    == (truth.explains(source.rows) and every numbers in truth.numbers {
      every number in numbers { is_in(number, source.covered.units) }
    })
}

pub proof fn bounds_are_tight(source: Source, bracket: Bracket) {
  claim source.bounds(bracket).is_tight_for(source.cut_rows(), bracket)

  sums_are_tight(source.bounds(bracket), source.cut_rows(), bracket)
}

pub proof fn pooled_bounds_are_tight(sources: [Source], bracket: Bracket) {
  claim if pooled_bounds(sources, bracket) returns bounds {
    bounds.is_tight_for(cut_rows_of(sources), bracket)
  }

  sums_can_be_pooled(sources, bracket)
  if pooled_bounds(sources, bracket) returns bounds {
    sums_are_tight(bounds, cut_rows_of(sources), bracket)
  }
}

// A count is called exact just when the records couldn't have given any other.
pub proof fn exact_means_known(bounds: Bounds, rows: [Row], bracket: Bracket) {
  require bounds.is_tight_for(rows, bracket)
  claim bounds.is_exact() == every truth: Truth {
    if truth.explains(rows) { truth.count_in(bracket) == bounds.least }
  }
}

pub spec fn cut_rows_of(sources: [Source]) -> [Row] {
  sources.flat_map(source => source.cut_rows())
}

proof fn sums_can_be_pooled(sources: [Source], bracket: Bracket) {
  claim every row in cut_rows_of(sources) { row.count >= 0 }
  claim count_within(cut_rows_of(sources), bracket)
    == sources.sum(source => count_within(source.cut_rows(), bracket))
  claim count_overlapping(cut_rows_of(sources), bracket)
    == sources.sum(source => count_overlapping(source.cut_rows(), bracket))
}

proof fn sums_are_tight(bounds: Bounds, rows: [Row], bracket: Bracket) {
  require every row in rows { row.count >= 0 }
  require bounds.least == count_within(rows, bracket)
  require bounds.most == count_overlapping(rows, bracket)
  claim bounds.is_tight_for(rows, bracket)

  prove every truth: Truth {
    if truth.explains(rows) { bounds.least <= truth.count_in(bracket) <= bounds.most }
  }

  prove every count in bounds.least..=bounds.most { is_possible(count, rows, bracket) } by {
    count_is_reached(rows, bracket, count)
  }
}

// A truth with this many records in the bracket. The last row puts in all that the others can
// spare.
spec fn truth_with(rows: [Row], bracket: Bracket, count: Int) -> Truth {
  last = rows.last() else return Truth { numbers: [] }
  others = rows[..rows.size - 1]
  inside = records_inside(last, others, bracket, count)
  Truth {
    numbers: truth_with(others, bracket, count - inside).numbers + [fill(last, bracket, inside)],
  }
}

spec fn records_inside(row: Row, others: [Row], bracket: Bracket, count: Int) -> Int {
  if bracket.overlaps(row.bracket) {
    min(row.count, count - count_within(others, bracket))
  } else {
    0
  }
}

// Numbers for a row's records, with this many of them in the bracket.
spec fn fill(row: Row, bracket: Bracket, inside: Int) -> [Int] {
  repeated(inside_if_possible(row.bracket, bracket), inside)
    + repeated(outside_if_possible(row.bracket, bracket), row.count - inside)
}

spec fn outside_if_possible(own: Bracket, requested: Bracket) -> Int {
  if own.first < requested.first { own.first } else { own.last }
}

spec fn inside_if_possible(own: Bracket, requested: Bracket) -> Int {
  min(max(requested.first, own.first), own.last)
}

spec fn repeated(number: Int, times: Int) -> [Int] { range_list(0, times).map(_ => number) }

proof fn count_is_reached(rows: [Row], bracket: Bracket, count: Int) {
  require every row in rows { row.count >= 0 }
  require count_within(rows, bracket) <= count <= count_overlapping(rows, bracket)
  claim truth_with(rows, bracket, count).explains(rows)
  claim truth_with(rows, bracket, count).count_in(bracket) == count

  if rows.last() is some(last) {
    spec others = rows[..rows.size - 1]
    spec inside = records_inside(last, others, bracket, count)
    count_is_reached(others, bracket, count - inside)
    row_is_filled(last, bracket, inside)
  }
}

proof fn row_is_filled(row: Row, bracket: Bracket, inside: Int) {
  require 0 <= inside <= row.count
  require inside == 0 or bracket.overlaps(row.bracket)
  require inside == row.count or not bracket.contains(row.bracket)
  claim could_fill(fill(row, bracket, inside), row)
  claim fill(row, bracket, inside).count(number => is_in(number, bracket)) == inside
}
