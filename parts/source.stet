// One source's counts, and how they're recoded into other brackets.

part of brackets

pub data Row { bracket: Bracket, count: Int }

// How many of a source's records are in each of its brackets. The rows are in ascending order, with
// no gap or overlap.
pub type Source {
  pub readonly rows: List<Row>,
  pub readonly total: Int,
  // After recoding, the rows may reach further than this, or less far.
  covered: CoveredRange,
}
  claim is_unbroken(@rows.map(row => row.bracket))
  claim every row in @rows { row.count >= 0 }
  claim @total == @rows.sum(row => row.count)
  claim every row in @rows { row.count == 0 or @covered.units.overlaps(row.bracket) }

Source is Equal

pub type BadCount = negative(Row) | total_too_large

BadCount is Shown {
  fn text(self) -> Text {
    match self {
      :negative(row) => "the count for {row.bracket} is negative: {row.count}"
      :total_too_large => "the counts add up to more than {Int.max_value()}"
    }
  }
}

// Checks the rows, which may come in any order. The source covers all of them, even the empty ones.
pub fn Source.new(rows: [Row]) -> Source fails BadScheme | BadCount {
  claim succeeds == (is_sound(rows.map(row => row.bracket)) and has_valid_counts(rows))
  claim if succeeds { is_permutation(result.rows, rows) }
  claim if succeeds { result.total == rows.sum(row => row.count) }
  claim if succeeds { result.covers_just_its_rows() }
  claim if fails BadScheme { faults } {
    faults.size > 0 and are_faults_of(faults, rows.map(row => row.bracket))
  }

  claim if fails BadCount(problem) { problem.is_true_of(rows) }

  total = checked_total(rows)
  sorted = rows.sorted_by(row => row.bracket.first)
  brackets = sorted.map(row => row.bracket)
  proof order_is_irrelevant(brackets, rows.map(row => row.bracket))
  check_layout(brackets)
  Source { rows: sorted, total, covered: CoveredRange(Scheme { brackets }.span()) }
}

// Counts records into a scheme's brackets, given the bracket of each. Records can't say what was
// asked, so the source covers the whole scheme.
pub fn Source.tally(scheme: Scheme, records: [Bracket]) -> Source fails RecordMisfit {
  claim succeeds == every record in records { scheme.can_hold(record) }
  claim if succeeds {
    result.has_brackets_of(scheme)
      and result.total == records.size
      and result.covers_just_its_rows()
  }

  claim if succeeds {
    every row in result.rows {
      row.count == records.count(record => row.bracket.contains(record))
    }
  }

  claim if fails refusal { refusal.is_true_of(records, scheme) }

  var rows = empty_rows(scheme)
  for index, record in records {
    invariant rows.sum(row => row.count) == index

    at = scheme.locate(record) catch misfit { fail RecordMisfit { index, misfit } }
    rows[at].count += 1
  }

  Source { rows, total: records.size, covered: CoveredRange(scheme.span()) }
}

// Returns the source's brackets without their counts.
pub fn Source.scheme(self) -> Scheme {
  claim @has_brackets_of(result)

  Scheme { brackets: @rows.map(row => row.bracket) }
}

// Adds the source's counts up into a scheme's brackets. It fails if a row that has records doesn't
// lie within one of them. An empty row may straddle anything, since there's nothing to guess.
// The result covers what this source does, however far the scheme reaches.
pub fn Source.recode(self, scheme: Scheme) -> Source fails Misfit {
  claim succeeds == every row in @rows { row.count == 0 or scheme.can_hold(row.bracket) }
  claim if succeeds { result.is_recoding(self, scheme) }
  claim if fails misfit {
    any row in @rows { row.count > 0 and misfit.is_true_of(row.bracket, scheme) }
  }

  var rows = empty_rows(scheme)
  for index, original in @rows {
    invariant rows.sum(row => row.count) == @rows[..index].sum(row => row.count)

    if original.count > 0 {
      rows[scheme.locate(original.bracket)].count += original.count
    }
  }

  Source { rows, total: @total, covered: @covered }
}

fn empty_rows(scheme: Scheme) -> List<Row> {
  scheme.brackets.map(bracket => Row { bracket, count: 0 })
}

fn checked_total(rows: [Row]) -> Int fails BadCount {
  claim succeeds == has_valid_counts(rows)
  claim if succeeds { result == rows.sum(row => row.count) }
  claim if fails problem { problem.is_true_of(rows) }

  if rows.first_where(row => row.count < 0) is some(row) { fail :negative(row) }

  var total = 0
  for row in rows {
    total = total.checked_add(row.count) else fail :total_too_large
  }

  total
}

spec fn has_valid_counts(rows: [Row]) -> Bool {
  (every row in rows { row.count >= 0 }) and rows.sum(row => row.count) <= Int.max_value()
}

pub spec fn BadCount.is_true_of(self, rows: [Row]) -> Bool {
  match self {
    :negative(row) => rows.has(row) and row.count < 0
    :total_too_large => rows.sum(row => row.count) > Int.max_value()
  }
}

pub spec fn Source.has_brackets_of(self, scheme: Scheme) -> Bool {
  @rows.size == scheme.brackets.size and every i, row in @rows { row.bracket == scheme.brackets[i] }
}

// This source has the scheme's brackets, and the original's total and coverage. Each of its counts
// is that of the original rows that lie wholly within the bracket.
pub spec fn Source.is_recoding(self, original: Source, scheme: Scheme) -> Bool {
  @has_brackets_of(scheme)
    and @total == original.total
    and @has_coverage_of(original)
    and every row in @rows { row.count == count_within(original.rows, row.bracket) }
}
