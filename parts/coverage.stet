// Which numbers a source asked about. It covers the range of the rows that it was first made from,
// empty ones included, and none of its records lies outside that.

part of brackets

// How much of a bracket a source covers.
pub type Coverage =
  | covered
  // It covers only this part.
  | partly_covered(Bracket)
  | not_covered

// Returns the range that all of the sources cover, or none if they share no number, or if there are
// no sources.
pub fn common_range(sources: [Source]) -> Bracket? {
  claim every number: Int {
    (result is some(range) and range.has(number))
      == (sources.size > 0 and every source in sources { source.covers(number) })
  }

  if sources.is_empty() { return none }

  var common = Bracket.any_number()
  for source in sources { common = try common.intersection(source.covered) }

  common
}

fn Source.coverage(self, bracket: Bracket) -> Coverage {
  claim result.is_true_of(self, bracket)

  covered = @covered.intersection(bracket) else return :not_covered
  if covered == bracket { :covered } else { :partly_covered(covered) }
}

// Narrows a row to the numbers that its records could have. One that's wholly outside the covered
// range has no records, so it can stay as it is.
fn Row.cut_to(self, covered: Bracket) -> Row {
  Row { ..self, bracket: @bracket.intersection(covered) else @bracket }
}

// Returns the numbers that are in both brackets, or none if there aren't any.
fn Bracket.intersection(self, other: Bracket) -> Bracket? {
  if not @overlaps(other) { return none }
  Bracket { first: max(@first, other.first), last: min(@last, other.last) }
}

pub spec fn Source.covers(self, number: Int) -> Bool { @covered.has(number) }

pub spec fn Source.covers_just_its_rows(self) -> Bool {
  every number: Int {
    @covers(number) == any row in @rows { row.bracket.has(number) }
  }
}

// The rows that bounds, shares and medians go by.
pub spec fn Source.cut_rows(self) -> [Row] { @rows.map(row => row.cut_to(@covered)) }
