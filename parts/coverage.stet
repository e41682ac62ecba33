// Which numbers a source asked about. It covers the range from its lowest bracket to its highest,
// empty rows included.

part of brackets

// How much of a bracket a source covers.
pub type Coverage =
  | covered
  // It covers only this part.
  | partly_covered(Bracket)
  | not_covered

// Returns the range that all of the sources cover, or none if they share no number, or if there are
// no sources.
pub fn common_range(sources: [Source]) -> Bracket? {
  claim every number: Int {
    (result is some(range) and range.has(number))
      == (sources.size > 0 and every source in sources { source.covers(number) })
  }

  if sources.is_empty() { return none }

  var common = Bracket.any_number()
  for source in sources { common = try common.intersection(source.span()) }

  common
}

fn Source.coverage(self, bracket: Bracket) -> Coverage {
  claim result.is_true_of(self, bracket)

  covered = @span().intersection(bracket) else return :not_covered
  if covered == bracket { :covered } else { :partly_covered(covered) }
}

// The same as `scheme().span()`, without a copy of the brackets.
fn Source.span(self) -> Bracket {
  claim every number: Int { result.has(number) == @covers(number) }

  // This brings in what's proved of a scheme's span.
  prove @scheme().span().first == @rows[0].bracket.first
  Bracket { first: @rows[0].bracket.first, last: @rows[@rows.size - 1].bracket.last }
}

// Returns the numbers that are in both brackets, or none if there aren't any.
fn Bracket.intersection(self, other: Bracket) -> Bracket? {
  if not @overlaps(other) { return none }
  Bracket { first: max(@first, other.first), last: min(@last, other.last) }
}

pub spec fn Source.covers(self, number: Int) -> Bool {
  any row in @rows { row.bracket.has(number) }
}
