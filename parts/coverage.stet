// Tells a caller how much of a bracket a source covers, and which range all of their sources cover.

part of brackets

// How much of a bracket a source covers.
pub type Coverage =
  | covered
  // It covers only this part. That may be the whole bracket, if one of its units is partial.
  | partly_covered(Bracket)
  | not_covered

// Returns the range that all of the sources cover, without any partial unit. It's none if they
// share no such number, or if there are no sources.
pub fn common_range(sources: [Source]) -> Bracket? {
  claim every number: Int {
    (result is some(range) and range.has(number))
      == (sources.size > 0 and every source in sources { source.covers_all_of(number) })
  }

  if sources.is_empty() { return none }

  var common = Bracket.any_number()
  for source in sources {
    common = try common.intersection(try source.covered.whole_units)
  }

  common
}

fn Source.coverage(self, bracket: Bracket) -> Coverage {
  claim result.is_true_of(self, bracket)

  if @covered.whole_units is some(whole) and whole.contains(bracket) { return :covered }
  covered_part = @covered.units.intersection(bracket) else return :not_covered
  :partly_covered(covered_part)
}
