// Which numbers a source asked about. It covers the range of the rows that it was first made from,
// empty ones included, and none of its records lies outside that.

part of brackets

// How much of a bracket a source covers.
pub type Coverage =
  | covered
  // It covers only this part. That may be the whole bracket, if one of its units is partial.
  | partly_covered(Bracket)
  | not_covered

// Returns the range that all of the sources cover, without any partial unit. It's none if they
// share no such number, or if there are no sources.
pub fn common_range(sources: [Source]) -> Bracket? {
  claim every number: Int {
    (result is some(range) and range.has(number))
      == (sources.size > 0 and every source in sources { source.covers_all_of(number) })
  }

  if sources.is_empty() { return none }

  var common = Bracket.any_number()
  for source in sources { common = try common.intersection(try source.whole_units()) }

  common
}

fn Source.coverage(self, bracket: Bracket) -> Coverage {
  claim result.is_true_of(self, bracket)

  covered = @covered.intersection(bracket) else return :not_covered
  prove covered == bracket or not (@covers(bracket.first) and @covers(bracket.last))
  is_whole = covered == bracket and @partial_units_in(bracket).is_empty()
  if is_whole { :covered } else { :partly_covered(covered) }
}

fn Source.partial_units_in(self, bracket: Bracket) -> List<Int> {
  @partial_units.filter(unit => bracket.has(unit))
}

// Returns the covered range without its partial units, or none if that leaves nothing.
fn Source.whole_units(self) -> Bracket? {
  claim every number: Int {
    (result is some(range) and range.has(number)) == @covers_all_of(number)
  }

  var first = @covered.first, last = @covered.last
  if @partial_units.has(first) { first = try first.checked_add(1) }
  if @partial_units.has(last) { last = try last.checked_sub(1) }
  if first <= last { Bracket { first, last } } else { none }
}

// Narrows a row to the numbers that its records could have. One that's wholly outside the covered
// range has no records, so it can stay as it is.
fn Row.cut_to(self, covered: Bracket) -> Row {
  Row { ..self, bracket: @bracket.intersection(covered) else @bracket }
}

// The source asked about all of this unit, or some of it.
pub spec fn Source.covers(self, number: Int) -> Bool { @covered.has(number) }

pub spec fn Source.covers_all_of(self, unit: Int) -> Bool {
  @covers(unit) and not @partial_units.has(unit)
}

pub spec fn Source.has_coverage_of(self, other: Source) -> Bool {
  @covered == other.covered and @partial_units == other.partial_units
}

pub spec fn Source.covers_just_its_rows(self) -> Bool {
  @partial_units.is_empty() and every number: Int {
    @covers(number) == any row in @rows { row.bracket.has(number) }
  }
}

// The rows that bounds, shares and medians go by.
pub spec fn Source.cut_rows(self) -> [Row] { @rows.map(row => row.cut_to(@covered)) }
