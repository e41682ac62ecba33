// Which numbers a source asked about. It covers the range of the rows that it was first made from,
// empty ones included, and none of its records lies outside that. Only a conversion changes it.

part of brackets

// A conversion can leave a unit that was only partly asked about, which is called partial.
type CoveredRange {
  // The units that were asked about, wholly or in part.
  units: Bracket,
  // Those that aren't partial, or none if they all are.
  whole_units: Bracket?,
}
  // Only an end can be partial, and never an open one.
  claim match @whole_units {
    some(whole) => 0 <= whole.first - @units.first <= 1 and 0 <= @units.last - whole.last <= 1
    none => @units.last - @units.first <= 1
  }

  claim not @is_partial(Int.min_value()) and not @is_partial(Int.max_value())

CoveredRange is Equal

fn CoveredRange.new(units: Bracket) -> CoveredRange { CoveredRange { units, whole_units: units } }

fn CoveredRange.partial_units_in(self, bracket: Bracket) -> List<Int> {
  claim is_strictly_ascending(result)
  claim every unit: Int {
    result.has(unit) == (bracket.has(unit) and @is_partial(unit))
  }

  var found = List<Int>()
  for end in [@units.first, @units.last] {
    is_whole = @whole_units is some(whole) and whole.has(end)
    if bracket.has(end) and not is_whole { found.push_unique(end) }
  }

  found
}

// A new unit is covered if any of its old ones was, and whole if all of them were.
fn CoveredRange.to_larger_unit(self, divisor: Int) -> CoveredRange {
  proved require divisor >= 1
  claim result.is_conversion(self, divisor)

  proof rounding_is_within_one_unit(@units.first, divisor)
  proof rounding_is_within_one_unit(@units.last, divisor)
  CoveredRange {
    units: @units.to_larger_unit(divisor),
    whole_units: @whole_units?.filled_units(divisor),
  }
}

// Returns the larger units that lie wholly within this bracket, or none if there aren't any.
fn Bracket.filled_units(self, divisor: Int) -> Bracket? {
  proved require divisor >= 1

  first = if @low() is some(low) { low.ceil_div(divisor) } else { @first }
  last = if @high() is some(high) { (high + 1).floor_div(divisor) - 1 } else { @last }
  if first <= last { Bracket { first, last } } else { none }
}

// Narrows a row to the numbers that its records could have. One that's wholly outside the covered
// range has no records, so it can stay as it is.
fn CoveredRange.cut(self, row: Row) -> Row {
  Row { ..row, bracket: row.bracket.intersection(@units) else row.bracket }
}

// Opens a part of the range wherever it reaches the range's end. Comparing rows with the result has
// the effect of cutting each of them, at half the cost.
fn CoveredRange.open_ends_of(self, covered_part: Bracket) -> Bracket {
  Bracket {
    first: if covered_part.first == @units.first { Int.min_value() } else { covered_part.first },
    last: if covered_part.last == @units.last { Int.max_value() } else { covered_part.last },
  }
}

spec fn CoveredRange.is_whole(self, unit: Int) -> Bool {
  @whole_units is some(whole) and whole.has(unit)
}

spec fn CoveredRange.is_partial(self, unit: Int) -> Bool {
  @units.has(unit) and not @is_whole(unit)
}

spec fn CoveredRange.is_conversion(self, original: CoveredRange, divisor: Int) -> Bool {
  @units.is_conversion(original.units, divisor) and every unit: Int {
    @is_partial(unit) == original.ends_partway_through(unit, divisor)
  }
}

// A closed end is in this new unit, and is either partial or short of its edge.
spec fn CoveredRange.ends_partway_through(self, unit: Int, divisor: Int) -> Bool {
  (@units.low() is some(low)
      and has_units(low, unit, divisor)
      and (low > unit * divisor or @is_partial(low)))
    or (@units.high() is some(high)
      and has_units(high, unit, divisor)
      and (high + 1 < (unit + 1) * divisor or @is_partial(high)))
}

// The source asked about all of this unit, or some of it.
pub spec fn Source.covers(self, number: Int) -> Bool { @covered.units.has(number) }

pub spec fn Source.covers_all_of(self, unit: Int) -> Bool { @covered.is_whole(unit) }

pub spec fn Source.has_coverage_of(self, other: Source) -> Bool { @covered == other.covered }

pub spec fn Source.covers_just_its_rows(self) -> Bool {
  @covered.whole_units == @covered.units and every number: Int {
    @covers(number) == any row in @rows { row.bracket.has(number) }
  }
}

// The rows that bounds, shares and medians go by.
pub spec fn Source.cut_rows(self) -> [Row] { @rows.map(row => @covered.cut(row)) }
