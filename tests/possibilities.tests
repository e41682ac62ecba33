// Checks a comparison against a model that gives each record every number that it could have. Each
// test tries a source that's made from rows, and what later calls make of it.
import brackets { Bounds, Bracket, Coverage, Fraction, MedianBounds, Scheme }
import ./helpers { Layout, Ruler, column_of }
import ./history { Derived, History }

// Every list of counts that the table's brackets could really have, if their unit is `divisor`
// times the source's.
fn possibilities(
  ruler: Ruler,
  derived: Derived,
  scheme: Scheme,
  divisor: Int = 1,
) -> List<List<Int>> {
  var found: List<List<Int>> = [List.filled(scheme.brackets.size, 0)]
  for record in derived.source.rows.flat_map(each => List.filled(each.count, each.bracket)) {
    var places = ruler.members(record)
      .filter(number => derived.was_asked(number))
      .map(number => scheme.brackets.find_where(bracket => bracket.has(number.floor_div(divisor))))

    places.dedup()
    var next = Set<List<Int>>()
    for place in places {
      for counts in found {
        var added = copy counts
        if place is some(at) { added[at] += 1 }
        next.add(added)
      }
    }

    found = next.keys()
  }

  found
}

fn bounds_of(counts: [Int]) -> Bounds? {
  Bounds { least: try counts.min(), most: try counts.max() }
}

fn is_true_coverage(coverage: Coverage, ruler: Ruler, derived: Derived, bracket: Bracket) -> Bool {
  numbers = ruler.members(bracket)
  covered = numbers.filter(number => derived.was_asked(number))
  is_whole = numbers.all(number => derived.was_wholly_asked(number))
  match coverage {
    :covered => is_whole
    :partly_covered(some_of) => covered == ruler.members(some_of) and not is_whole
    :not_covered => covered.is_empty()
  }
}

fn partial_units(ruler: Ruler, derived: Derived, bracket: Bracket) -> List<Int> {
  ruler.members(bracket)
    .filter(unit => derived.was_asked(unit) and not derived.was_wholly_asked(unit))
}

test "coverage, counts and the base match the model" (history: History, layout: Layout) {
  ruler = each(Ruler.all)
  derived = each(history.stages_on(ruler))
  scheme = ruler.scheme(layout)
  column = column_of(derived.source, scheme.brackets)
  possible = possibilities(ruler, derived, scheme)

  expect is_true_coverage(column.coverage, ruler, derived, scheme.span())
  expect column.partial_units == partial_units(ruler, derived, scheme.span())
  expect column.base == bounds_of(possible.map(counts => counts.sum()))
  expect column.cells.map(cell => cell.bracket) == scheme.brackets
  for at, cell in column.cells {
    expect is_true_coverage(cell.coverage, ruler, derived, cell.bracket)
    expect cell.partial_units == partial_units(ruler, derived, cell.bracket)
    if cell.coverage is :not_covered {
      expect cell.count is none
    } else {
      expect cell.count == bounds_of(possible.map(counts => counts[at]))
    }

    expect derived.source.bounds(cell.bracket) == bounds_of(possible.map(counts => counts[at]))
  }
}

test "whatever the original's records could give, a later source allows" (
  history: History,
  layout: Layout,
) {
  ruler = each(Ruler.all)
  stages = history.stages_on(ruler)
  scheme = ruler.scheme(layout)
  latest = stages[stages.size - 1]
  allowed = Set.of(possibilities(ruler, latest, scheme))
  expect possibilities(ruler, stages[0], scheme, latest.scale).all(counts => allowed.has(counts))
}

// A share is kept as a count and a base.
fn is_smaller(a: (Int, Int), b: (Int, Int)) -> Bool { a.0 * b.1 < b.0 * a.1 }

fn is_lowest_terms_of(fraction: Fraction, share: (Int, Int)) -> Bool {
  fraction.numerator * share.1 == share.0 * fraction.denominator
    and fraction.numerator.gcd(fraction.denominator) == 1
}

test "a share's ends are the smallest and largest in the model" (history: History, layout: Layout) {
  ruler = each(Ruler.all)
  derived = each(history.stages_on(ruler))
  scheme = ruler.scheme(layout)
  possible = possibilities(ruler, derived, scheme).filter(counts => counts.sum() > 0)

  for at, cell in column_of(derived.source, scheme.brackets).cells {
    expect (cell.share is none) == (possible.is_empty() or cell.coverage is :not_covered)
    if cell.share is some(share) {
      var shares = possible.map(counts => (counts[at], counts.sum()))
      shares.sort_with(is_smaller)
      expect is_lowest_terms_of(share.least, shares[0])
      expect is_lowest_terms_of(share.most, shares[shares.size - 1])
    }
  }
}

// Lines the records up, and returns the index of the middle one's bracket, or the lower of two.
fn median_index(counts: [Int]) -> Int? {
  var records = List<Int>()
  for at, count in counts { records.grow_by(count, at) }
  if records.is_empty() { none } else { records[(records.size - 1) / 2] }
}

test "the median's ends are the lowest and highest in the model" (
  history: History,
  layout: Layout,
) {
  ruler = each(Ruler.all)
  derived = each(history.stages_on(ruler))
  scheme = ruler.scheme(layout)
  indexes = bounds_of(possibilities(ruler, derived, scheme).filter_map(median_index))

  expect column_of(derived.source, scheme.brackets).median == indexes.map(at => MedianBounds {
    lowest: scheme.brackets[at.least],
    highest: scheme.brackets[at.most],
  })
}
