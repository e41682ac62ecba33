// Checks a comparison against a model that gives each record every number that it could have.
import brackets { Bounds, Bracket, Coverage, Fraction, MedianBounds, Scheme, Source }
import ./helpers { Layout, Ruler, Table, column_of, is_covered_by }

// Every list of counts that the table's brackets could really have.
fn possibilities(ruler: Ruler, source: Source, scheme: Scheme) -> List<List<Int>> {
  var found: List<List<Int>> = [List.filled(scheme.brackets.size, 0)]
  for record in source.rows.flat_map(each => List.filled(each.count, each.bracket)) {
    var places = ruler.members(record)
      .map(number => scheme.brackets.find_where(bracket => bracket.has(number)))

    places.dedup()
    var next = Set<List<Int>>()
    for place in places {
      for counts in found {
        var added = copy counts
        if place is some(at) { added[at] += 1 }
        next.add(added)
      }
    }

    found = next.keys()
  }

  found
}

fn bounds_of(counts: [Int]) -> Bounds? {
  Bounds { least: try counts.min(), most: try counts.max() }
}

fn is_true_coverage(coverage: Coverage, ruler: Ruler, source: Source, bracket: Bracket) -> Bool {
  numbers = ruler.members(bracket)
  covered = numbers.filter(number => is_covered_by(source, number))
  match coverage {
    :covered => covered == numbers
    :partly_covered(some_of) => covered == ruler.members(some_of) and covered != numbers
    :not_covered => covered.is_empty()
  }
}

test "coverage, counts and the base match the model" (sample: Table, layout: Layout) {
  ruler = each(Ruler.all)
  source = ruler.source(sample)
  scheme = ruler.scheme(layout)
  column = column_of(source, scheme.brackets)
  possible = possibilities(ruler, source, scheme)

  expect is_true_coverage(column.coverage, ruler, source, scheme.span())
  expect column.base == bounds_of(possible.map(counts => counts.sum()))
  expect column.cells.map(cell => cell.bracket) == scheme.brackets
  for at, cell in column.cells {
    expect is_true_coverage(cell.coverage, ruler, source, cell.bracket)
    if cell.coverage is :not_covered {
      expect cell.count is none
    } else {
      expect cell.count == bounds_of(possible.map(counts => counts[at]))
    }
  }
}

// A share is kept as a count and a base.
fn is_smaller(a: (Int, Int), b: (Int, Int)) -> Bool { a.0 * b.1 < b.0 * a.1 }

fn is_lowest_terms_of(fraction: Fraction, share: (Int, Int)) -> Bool {
  fraction.numerator * share.1 == share.0 * fraction.denominator
    and fraction.numerator.gcd(fraction.denominator) == 1
}

test "a share's ends are the smallest and largest in the model" (sample: Table, layout: Layout) {
  ruler = each(Ruler.all)
  source = ruler.source(sample)
  scheme = ruler.scheme(layout)
  possible = possibilities(ruler, source, scheme).filter(counts => counts.sum() > 0)

  for at, cell in column_of(source, scheme.brackets).cells {
    expect (cell.share is none) == (possible.is_empty() or cell.coverage is :not_covered)
    if cell.share is some(share) {
      var shares = possible.map(counts => (counts[at], counts.sum()))
      shares.sort_with(is_smaller)
      expect is_lowest_terms_of(share.least, shares[0])
      expect is_lowest_terms_of(share.most, shares[shares.size - 1])
    }
  }
}

// Lines the records up, and returns the index of the middle one's bracket, or the lower of two.
fn median_index(counts: [Int]) -> Int? {
  var records = List<Int>()
  for at, count in counts { records.grow_by(count, at) }
  if records.is_empty() { none } else { records[(records.size - 1) / 2] }
}

test "the median's ends are the lowest and highest in the model" (sample: Table, layout: Layout) {
  ruler = each(Ruler.all)
  source = ruler.source(sample)
  scheme = ruler.scheme(layout)
  indexes = bounds_of(possibilities(ruler, source, scheme).filter_map(median_index))

  expect column_of(source, scheme.brackets).median == indexes.map(at => MedianBounds {
    lowest: scheme.brackets[at.least],
    highest: scheme.brackets[at.most],
  })
}
