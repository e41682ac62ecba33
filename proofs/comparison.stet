// Says what a whole comparison means, in terms of the numbers that a source asked about, and those
// that its records might really have had.

part of brackets

pub spec fn Column.is_true_of(self, source: Source, scheme: Scheme) -> Bool {
  range = scheme.span()
  @coverage.is_true_of(source, range)
    and are_partial_units_of(@partial_units, source, range)
    and @base.is_tight_for(source.cut_rows(), range)
    and @total == source.total
    and (@median is none) == (@base.most == 0)
    and (if @median is some(median) {
      median.is_tight_for(source.cut_rows(), scheme)
    } else {
      true
    })
    and @cells.size == scheme.brackets.size
    and every i, cell in @cells {
      cell.bracket == scheme.brackets[i] and cell.is_true_of(source, range)
    }
}

// A cell has a count just when some of it is covered, and then a share unless the base must be
// empty.
pub spec fn Cell.is_true_of(self, source: Source, range: Bracket) -> Bool {
  @coverage.is_true_of(source, @bracket)
    and are_partial_units_of(@partial_units, source, @bracket)
    and (@count is none) == (@coverage is :not_covered)
    and (@share is none) == (@count is none or count_overlapping(source.cut_rows(), range) == 0)
    and (if @count is some(count) { count.is_tight_for(source.cut_rows(), @bracket) } else { true })
    and (if @share is some(share) {
      share.is_tight_for(source.cut_rows(), @bracket, range)
    } else {
      true
    })
}

pub spec fn Coverage.is_true_of(self, source: Source, bracket: Bracket) -> Bool {
  match self {
    :covered => every number: Int {
      if bracket.has(number) { source.covers_all_of(number) }
    }
    :partly_covered(covered) => (any number: Int {
      bracket.has(number) and not source.covers_all_of(number)
    })
      and every number: Int {
        covered.has(number) == (bracket.has(number) and source.covers(number))
      }
    :not_covered => every number: Int {
      if bracket.has(number) { not source.covers(number) }
    }
  }
}

pub spec fn are_partial_units_of(units: [Int], source: Source, bracket: Bracket) -> Bool {
  is_strictly_ascending(units) and every unit: Int {
    units.has(unit)
      == (bracket.has(unit) and source.covers(unit) and not source.covers_all_of(unit))
  }
}
