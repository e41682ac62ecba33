// Sets sources side by side in brackets that the caller chooses, which are called the table.

part of brackets

pub data NamedSource { name: Text, source: Source }

// A column for each source, in the order that they were given.
pub type Comparison { pub readonly scheme: Scheme, pub readonly columns: List<Column> }
  claim every column in @columns { column.cells.size == @scheme.brackets.size }

Comparison is Equal

pub data Column {
  name: Text,
  // How much of the table's range the source covers.
  coverage: Coverage,
  // The units in that range that were only partly asked about, in ascending order.
  partial_units: List<Int>,
  // One for each of the table's brackets, in order.
  cells: List<Cell>,
  // How many of the source's records have a number in the table's range.
  base: Bounds,
  // How many records the source has, in that range or out of it.
  total: Int,
  // This is none if the base must be empty.
  median: MedianBounds?,
}

pub data Cell {
  bracket: Bracket,
  coverage: Coverage,
  // The units in the bracket that were only partly asked about, in ascending order.
  partial_units: List<Int>,
  // This is none if the bracket isn't covered. The source never asked, so 0 would mislead.
  count: Bounds?,
  // The count divided by the base. It's none if there's no count, or if the base must be empty.
  share: ShareBounds?,
}

// Compares the sources in the scheme's brackets. A row may straddle any of them, which only widens
// the bounds.
pub fn compare(sources: [NamedSource], scheme: Scheme) -> Comparison {
  claim result.scheme == scheme and result.columns.size == sources.size
  claim every i, named in sources {
    result.columns[i].name == named.name and result.columns[i].is_true_of(named.source, scheme)
  }

  Comparison { scheme, columns: sources.map(named => column_for(named, scheme)) }
}

fn column_for(named: NamedSource, scheme: Scheme) -> Column {
  claim result.name == named.name and result.is_true_of(named.source, scheme)

  proof bounds_are_tight(named.source, scheme.span())
  base = Base.new(named.source, scheme.span())
  Column {
    name: named.name,
    coverage: named.source.coverage(base.range),
    partial_units: named.source.covered.partial_units_in(base.range),
    cells: scheme.brackets.map(bracket => cell_for(base, bracket)),
    base: base.bounds,
    total: named.source.total,
    median: base.median(scheme),
  }
}

fn cell_for(base: Base, bracket: Bracket) -> Cell {
  require base.range.contains(bracket)
  claim result.bracket == bracket and result.is_true_of(base.source, base.range)

  proof bounds_are_tight(base.source, bracket)
  coverage = base.source.coverage(bracket)
  partial_units = base.source.covered.partial_units_in(bracket)
  if coverage is :not_covered {
    return Cell { bracket, coverage, partial_units, count: none, share: none }
  }

  Cell {
    bracket,
    coverage,
    partial_units,
    count: base.source.bounds(bracket),
    share: base.share(bracket),
  }
}
