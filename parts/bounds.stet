// The smallest and largest possible count in a bracket that a source didn't use.

part of brackets

// Both ends are included, and each could really be the count.
pub data Bounds { least: Int, most: Int }

// Whether the count is known.
pub fn Bounds.is_exact(self) -> Bool { @least == @most }

Bounds is Shown {
  fn text(self) -> Text {
    if @is_exact() { "exactly {@least}" } else { "between {@least} and {@most}" }
  }
}

// Returns the bounds on how many of the source's records have a number in the bracket. None has one
// outside the covered range.
pub fn Source.bounds(self, bracket: Bracket) -> Bounds {
  claim result.least == count_within(@cut_rows(), bracket)
  claim result.most == count_overlapping(@cut_rows(), bracket)
  claim 0 <= result.least <= result.most <= @total

  covered_part = @covered.units.intersection(bracket) else return Bounds { least: 0, most: 0 }
  opened = @covered.open_ends_of(covered_part)

  // Only the overlapping rows are visited, so bounding each bracket of a large scheme stays cheap.
  start = @rows.partition_point(row => row.bracket.last < covered_part.first)
  end = @rows.partition_point(row => row.bracket.first <= covered_part.last)

  var least = 0, most = 0
  for at in start..end {
    invariant least == count_within(@cut_rows()[..at], bracket)
    invariant most == count_overlapping(@cut_rows()[..at], bracket)
    invariant 0 <= least <= most <= @rows[..at].sum(row => row.count)

    row = @rows[at]
    most += row.count
    if opened.contains(row.bracket) { least += row.count }
  }

  Bounds { least, most }
}

// Returns the bounds for the records of all the sources together. Each is bounded in its own
// brackets, so this can be tighter than bounding them after they've been harmonized.
pub fn pooled_bounds(sources: [Source], bracket: Bracket) -> Bounds fails BadCount {
  spec exact_most = sources.sum(source => count_overlapping(source.cut_rows(), bracket))

  claim fails == (exact_most > Int.max_value())
  claim never fails :negative(_)
  claim if succeeds {
    result.least == sources.sum(source => count_within(source.cut_rows(), bracket))
  }

  claim if succeeds { result.most == exact_most }

  var least = 0, most = 0
  for at, source in sources {
    invariant most == sources[..at].sum(each => count_overlapping(each.cut_rows(), bracket))

    bounds = source.bounds(bracket)
    most = most.checked_add(bounds.most) else fail :total_too_large
    least += bounds.least
  }

  Bounds { least, most }
}

// The number of records in the rows that lie wholly within a bracket.
pub spec fn count_within(rows: [Row], bracket: Bracket) -> Int {
  rows.sum(row => if bracket.contains(row.bracket) { row.count } else { 0 })
}

// The number of records in the rows that have some number in common with a bracket.
pub spec fn count_overlapping(rows: [Row], bracket: Bracket) -> Int {
  rows.sum(row => if bracket.overlaps(row.bracket) { row.count } else { 0 })
}
