// A source's records whose numbers lie in a table's range, and the share of them in each bracket.

part of brackets

type Base {
  source: read Source,
  range: Bracket,
  bounds: Bounds,
  // The rows whose records may be in the range or out of it. There's at most one at each end.
  straddlers: List<Row>,
}
  claim @bounds.least == count_within(@source.cut_rows(), @range)
  claim @bounds.most == count_overlapping(@source.cut_rows(), @range)
  claim @straddlers == @source.cut_rows().filter(row => row.bracket.is_partly_in(@range))

fn Base.new(source: Source, range: Bracket) -> Base {
  rows = source.rows.map(row => source.covered.cut(row))

  // Only a user's release under `must not panic` needs this step.
  prove rows == source.cut_rows()
  straddlers = rows.filter(row => row.bracket.is_partly_in(range))
  Base { source, range, bounds: source.bounds(range), straddlers }
}

// Returns the bounds on the share of the base that's in a bracket of the range, or none if the base
// must be empty.
fn Base.share(self, bracket: Bracket) -> ShareBounds? {
  require @range.contains(bracket)
  claim (result is none) == (@bounds.most == 0)
  claim if result is some(share) { share.is_tight_for(@source.cut_rows(), bracket, @range) }

  proof straddlers_complete_the_bases(@source.cut_rows(), @straddlers, bracket, @range)
  proof extremes_are_ordered(@source.cut_rows(), bracket, @range)

  // The count and the base can't be bounded apart, since a straddler's records change both. For the
  // smallest share, they join the base only if they can do so outside the bracket. For the largest,
  // they join it only if they can be inside.
  beside =
    @straddlers.sum(row => if row.bracket.reaches_beside(bracket, @range) { row.count } else { 0 })
  inside = @straddlers.sum(row => if bracket.overlaps(row.bracket) { row.count } else { 0 })

  count = @source.bounds(bracket)
  smallest = Fraction.reduced(count.least, @bounds.least + beside)
  largest = Fraction.reduced(count.most, @bounds.least + inside)

  proof extremes_are_tight(@source.cut_rows(), bracket, @range, smallest, largest)

  // If one of those leaves the base empty, any record in the base has to be on the other's side, so
  // the other is the only share.
  ShareBounds { least: try (smallest else largest), most: try (largest else smallest) }
}

// Whether this bracket has numbers both in the range and out of it.
fn Bracket.is_partly_in(self, range: Bracket) -> Bool {
  range.overlaps(self) and not range.contains(self)
}

// Whether this bracket has a number that's in the range, and not in the other bracket.
fn Bracket.reaches_beside(self, other: Bracket, range: Bracket) -> Bool {
  @intersection(range) is some(in_range) and not other.contains(in_range)
}
