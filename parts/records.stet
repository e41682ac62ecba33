// Recodes single records, each of which is known only by its bracket.

part of brackets

// Why a bracket can't be recoded into a scheme.
pub type Misfit =
  // It has numbers on both sides of this boundary of the scheme, which may be an outer one.
  | straddles(Bracket, Int)
  // It has no number in common with the scheme.
  | outside(Bracket)

Misfit is Shown {
  fn text(self) -> Text {
    match self {
      :straddles(bracket, boundary) => "{bracket} straddles the boundary at {boundary}"
      :outside(bracket) => "{bracket} is outside the requested brackets"
    }
  }
}

// The first record that can't be recoded. Its index counts from 0.
pub data RecordMisfit { index: Int, misfit: Misfit }

RecordMisfit is Shown {
  fn text(self) -> Text { "the record at index {@index}: {@misfit}" }
}

// Returns the scheme's bracket that holds the whole of a record's bracket.
pub fn Scheme.recode(self, bracket: Bracket) -> Bracket fails Misfit {
  claim succeeds == @can_hold(bracket)
  claim if succeeds { @brackets.has(result) and result.contains(bracket) }
  claim if succeeds and bracket.low() is none { result.low() is none }
  claim if succeeds and bracket.high() is none { result.high() is none }
  claim if fails misfit { misfit.is_true_of(bracket, self) }

  @brackets[@locate(bracket)]
}

// Recodes each record's bracket, and keeps their order.
pub fn Scheme.recode_records(self, records: [Bracket]) -> List<Bracket> fails RecordMisfit {
  claim succeeds == every record in records { @can_hold(record) }
  claim if succeeds { result.size == records.size }
  claim if succeeds {
    every i, record in records { @brackets.has(result[i]) and result[i].contains(record) }
  }

  claim if fails refusal { refusal.is_true_of(records, self) }

  var recoded = List<Bracket>()
  for index, record in records {
    bracket = @recode(record) catch misfit { fail RecordMisfit { index, misfit } }
    recoded.push(bracket)
  }

  recoded
}

// Returns the index of the scheme's bracket that holds the whole of this one, by binary search.
pub fn Scheme.locate(self, bracket: Bracket) -> Int fails Misfit {
  claim succeeds == @can_hold(bracket)
  claim if succeeds {
    0 <= result < @brackets.size and @brackets[result].contains(bracket)
  }

  claim if fails misfit { misfit.is_true_of(bracket, self) }

  if not @span().overlaps(bracket) { fail :outside(bracket) }

  index = @brackets.partition_point(each => each.last < bracket.first)
  nearest = @brackets[index]
  if bracket.first < nearest.first { fail :straddles(bracket, nearest.first) }
  if bracket.last > nearest.last { fail :straddles(bracket, nearest.last + 1) }
  index
}

// Whether one of the scheme's brackets holds the whole of this one.
pub spec fn Scheme.can_hold(self, bracket: Bracket) -> Bool {
  any each in @brackets { each.contains(bracket) }
}

// The misfit names this bracket, and the reason that it gives is so.
pub spec fn Misfit.is_true_of(self, bracket: Bracket, scheme: Scheme) -> Bool {
  match self {
    :straddles(named, boundary) =>
      named == bracket and bracket.straddles(boundary) and scheme.has_boundary(boundary)
    :outside(named) => named == bracket and is_unused(bracket, scheme.brackets)
  }
}

// The record at the index is at fault in the way that's given, and none before it is.
pub spec fn RecordMisfit.is_true_of(self, records: [Bracket], scheme: Scheme) -> Bool {
  0 <= @index < records.size
    and @misfit.is_true_of(records[@index], scheme)
    and not scheme.can_hold(records[@index])
    and every record in records[..@index] { scheme.can_hold(record) }
}
