// Converts a source to a larger unit, such as months to years.

part of brackets

pub type BadConversion =
  | divisor_under_one(Int)
  // One of the new units has numbers from both of these neighboring rows. They're in the old unit.
  | would_overlap(Bracket, Bracket, Int)

BadConversion is Shown {
  fn text(self) -> Text {
    match self {
      :divisor_under_one(divisor) => "the divisor must be at least 1, but it's {divisor}"
      :would_overlap(lower, upper, divisor) =>
        "{lower} and {upper} would overlap, since {upper.first} isn't a multiple of {divisor}"
    }
  }
}

// Returns the source in a unit that's `divisor` times as large, so 12 turns months into years. Each
// row keeps its count. Its closed ends are divided and rounded down, and an open end stays open.
//
// It fails if a boundary between two rows isn't a multiple of the divisor, since both would then
// have the unit that it falls in. To merge such rows, `recode` the source first.
pub fn Source.to_larger_unit(self, divisor: Int) -> Source fails BadConversion {
  if divisor < 1 { fail :divisor_under_one(divisor) }

  for at in 1..@rows.size {
    upper = @rows[at].bracket
    if upper.first % divisor != 0 { fail :would_overlap(@rows[at - 1].bracket, upper, divisor) }
  }

  rows = @rows.map(row => Row { ..row, bracket: row.bracket.to_larger_unit(divisor) })
  Source { rows, total: @total }
}

fn Bracket.to_larger_unit(self, divisor: Int) -> Bracket {
  proved require divisor >= 1

  Bracket {
    first: if @low() is some(low) { low.floor_div(divisor) } else { @first },
    last: if @high() is some(high) { high.floor_div(divisor) } else { @last },
  }
}
