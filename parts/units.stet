// Converts a source to a larger unit, such as months to years.

part of brackets

pub type BadConversion =
  | divisor_under_one(Int)
  // One of the new units has numbers from both of these neighboring rows. They're in the old unit.
  | would_overlap(Bracket, Bracket, Int)

BadConversion is Shown {
  fn text(self) -> Text {
    match self {
      :divisor_under_one(divisor) => "the divisor must be at least 1, but it's {divisor}"
      :would_overlap(lower, upper, divisor) =>
        "{lower} and {upper} would overlap, since {upper.first} isn't a multiple of {divisor}"
    }
  }
}

// Returns the source in a unit that's `divisor` times as large, so 12 turns months into years. Each
// row keeps its count. Its closed ends are divided and rounded down, and an open end stays open. A
// unit that the source only partly covers is marked as partial in any comparison.
//
// It fails if a boundary between two rows isn't a multiple of the divisor, since both would then
// have the unit that it falls in. To merge such rows, `recode` the source first.
pub fn Source.to_larger_unit(self, divisor: Int) -> Source fails BadConversion {
  claim succeeds == (divisor >= 1 and every row in @rows[1..] { row.bracket.first % divisor == 0 })
  claim if succeeds { result.total == @total and result.rows.size == @rows.size }
  claim if succeeds {
    every i, row in @rows {
      result.rows[i].count == row.count
        and result.rows[i].bracket.is_conversion(row.bracket, divisor)
    }
  }

  claim if succeeds { result.covered.is_conversion(@covered, divisor) }
  claim if succeeds and divisor == 1 { result == self }
  claim if fails problem { problem.is_true_of(@rows, divisor) }

  if divisor < 1 { fail :divisor_under_one(divisor) }

  for at in 1..@rows.size {
    upper = @rows[at].bracket
    if upper.first % divisor != 0 { fail :would_overlap(@rows[at - 1].bracket, upper, divisor) }
  }

  rows = @rows.map(row => Row { ..row, bracket: row.bracket.to_larger_unit(divisor) })

  // The new rows have no gap or overlap. The prover can find this, but only by a long search.
  prove every i in 1..rows.size { rows[i - 1].bracket.last + 1 == rows[i].bracket.first } by {
    conversion_keeps_order(@rows[i - 1].bracket, @rows[i].bracket, divisor)
  }

  prove every j in 0..rows.size {
    every i in 0..j { rows[i].bracket.last < rows[j].bracket.first }
  } by {
    conversion_keeps_order(@rows[i].bracket, @rows[j].bracket, divisor)
  }

  Source { rows, total: @total, covered: @covered.to_larger_unit(divisor) }
}

fn Bracket.to_larger_unit(self, divisor: Int) -> Bracket {
  proved require divisor >= 1
  claim result.is_conversion(self, divisor)

  Bracket {
    first: if @low() is some(low) { low.floor_div(divisor) } else { @first },
    last: if @high() is some(high) { high.floor_div(divisor) } else { @last },
  }
}

// The number holds this many completed units.
pub spec fn has_units(number: Int, units: Int, divisor: Int) -> Bool {
  units * divisor <= number < (units + 1) * divisor
}

// This bracket is open where the original is, and its other ends are in completed units.
pub spec fn Bracket.is_conversion(self, original: Bracket, divisor: Int) -> Bool {
  (@low() is none) == (original.low() is none)
    and (@high() is none) == (original.high() is none)
    and (@low() is none or has_units(original.first, @first, divisor))
    and (@high() is none or has_units(original.last, @last, divisor))
}

// The refusal gives this divisor, and the reason that it gives is so.
pub spec fn BadConversion.is_true_of(self, rows: [Row], divisor: Int) -> Bool {
  match self {
    :divisor_under_one(named) => named == divisor and divisor < 1
    :would_overlap(lower, upper, named) => named == divisor
      and divisor >= 1
      and (any i in 1..rows.size { rows[i - 1].bracket == lower and rows[i].bracket == upper })
      and upper.first % divisor != 0
      and lower.last.floor_div(divisor) == upper.first.floor_div(divisor)
  }
}
