// Says what a share's bounds mean, in terms of the numbers that the records might really have had,
// and proves that the two extremes which the code works out are those bounds.

part of brackets

// Wherever the base isn't empty, the true share is within the bounds, and it could be either one.
pub spec fn ShareBounds.is_tight_for(self, rows: [Row], bracket: Bracket, range: Bracket) -> Bool {
  (every truth: Truth {
    if truth.explains(rows) {
      @least.is_at_most(truth.count_in(bracket), truth.count_in(range))
        and @most.is_at_least(truth.count_in(bracket), truth.count_in(range))
    }
  })
    and is_possible_share(@least, rows, bracket, range)
    and is_possible_share(@most, rows, bracket, range)
}

spec fn is_possible_share(share: Fraction, rows: [Row], bracket: Bracket, range: Bracket) -> Bool {
  any truth: Truth {
    truth.explains(rows) and share.equals(truth.count_in(bracket), truth.count_in(range))
  }
}

spec fn Fraction.equals(self, count: Int, whole: Int) -> Bool {
  whole > 0 and @numerator * whole == count * @denominator
}

spec fn Fraction.is_at_most(self, count: Int, whole: Int) -> Bool {
  @numerator * whole <= count * @denominator
}

spec fn Fraction.is_at_least(self, count: Int, whole: Int) -> Bool {
  @numerator * whole >= count * @denominator
}

pub spec fn is_in_lowest_terms(numerator: Int, denominator: Int) -> Bool {
  every factor: Int {
    if factor > 1 { numerator % factor != 0 or denominator % factor != 0 }
  }
}

proof fn division_by_gcd_reduces(count: Int, whole: Int, divisor: Int) {
  require 0 <= count <= whole <= Int.max_value() and whole > 0
  require divisor == count.gcd(whole)
  claim is_in_lowest_terms(count / divisor, whole / divisor)
  claim count / divisor * whole == count * (whole / divisor)

  spec numerator = count / divisor
  spec denominator = whole / divisor
  prove every factor: Int {
    if factor > 1 and numerator % factor == 0 { denominator % factor != 0 }
  } by {
    if denominator % factor == 0 { gcd_is_greatest(count, whole, factor * divisor) }
  }
}

proof fn gcd_is_greatest(count: Int, whole: Int, factor: Int) {
  require 0 <= count <= whole <= Int.max_value() and whole > 0
  require factor > 0 and count % factor == 0 and whole % factor == 0
  claim factor <= count.gcd(whole)
}

// The size of the base when the bracket's share is smallest.
spec fn base_at_smallest(rows: [Row], bracket: Bracket, range: Bracket) -> Int {
  rows.sum(row => if range.contains(row.bracket) or row.bracket.reaches_beside(bracket, range) {
    row.count
  } else {
    0
  })
}

// The size of the base when the bracket's share is largest.
spec fn base_at_largest(rows: [Row], bracket: Bracket, range: Bracket) -> Int {
  rows.sum(row => if range.contains(row.bracket) or bracket.overlaps(row.bracket) {
    row.count
  } else {
    0
  })
}

proof fn straddlers_complete_the_bases(
  rows: [Row],
  straddlers: [Row],
  bracket: Bracket,
  range: Bracket,
) {
  require range.contains(bracket)
  require straddlers == rows.filter(row => row.bracket.is_partly_in(range))
  claim base_at_smallest(rows, bracket, range)
    == count_within(rows, range)
      + straddlers.sum(row => if row.bracket.reaches_beside(bracket, range) {
        row.count
      } else {
        0
      })

  claim base_at_largest(rows, bracket, range)
    == count_within(rows, range) + count_overlapping(straddlers, bracket)
}

proof fn extremes_are_ordered(rows: [Row], bracket: Bracket, range: Bracket) {
  require range.contains(bracket) and every row in rows { row.count >= 0 }

  spec smallest = base_at_smallest(rows, bracket, range)
  spec largest = base_at_largest(rows, bracket, range)
  claim 0 <= count_within(rows, bracket) <= smallest <= count_overlapping(rows, range)
  claim 0 <= count_overlapping(rows, bracket) <= largest <= count_overlapping(rows, range)
  claim 0 <= count_within(rows, range) <= smallest and count_within(rows, range) <= largest
  claim count_overlapping(rows, range) <= smallest + largest
  claim count_overlapping(rows, range) <= rows.sum(row => row.count)
}

// No truth has fewer records in the bracket than the smallest share does, or more in the rest of
// the range. It's the other way round for the largest share.
proof fn truth_is_between_extremes(truth: Truth, rows: [Row], bracket: Bracket, range: Bracket) {
  require range.contains(bracket) and truth.explains(rows)

  spec count = truth.count_in(bracket)
  spec others = truth.count_in(range) - count
  claim count_within(rows, bracket) <= count <= count_overlapping(rows, bracket)
  claim others <= base_at_smallest(rows, bracket, range) - count_within(rows, bracket)
  claim others >= base_at_largest(rows, bracket, range) - count_overlapping(rows, bracket)
  claim count >= 0 and others >= 0

  if rows.last() is some(last) {
    spec size = rows.size - 1
    truth_is_between_extremes(
      Truth { numbers: truth.numbers[..size] },
      rows[..size],
      bracket,
      range,
    )
    row_is_between_extremes(truth.numbers[size], last, bracket, range)
  }
}

proof fn row_is_between_extremes(numbers: [Int], row: Row, bracket: Bracket, range: Bracket) {
  require range.contains(bracket) and could_fill(numbers, row)

  spec count = numbers.count(number => is_in(number, bracket))
  spec base = numbers.count(number => is_in(number, range))
  claim 0 <= count <= base <= row.count
  claim if bracket.contains(row.bracket) { count == row.count }
  claim if not bracket.overlaps(row.bracket) { count == 0 }
  claim if range.contains(row.bracket) { base == row.count }
  claim if not row.bracket.reaches_beside(bracket, range) { base == count }
}

// Each record is in the rest of the range if it can be, and otherwise out of the range if it can
// be.
spec fn truth_at_smallest(rows: [Row], bracket: Bracket, range: Bracket) -> Truth {
  Truth {
    numbers: rows.map(row => repeated(number_at_smallest(row.bracket, bracket, range), row.count)),
  }
}

spec fn number_at_smallest(own: Bracket, bracket: Bracket, range: Bracket) -> Int {
  if not own.reaches_beside(bracket, range) { return outside_if_possible(own, range) }
  if max(own.first, range.first) < bracket.first {
    max(own.first, range.first)
  } else {
    min(own.last, range.last)
  }
}

// Each record is in the bracket if it can be, and otherwise out of the range if it can be.
spec fn truth_at_largest(rows: [Row], bracket: Bracket, range: Bracket) -> Truth {
  Truth {
    numbers: rows.map(row => repeated(number_at_largest(row.bracket, bracket, range), row.count)),
  }
}

spec fn number_at_largest(own: Bracket, bracket: Bracket, range: Bracket) -> Int {
  if bracket.overlaps(own) {
    inside_if_possible(own, bracket)
  } else {
    outside_if_possible(own, range)
  }
}

proof fn smallest_is_reached(rows: [Row], bracket: Bracket, range: Bracket) {
  require range.contains(bracket) and every row in rows { row.count >= 0 }

  spec truth = truth_at_smallest(rows, bracket, range)
  claim truth.explains(rows)
  claim truth.count_in(bracket) == count_within(rows, bracket)
  claim truth.count_in(range) == base_at_smallest(rows, bracket, range)
}

proof fn largest_is_reached(rows: [Row], bracket: Bracket, range: Bracket) {
  require range.contains(bracket) and every row in rows { row.count >= 0 }

  spec truth = truth_at_largest(rows, bracket, range)
  claim truth.explains(rows)
  claim truth.count_in(bracket) == count_overlapping(rows, bracket)
  claim truth.count_in(range) == base_at_largest(rows, bracket, range)
}

spec fn is_quotient(quotient: Fraction?, count: Int, whole: Int) -> Bool {
  if quotient is some(fraction) { fraction.equals(count, whole) } else { whole == 0 }
}

proof fn extremes_are_tight(
  rows: [Row],
  bracket: Bracket,
  range: Bracket,
  smallest: Fraction?,
  largest: Fraction?,
) {
  require range.contains(bracket) and every row in rows { row.count >= 0 }
  require is_quotient(smallest, count_within(rows, bracket), base_at_smallest(rows, bracket, range))
  require is_quotient(
    largest,
    count_overlapping(rows, bracket),
    base_at_largest(rows, bracket, range),
  )
  claim if (smallest else largest) is some(least) and (largest else smallest) is some(most) {
    ShareBounds { least, most }.is_tight_for(rows, bracket, range)
  }

  extremes_are_ordered(rows, bracket, range)
  smallest_is_reached(rows, bracket, range)
  largest_is_reached(rows, bracket, range)
  if (smallest else largest) is some(least) and (largest else smallest) is some(most) {
    prove every truth: Truth {
      if truth.explains(rows) {
        least.is_at_most(truth.count_in(bracket), truth.count_in(range))
          and most.is_at_least(truth.count_in(bracket), truth.count_in(range))
      }
    } by {
      spec count = truth.count_in(bracket)
      spec base = truth.count_in(range)
      truth_is_between_extremes(truth, rows, bracket, range)

      // The prover can do without the first of these, but they're the two halves of one argument.
      if smallest is not none {
        share_grows(
          least,
          count_within(rows, bracket),
          base_at_smallest(rows, bracket, range),
          count,
          base,
        )
      }

      if largest is not none {
        share_shrinks(
          most,
          count_overlapping(rows, bracket),
          base_at_largest(rows, bracket, range),
          count,
          base,
        )
      }
    }
  }
}

// A share is no smaller with more records in the bracket, and fewer in the rest of the range.
proof fn share_grows(share: Fraction, count: Int, base: Int, new_count: Int, new_base: Int) {
  require share.equals(count, base)
  require count <= new_count and new_base - new_count <= base - count
  claim share.is_at_most(new_count, new_base)
}

proof fn share_shrinks(share: Fraction, count: Int, base: Int, new_count: Int, new_base: Int) {
  require share.equals(count, base)
  require new_count <= count and base - count <= new_base - new_count
  claim share.is_at_least(new_count, new_base)
}
