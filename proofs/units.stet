// The harm that a conversion must never do is to put a record in the wrong row, or to give a row a
// unit that its records couldn't have had. This says so of their real numbers, and not of the rule
// for a row's ends.

part of brackets

// Whatever number a record really had, its completed units are in its own row, and in no other.
pub proof fn converted_records_keep_their_rows(source: Source, divisor: Int, number: Int) {
  claim if source.to_larger_unit(divisor) returns converted and source.scheme().span().has(number) {
    every i, row in source.rows {
      is_in(number.floor_div(divisor), converted.rows[i].bracket) == is_in(number, row.bracket)
    }
  }
}

// If a converted row has a number's unit, then so does the original row's nearest number.
pub proof fn converted_rows_gain_no_units(source: Source, divisor: Int, number: Int) {
  require Int.min_value() <= number <= Int.max_value()
  claim if source.to_larger_unit(divisor) returns converted {
    every i, row in source.rows {
      nearest = min(max(number, row.bracket.first), row.bracket.last)
      if is_in(number.floor_div(divisor), converted.rows[i].bracket) {
        is_in(nearest, row.bracket) and nearest.floor_div(divisor) == number.floor_div(divisor)
      }
    }
  }
}

// If the upper bracket starts on a whole unit, it stays above the lower, and no gap opens up.
proof fn conversion_keeps_order(lower: Bracket, upper: Bracket, divisor: Int) {
  require divisor >= 1 and lower.last < upper.first and upper.first % divisor == 0
  claim lower.to_larger_unit(divisor).last < upper.to_larger_unit(divisor).first
  claim if lower.last + 1 == upper.first {
    lower.to_larger_unit(divisor).last + 1 == upper.to_larger_unit(divisor).first
  }
}
