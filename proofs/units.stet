// The harm that a conversion must never do is to put a record in the wrong row, or to give a row a
// unit that its records couldn't have had. This says so of their real numbers, and not of the rule
// for a row's ends.

part of brackets

// Whatever number a record really had, its completed units are in its own row, and in no other.
pub proof fn converted_records_keep_their_rows(source: Source, divisor: Int, number: Int) {
  claim if source.to_larger_unit(divisor) returns converted
      and any row in source.rows { row.bracket.has(number) } {
    every i, row in source.rows {
      is_in(number.floor_div(divisor), converted.rows[i].bracket) == is_in(number, row.bracket)
    }
  }
}

// If a converted row has a number's unit, then so does the original row's nearest number.
pub proof fn converted_rows_gain_no_units(source: Source, divisor: Int, number: Int) {
  require Int.min_value() <= number <= Int.max_value()
  claim if source.to_larger_unit(divisor) returns converted {
    every i, row in source.rows {
      nearest = min(max(number, row.bracket.first), row.bracket.last)
      if is_in(number.floor_div(divisor), converted.rows[i].bracket) {
        is_in(nearest, row.bracket) and nearest.floor_div(divisor) == number.floor_div(divisor)
      }
    }
  }
}

// A new unit is covered if some of it was, and it's only whole if all of it was. So a partial unit
// is always marked, however many conversions there are.
pub proof fn conversion_hides_no_missing_number(source: Source, divisor: Int, number: Int) {
  require Int.min_value() <= number <= Int.max_value()
  claim if source.to_larger_unit(divisor) returns converted {
    unit = number.floor_div(divisor)
    (not source.covers(number) or converted.covers(unit))
      and (not converted.covers_all_of(unit) or source.covers_all_of(number))
  }
}

// If a number's unit is covered, then it has a number that was. If it's partial, then it also has
// one that wasn't wholly covered.
pub proof fn conversion_marks_only_for_cause(source: Source, divisor: Int, number: Int) {
  require Int.min_value() <= number <= Int.max_value()
  claim if source.to_larger_unit(divisor) returns converted {
    unit = number.floor_div(divisor)
    if converted.covers(unit) {
      (any other: Int { has_units(other, unit, divisor) and source.covers(other) })
        and (converted.covers_all_of(unit) or any other: Int {
          has_units(other, unit, divisor) and not source.covers_all_of(other)
        })
    }
  }

  if source.to_larger_unit(divisor) returns converted {
    spec unit = number.floor_div(divisor)
    spec first = source.covered.units.first
    spec last = source.covered.units.last
    spec nearest = min(max(number, first), last)
    if converted.covers(unit) {
      prove has_units(nearest, unit, divisor) and source.covers(nearest)
      prove converted.covers_all_of(unit)
        or (source.covered.units.low() is not none
          and has_units(first - 1, unit, divisor)
          and not source.covers_all_of(first - 1))
        or (source.covered.units.high() is not none
          and has_units(last + 1, unit, divisor)
          and not source.covers_all_of(last + 1))
        or (has_units(first, unit, divisor) and not source.covers_all_of(first))
        or (has_units(last, unit, divisor) and not source.covers_all_of(last))
    }
  }
}

// If the upper bracket starts on a whole unit, it stays above the lower, and no gap opens up.
proof fn conversion_keeps_order(lower: Bracket, upper: Bracket, divisor: Int) {
  require divisor >= 1 and lower.last < upper.first and upper.first % divisor == 0
  claim lower.to_larger_unit(divisor).last < upper.to_larger_unit(divisor).first
  claim if lower.last + 1 == upper.first {
    lower.to_larger_unit(divisor).last + 1 == upper.to_larger_unit(divisor).first
  }
}

// A number is in just one new unit. However it or the next number is rounded, that gives this unit
// or the next.
proof fn rounding_is_within_one_unit(number: Int, divisor: Int) {
  require 1 <= divisor <= Int.max_value() and Int.min_value() <= number <= Int.max_value()

  spec unit = number.floor_div(divisor)
  claim every other: Int { has_units(number, other, divisor) == (other == unit) }
  claim number.ceil_div(divisor) == if number > unit * divisor { unit + 1 } else { unit }
  claim if number < Int.max_value() {
    (number + 1).ceil_div(divisor) == unit + 1
      and (number + 1).floor_div(divisor)
        == if number + 1 < (unit + 1) * divisor { unit } else { unit + 1 }
  }
}
