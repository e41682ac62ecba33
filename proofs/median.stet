// Says what a median's bounds mean, in terms of the numbers that the records might really have had.

part of brackets

// The true median is never in a bracket outside the bounds, and it could be in either of them.
pub spec fn MedianBounds.is_tight_for(self, rows: [Row], scheme: Scheme) -> Bool {
  is_lowest_median(@lowest, rows, scheme) and is_highest_median(@highest, rows, scheme)
}

spec fn is_lowest_median(lowest: Bracket, rows: [Row], scheme: Scheme) -> Bool {
  scheme.brackets.has(lowest)
    and could_hold_median(lowest, rows, scheme.span())
    and every bracket in scheme.brackets {
      if could_hold_median(bracket, rows, scheme.span()) { lowest.first <= bracket.first }
    }
}

spec fn is_highest_median(highest: Bracket, rows: [Row], scheme: Scheme) -> Bool {
  scheme.brackets.has(highest)
    and could_hold_median(highest, rows, scheme.span())
    and every bracket in scheme.brackets {
      if could_hold_median(bracket, rows, scheme.span()) { bracket.first <= highest.first }
    }
}

spec fn could_hold_median(bracket: Bracket, rows: [Row], range: Bracket) -> Bool {
  any truth: Truth { truth.explains(rows) and truth.has_median_in(bracket, range) }
}

// With the base's records in order and counted from 1, the middle one is in the bracket. Of four
// records that's the second, and of five the third.
spec fn Truth.has_median_in(self, bracket: Bracket, range: Bracket) -> Bool {
  middle = (@count_in(range) + 1) / 2
  @count_up_to(bracket.first - 1, range) < middle <= @count_up_to(bracket.last, range)
}

spec fn Truth.count_up_to(self, last: Int, range: Bracket) -> Int {
  @numbers.sum(numbers => numbers.count(number => range.first <= number <= last))
}

// The base could have records, with at least half of them in this bracket or below it.
spec fn may_reach_half(rows: [Row], bracket: Bracket, range: Bracket) -> Bool {
  any truth: Truth {
    truth.explains(rows) and 0 < truth.count_in(range) <= 2 * truth.count_up_to(bracket.last, range)
  }
}

spec fn may_miss_half(rows: [Row], bracket: Bracket, range: Bracket) -> Bool {
  any truth: Truth {
    truth.explains(rows) and truth.count_in(range) > 2 * truth.count_up_to(bracket.last, range)
  }
}

// The lowest or highest bracket that could hold the median is above this one.
spec fn Extreme.is_above(self, bracket: Bracket, rows: [Row], range: Bracket) -> Bool {
  match self {
    :lowest => not may_reach_half(rows, bracket, range)
    :highest => may_miss_half(rows, bracket, range)
  }
}

proof fn share_settles_half(
  share: ShareBounds,
  rows: [Row],
  up_to: Bracket,
  bracket: Bracket,
  range: Bracket,
) {
  require up_to.first == range.first and up_to.last == bracket.last
  require share.is_tight_for(rows, up_to, range)
  claim share.most.is_under_half() == not may_reach_half(rows, bracket, range)
  claim share.least.is_under_half() == may_miss_half(rows, bracket, range)

  prove every truth: Truth {
    truth.count_up_to(bracket.last, range) == truth.count_in(up_to) >= 0
  }

  prove every truth: Truth {
    share.most.agrees_on_half(truth.count_in(up_to), truth.count_in(range))
      and share.least.agrees_on_half(truth.count_in(up_to), truth.count_in(range))
  } by {
    order_carries_to_half(share.most, truth.count_in(up_to), truth.count_in(range))
    order_carries_to_half(share.least, truth.count_in(up_to), truth.count_in(range))
  }
}

spec fn Fraction.agrees_on_half(self, count: Int, base: Int) -> Bool {
  base <= 0
    or if @is_under_half() {
      not @is_at_least(count, base) or 2 * count < base
    } else {
      not @is_at_most(count, base) or 2 * count >= base
    }
}

proof fn order_carries_to_half(share: Fraction, count: Int, base: Int) {
  claim share.agrees_on_half(count, base)
}

proof fn count_up_to_grows(truth: Truth, lower: Int, higher: Int, range: Bracket) {
  require lower <= higher
  claim 0 <= truth.count_up_to(lower, range) <= truth.count_up_to(higher, range)
  claim if lower < range.first { truth.count_up_to(lower, range) == 0 }
  claim if higher == range.last { truth.count_up_to(higher, range) == truth.count_in(range) }
}

proof fn base_can_have_records(rows: [Row], range: Bracket) {
  require count_overlapping(rows, range) > 0 and every row in rows { row.count >= 0 }
  claim any truth: Truth { truth.explains(rows) and truth.count_in(range) > 0 }

  largest_is_reached(rows, range, range)
}

proof fn median_is_found(extreme: Extreme, rows: [Row], scheme: Scheme, at: Int) {
  spec brackets = scheme.brackets

  require 0 <= at < brackets.size
  require count_overlapping(rows, scheme.span()) > 0 and every row in rows { row.count >= 0 }
  require at == 0 or extreme.is_above(brackets[at - 1], rows, scheme.span())
  require at == brackets.size - 1 or not extreme.is_above(brackets[at], rows, scheme.span())

  claim if extreme is :lowest { is_lowest_median(brackets[at], rows, scheme) }
  claim if extreme is :highest { is_highest_median(brackets[at], rows, scheme) }

  match extreme {
    :lowest => lowest_median_is_found(rows, scheme, at)
    :highest => highest_median_is_found(rows, scheme, at)
  }
}

proof fn lowest_median_is_found(rows: [Row], scheme: Scheme, at: Int) {
  spec brackets = scheme.brackets
  spec range = scheme.span()

  require 0 <= at < brackets.size
  require count_overlapping(rows, range) > 0 and every row in rows { row.count >= 0 }
  require at == 0 or not may_reach_half(rows, brackets[at - 1], range)
  require at == brackets.size - 1 or may_reach_half(rows, brackets[at], range)

  claim is_lowest_median(brackets[at], rows, scheme)

  spec found = brackets[at]
  base_can_have_records(rows, range)
  prove every truth: Truth {
    truth.count_up_to(range.first - 1, range) == 0
      and truth.count_up_to(range.last, range) == truth.count_in(range)
  }

  prove every truth: Truth {
    if truth.explains(rows) and truth.count_in(range) > 0 {
      2 * truth.count_up_to(found.first - 1, range) < truth.count_in(range)
    }
  }

  prove every bracket in brackets {
    every truth: Truth {
      if truth.explains(rows) and bracket.first < found.first {
        not truth.has_median_in(bracket, range)
      }
    }
  } by {
    count_up_to_grows(truth, bracket.last, found.first - 1, range)
    count_up_to_grows(truth, bracket.first - 1, bracket.last, range)
  }
}

proof fn highest_median_is_found(rows: [Row], scheme: Scheme, at: Int) {
  spec brackets = scheme.brackets
  spec range = scheme.span()

  require 0 <= at < brackets.size
  require count_overlapping(rows, range) > 0 and every row in rows { row.count >= 0 }
  require at == 0 or may_miss_half(rows, brackets[at - 1], range)
  require at == brackets.size - 1 or not may_miss_half(rows, brackets[at], range)

  claim is_highest_median(brackets[at], rows, scheme)

  spec found = brackets[at]
  base_can_have_records(rows, range)
  prove every truth: Truth {
    truth.count_up_to(range.first - 1, range) == 0
      and truth.count_up_to(range.last, range) == truth.count_in(range)
  }

  prove could_hold_median(found, rows, range)
  prove every bracket in brackets {
    every truth: Truth {
      if truth.explains(rows) and found.first < bracket.first {
        not truth.has_median_in(bracket, range)
      }
    }
  } by {
    count_up_to_grows(truth, found.last, bracket.first - 1, range)
  }
}
