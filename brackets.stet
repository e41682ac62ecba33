// Harmonizes records whose numbers were collected in different brackets.

pub module

part parts/scheme, parts/faults, parts/records, parts/source, parts/covered_range, parts/finest
part parts/common, parts/boundaries, parts/bounds, parts/coverage, parts/comparison, parts/share
part parts/base, parts/median, parts/report, parts/units
part proofs/faults, proofs/finest, proofs/common, proofs/boundaries, proofs/bounds, proofs/recoding
part proofs/shares, proofs/median, proofs/comparison, proofs/units, proofs/steps

import unicode

// A user who writes this line too has the guards proved again, and that proof can't rest on a
// `proved require` that calls an ordinary function. So such a condition is a plain `require`.
// slow/must_not_panic.sh makes such a release.
must not panic

// A range of whole numbers that includes both of its ends, such as ages 18 to 24.
//
// An open end is kept as the smallest or the largest Int, so that it holds every number on its side
// and needs no special case in a comparison. The fields are private so that nobody mistakes that
// for a real limit.
pub type Bracket { first: Int, last: Int } where first <= last

Bracket is Equal

// The ends that were given leave no number between them. They're only equal if `to` was left out of
// the bracket, as it is by `from_until`.
pub data EmptyBracket { from: Int, to: Int }

EmptyBracket is Shown {
  fn text(self) -> Text {
    // A plain "24 to 24" would hold 24. Ends that are backwards hold nothing on either reading.
    end = if @from == @to { "under {@to}" } else { "{@to}" }
    "the bracket from {@from} to {end} holds no numbers"
  }
}

// Both ends are included, so "18 to 24" is `between(18, 24)`.
pub fn Bracket.between(low: Int, high: Int) -> Bracket fails EmptyBracket {
  claim fails == (low > high)
  claim if fails empty { empty.from == low and empty.to == high }
  claim if succeeds {
    every number: Int { result.has(number) == (low <= number <= high) }
  }

  if low > high { fail EmptyBracket { from: low, to: high } }
  Bracket { first: low, last: high }
}

// The limit is left out, so "10 to under 20" is `from_until(10, 20)`.
pub fn Bracket.from_until(low: Int, limit: Int) -> Bracket fails EmptyBracket {
  claim fails == (low >= limit)
  claim if fails empty { empty.from == low and empty.to == limit }
  claim if succeeds {
    every number: Int { result.has(number) == (low <= number < limit) }
  }

  if low >= limit { fail EmptyBracket { from: low, to: limit } }
  Bracket { first: low, last: limit - 1 }
}

// The bracket of a record whose number is known.
pub fn Bracket.exactly(value: Int) -> Bracket {
  claim every number: Int { result.has(number) == (number == value) }

  Bracket { first: value, last: value }
}

// "65 and over" is `at_least(65)`.
pub fn Bracket.at_least(low: Int) -> Bracket {
  claim result.high() is none
  claim every number: Int { result.has(number) == (number >= low) }

  Bracket { first: low, last: Int.max_value() }
}

// "Under 18" is `at_most(17)`.
pub fn Bracket.at_most(high: Int) -> Bracket {
  claim result.low() is none
  claim every number: Int { result.has(number) == (number <= high) }

  Bracket { first: Int.min_value(), last: high }
}

// The bracket that's open at both ends.
pub fn Bracket.any_number() -> Bracket {
  claim every number: Int { result.has(number) }

  Bracket { first: Int.min_value(), last: Int.max_value() }
}

// Returns the smallest number in the bracket, or none if it's open below.
pub fn Bracket.low(self) -> Int? {
  claim (result is none) == @has(Int.min_value())
  claim if result is some(low) { @has(low) and not @has(low - 1) }

  if @first == Int.min_value() { none } else { @first }
}

// Returns the largest number in the bracket, or none if it's open above.
pub fn Bracket.high(self) -> Int? {
  claim (result is none) == @has(Int.max_value())
  claim if result is some(high) { @has(high) and not @has(high + 1) }

  if @last == Int.max_value() { none } else { @last }
}

pub fn Bracket.has(self, number: Int) -> Bool { @first <= number <= @last }

// This is `has` for proofs. Their numbers, such as those in a `Truth`, needn't fit in an Int, and
// ordinary code such as `has` can only be given one that does.
spec fn is_in(number: Int, bracket: Bracket) -> Bool { bracket.first <= number <= bracket.last }

// Whether every number of the other bracket is in this one.
pub fn Bracket.contains(self, other: Bracket) -> Bool {
  claim result == every number: Int {
    if other.has(number) { @has(number) }
  }

  @first <= other.first and other.last <= @last
}

// Whether some number is in both brackets.
pub fn Bracket.overlaps(self, other: Bracket) -> Bool {
  claim result == any number: Int { @has(number) and other.has(number) }

  @first <= other.last and other.first <= @last
}

// Returns the numbers that are in both brackets, or none if there aren't any.
fn Bracket.intersection(self, other: Bracket) -> Bracket? {
  if not @overlaps(other) { return none }
  Bracket { first: max(@first, other.first), last: min(@last, other.last) }
}

// Whether the bracket has numbers on both sides of a boundary. A boundary is named by the number
// just above it, so the one between "18 to 24" and "25 to 34" is 25.
pub fn Bracket.straddles(self, boundary: Int) -> Bool {
  claim result == (boundary > Int.min_value() and @has(boundary - 1) and @has(boundary))

  @first < boundary <= @last
}

Bracket is Shown {
  fn text(self) -> Text {
    match (@low(), @high()) {
      (some(low), some(high)) => if low == high { "{low}" } else { "{low} to {high}" }
      (some(low), none) => "{low} and over"
      (none, some(high)) => "{high} and under"
      (none, none) => "any number"
    }
  }
}

pub spec fn is_in_a_bracket(number: Int, brackets: [Bracket]) -> Bool {
  any bracket in brackets { bracket.has(number) }
}

// None of the brackets has a number in the range.
spec fn is_unused(range: Bracket, brackets: [Bracket]) -> Bool {
  every bracket in brackets { not range.overlaps(bracket) }
}
