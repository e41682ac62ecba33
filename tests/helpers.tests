// Small brackets for generated tests, and a model that knows a bracket only as a set of numbers.
import brackets { Bracket }

// Closed ends are drawn from so few numbers that brackets often meet, overlap and repeat.
pub type End = Int where 0 <= it <= 7

pub type Shape = closed(End, End) | open_above(End) | open_below(End) | open_both

// Every possible end, and two numbers on each side that only an open bracket holds.
pub const numbers: List<Int> = [-2, -1, 0, 1, 2, 3, 4, 5, 6, 7, 8, 9]

pub fn bracket_of(shape: Shape) -> Bracket {
  match shape {
    :closed(a, b) => between(min(a, b), max(a, b))
    :open_above(low) => Bracket.at_least(low)
    :open_below(high) => Bracket.at_most(high)
    :open_both => Bracket.any_number()
  }
}

pub fn between(low: Int, high: Int) -> Bracket {
  Bracket.between(low, high) catch _ { panic("a test's bracket is backwards") }
}

pub fn members(bracket: Bracket) -> List<Int> { numbers.filter(number => bracket.has(number)) }
