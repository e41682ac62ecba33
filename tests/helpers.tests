// Small brackets for generated tests, and a model that knows a bracket only as a set of numbers.
import brackets { Bracket, Row, Scheme, Source }

// Closed ends are drawn from so few numbers that brackets often meet, overlap and repeat.
pub type End = Int where 0 <= it <= 7

pub type Shape = closed(End, End) | open_above(End) | open_below(End) | open_both

// Every possible end, and two numbers on each side that only an open bracket holds.
pub const numbers: List<Int> = [-2, -1, 0, 1, 2, 3, 4, 5, 6, 7, 8, 9]

pub fn bracket_of(shape: Shape) -> Bracket {
  match shape {
    :closed(a, b) => between(min(a, b), max(a, b))
    :open_above(low) => Bracket.at_least(low)
    :open_below(high) => Bracket.at_most(high)
    :open_both => Bracket.any_number()
  }
}

pub fn between(low: Int, high: Int) -> Bracket {
  Bracket.between(low, high) catch _ { panic("a test's bracket is backwards") }
}

pub fn members(bracket: Bracket) -> List<Int> { numbers.filter(number => bracket.has(number)) }

pub fn is_within(inner: Bracket, outer: Bracket) -> Bool {
  members(inner).all(number => outer.has(number))
}

// Describes a sound scheme, as a span and the places where it's cut.
pub data Layout { span: Shape, cuts: List<End> }

pub fn scheme_of(layout: Layout) -> Scheme {
  span = bracket_of(layout.span)
  var brackets = List<Bracket>(), low = span.low() else Int.min_value()
  for cut in layout.cuts.sorted() {
    if low < cut and span.has(cut) {
      brackets.push(between(low, cut - 1))
      low = cut
    }
  }

  brackets.push(between(low, span.high() else Int.max_value()))
  Scheme.new(brackets) catch e { panic("a sound scheme was refused: {e}") }
}

pub fn row(low: Int, high: Int, count: Int) -> Row { Row { bracket: between(low, high), count } }

pub fn counts_of(source: Source) -> List<Int> { source.rows.map(each => each.count) }

pub type SmallCount = Int where 0 <= it <= 2

// Describes a sound source. It has a count for each of the most brackets that a Layout can have.
pub data Table { layout: Layout, counts: [SmallCount; 9] }

pub fn source_of(sample: Table) -> Source {
  brackets = scheme_of(sample.layout).brackets
  rows = List.filled_by(brackets.size, i => Row { bracket: brackets[i], count: sample.counts[i] })
  Source.new(rows) catch e { panic("a sound source was refused: {e}") }
}
