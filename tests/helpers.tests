// Small brackets for generated tests, and a model that knows a bracket only as a set of numbers.
import brackets { Bounds, Bracket, Column, MedianBounds, NamedSource, Row, Scheme, Source, compare }

// Closed ends are drawn from so few ticks of a ruler that brackets often meet, overlap and repeat.
pub type End = Int where 0 <= it <= 7

pub type Shape = closed(End, End) | open_above(End) | open_below(End) | open_both

// A ruler says which number each End stands for. A generated test tries its input on all of them.
pub type Ruler = small | around_zero | lowest | highest | spread

pub fn Ruler.number_at(self, end: End) -> Int {
  match self {
    :small => end
    :around_zero => end - 4
    :lowest => Int.min_value() + end
    :highest => Int.max_value() - 7 + end
    // These are far enough apart that subtracting one from another can overflow.
    :spread => [
      Int.min_value(),
      Int.min_value() + 1,
      -(1 << 62),
      -1,
      0,
      (1 << 32) + 1,
      Int.max_value() - 1,
      Int.max_value(),
    ][end]
  }
}

// Every number within two of a tick. A bracket is cut at a tick or next to one, so it holds either
// all of the numbers between two of these, or none.
pub fn Ruler.numbers(self) -> List<Int> {
  var numbers = Set<Int>()
  for end in 0..=7 {
    for step in -2..=2 {
      if @number_at(end).checked_add(step) is some(number) { numbers.add(number) }
    }
  }

  numbers.keys().sorted()
}

// The places for a boundary. The smallest Int isn't one, since no number is below it.
pub fn Ruler.cuts(self) -> List<Int> { @numbers().filter(number => number > Int.min_value()) }

pub fn Ruler.bracket(self, shape: Shape) -> Bracket {
  match shape {
    :closed(a, b) => between(@number_at(min(a, b)), @number_at(max(a, b)))
    :open_above(low) => Bracket.at_least(@number_at(low))
    :open_below(high) => Bracket.at_most(@number_at(high))
    :open_both => Bracket.any_number()
  }
}

pub fn between(low: Int, high: Int) -> Bracket {
  Bracket.between(low, high) catch _ { panic("a test's bracket is backwards") }
}

pub fn Ruler.members(self, bracket: Bracket) -> List<Int> {
  @numbers().filter(number => bracket.has(number))
}

pub fn Ruler.is_within(self, inner: Bracket, outer: Bracket) -> Bool {
  @members(inner).all(number => outer.has(number))
}

// Describes a sound scheme, as a span and the places where it's cut.
pub data Layout { span: Shape, cuts: List<End> }

pub fn Ruler.scheme(self, layout: Layout) -> Scheme {
  span = @bracket(layout.span)
  var brackets = List<Bracket>(), low = span.low() else Int.min_value()
  for cut in layout.cuts.map(end => @number_at(end)).sorted() {
    if low < cut and span.has(cut) {
      brackets.push(between(low, cut - 1))
      low = cut
    }
  }

  brackets.push(between(low, span.high() else Int.max_value()))
  Scheme.new(brackets) catch e { panic("a sound scheme was refused: {e}") }
}

pub fn row(low: Int, high: Int, count: Int) -> Row { Row { bracket: between(low, high), count } }

pub fn counts_of(source: Source) -> List<Int> { source.rows.map(each => each.count) }

pub type SmallCount = Int where 0 <= it <= 2

// Describes a sound source. It has a count for each of the most brackets that a Layout can have.
pub data Sample { layout: Layout, counts: [SmallCount; 9] }

pub fn Ruler.source(self, sample: Sample) -> Source {
  brackets = @scheme(sample.layout).brackets
  rows = List.filled_by(brackets.size, i => Row { bracket: brackets[i], count: sample.counts[i] })
  Source.new(rows) catch e { panic("a sound source was refused: {e}") }
}

pub fn open_row(low: Int, count: Int) -> Row { Row { bracket: Bracket.at_least(low), count } }

// These sources are shared by the worked cases.
pub fn north() -> Source {
  Source.new([row(18, 24, 40), row(25, 34, 60), row(35, 64, 150), open_row(65, 50)])
}

pub fn south() -> Source {
  Source.new([row(18, 29, 70), row(30, 44, 90), open_row(45, 100)])
}

pub fn survey() -> Source { Source.new([row(18, 24, 40), row(25, 64, 60)]) }

// Its rows reach past the range that it covers, at both ends.
pub fn wide_survey() -> Source {
  survey().recode(Scheme.new([between(15, 24), Bracket.at_least(25)]))
}

pub fn census() -> Source {
  Source.new([row(0, 14, 30), row(15, 24, 20), row(25, 64, 50), open_row(65, 25)])
}

pub fn exactly(count: Int) -> Bounds { Bounds { least: count, most: count } }

pub fn from_to(least: Int, most: Int) -> Bounds { Bounds { least, most } }

pub fn has_row_for(source: Source, number: Int) -> Bool {
  source.rows.any(each => each.bracket.has(number))
}

// Compares one source by itself.
pub fn column_of(source: Source, brackets: [Bracket]) -> Column {
  scheme = Scheme.new(brackets) catch e { panic("a test's table was refused: {e}") }
  compare([NamedSource { name: "Only", source }], scheme).columns[0]
}

pub fn printed_cells(source: Source, brackets: [Bracket]) -> List<Text> {
  column_of(source, brackets).cells.map(cell => "{cell}")
}

pub fn only_in(bracket: Bracket) -> MedianBounds {
  MedianBounds { lowest: bracket, highest: bracket }
}

pub fn cell_counts(column: Column) -> List<Bounds?> { column.cells.map(cell => cell.count) }

pub fn cell_shares(column: Column) -> List<Text> {
  column.cells.map(cell => match cell.share {
    some(share) => if share.is_exact() { "{share.least}" } else { "{share.least} to {share.most}" }
    none => "none"
  })
}

pub fn is_all_covered(column: Column) -> Bool {
  column.coverage is :covered and column.cells.all(cell => cell.coverage is :covered)
}
