import brackets { BadScheme, Bracket, Fault, Row, Scheme, Source }
import ./helpers { Ruler, Shape, between }

fn faults_of(brackets: [Bracket]) -> List<Fault> {
  _ = Scheme.new(brackets) catch e { return e.faults }
  []
}

test "brackets are put in order" {
  scheme = Scheme.new([Bracket.at_least(35), between(18, 24), between(25, 34)])
  expect scheme.brackets == [between(18, 24), between(25, 34), Bracket.at_least(35)]
  expect scheme.span() == Bracket.at_least(18)
}

test "a scheme needs a bracket" {
  expect faults_of([]) == [:no_brackets]
  expect "{Fault.no_brackets}" == "there are no brackets"
}

test "gaps and overlaps are all reported at once" {
  faults = faults_of([between(30, 40), between(18, 24), Bracket.at_least(40)])
  expect faults == [:gap(between(25, 29)), :overlap(between(30, 40), Bracket.at_least(40))]
  expect "{BadScheme { faults }}" == "no bracket covers 25 to 29; 30 to 40 overlaps 40 and over"
}

test "a repeated bracket is an overlap" {
  expect faults_of([between(1, 5), between(1, 5)]) == [:overlap(between(1, 5), between(1, 5))]
}

test "there's no gap between two brackets that a wider one holds" {
  wide = between(0, 99)
  expect faults_of([wide, between(10, 19), between(50, 59)])
    == [:overlap(wide, between(10, 19)), :overlap(wide, between(50, 59))]
}

test "every bracket that overlaps another is named, though not every pair" {
  wide = between(0, 99)
  expect faults_of([wide, between(10, 50), between(20, 30)])
    == [:overlap(wide, between(10, 50)), :overlap(wide, between(20, 30))]
}

test "the ends of Int's range don't overflow" {
  lowest = Bracket.exactly(Int.min_value())
  highest = Bracket.exactly(Int.max_value())
  expect faults_of([highest, lowest]) == [:gap(between(Int.min_value() + 1, Int.max_value() - 1))]
  expect faults_of([highest, highest]) == [:overlap(highest, highest)]
}

test "the faults name exactly the numbers that are missing or repeated" (shapes: List<Shape>) {
  ruler = each(Ruler.all)
  brackets = shapes.map(shape => ruler.bracket(shape))
  faults = faults_of(brackets)
  held = brackets.flat_map(bracket => ruler.members(bracket))
  expect faults.has(:no_brackets) == brackets.is_empty()

  for number in ruler.numbers() {
    is_missing = not held.has(number) and held.any(n => n < number) and held.any(n => n > number)
    gap_count = faults.count(fault => fault is :gap(gap) and gap.has(number))
    expect gap_count == if is_missing { 1 } else { 0 }

    is_repeated = held.count(n => n == number) > 1
    expect is_repeated
      == faults.any(fault => fault is :overlap(a, b) and a.has(number) and b.has(number))
  }
}

test "an overlap is listed once, with the earlier bracket that reaches highest" (
  shapes: List<Shape>,
) {
  ruler = each(Ruler.all)
  brackets = shapes.map(shape => ruler.bracket(shape))
  sorted = brackets.sorted_by(bracket => bracket.low() else Int.min_value())

  var expected = List<Fault>()
  for at, later in sorted {
    overlapped = sorted[..at].filter(earlier => earlier.overlaps(later))
    if overlapped.max_by(earlier => earlier.high() else Int.max_value()) is some(highest) {
      expected.push(:overlap(highest, later))
    }
  }

  expect faults_of(brackets).filter(fault => fault is :overlap(_, _)) == expected
}

test "a source's rows have the same faults as their brackets" (shapes: List<Shape>) {
  ruler = each(Ruler.all)
  rows = shapes.map(shape => Row { bracket: ruler.bracket(shape), count: 1 })
  expected = faults_of(rows.map(row => row.bracket))
  if expected.is_empty() {
    expect Source.new(rows) succeeds
  } else {
    expect Source.new(rows) fails BadScheme { faults } and faults == expected
  }
}
