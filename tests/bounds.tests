import brackets { BadCount, Bounds, Bracket, Row, Source, pooled_bounds }
import ./helpers { Ruler, Sample, Shape, between, census, open_row, row, wide_survey }

fn adults() -> Source {
  Source.new([row(18, 24, 40), row(25, 34, 60), open_row(35, 7)])
}

test "a straddling row counts toward the upper bound alone" {
  expect adults().bounds(between(18, 29)) == Bounds { least: 40, most: 100 }
  expect adults().bounds(between(24, 35)) == Bounds { least: 60, most: 107 }
  expect adults().bounds(Bracket.exactly(30)) == Bounds { least: 0, most: 60 }
}

test "the count is exact when no row straddles the bracket's ends" {
  expect adults().bounds(between(0, 34)) == Bounds { least: 100, most: 100 }
  expect adults().bounds(Bracket.at_most(17)) == Bounds { least: 0, most: 0 }
  expect adults().bounds(Bracket.any_number()) == Bounds { least: 107, most: 107 }
}

test "an open row's records may lie above any closed bracket" {
  expect adults().bounds(between(35, 1_000_000)) == Bounds { least: 0, most: 7 }
  expect adults().bounds(Bracket.at_least(1_000_000)) == Bounds { least: 0, most: 7 }
  expect adults().bounds(Bracket.at_least(35)).is_exact()
}

test "bounds print in words" {
  expect "{Bounds { least: 4, most: 4 }}" == "exactly 4"
  expect "{Bounds { least: 4, most: 9 }}" == "between 4 and 9"
}

test "pooled bounds keep each source's records inside its covered range" {
  both: List<Source> = [wide_survey(), census()]
  expect pooled_bounds(both, between(15, 17)) == Bounds { least: 0, most: 20 }
  expect pooled_bounds(both, between(18, 29)) == Bounds { least: 40, most: 170 }
  expect pooled_bounds(both, Bracket.at_least(65)) == Bounds { least: 25, most: 25 }
}

test "pooled bounds fail only if they don't fit in an Int" {
  large = Source.new([row(0, 9, Int.max_value() - 1), row(10, 19, 1)])
  expect pooled_bounds([large, large], between(5, 19)) fails BadCount.total_too_large
  expect pooled_bounds([large, large], between(10, 19)) == Bounds { least: 2, most: 2 }
  expect pooled_bounds([], between(10, 19)) == Bounds { least: 0, most: 0 }
}

// Gives each record every number that it could have, and collects the counts that can result.
fn possible_counts(ruler: Ruler, rows: [Row], requested: Bracket) -> List<Int> {
  var counts: List<Int> = [0]
  for record in rows.flat_map(each => List.filled(each.count, each.bracket)) {
    var next = Set<Int>()
    for number in ruler.members(record) {
      for count in counts {
        next.add(if requested.has(number) { count + 1 } else { count })
      }
    }

    counts = next.keys().sorted()
  }

  counts
}

fn counts_in(bounds: Bounds) -> List<Int> {
  List.filled_by(bounds.most - bounds.least + 1, i => bounds.least + i)
}

test "the bounds take in every possible count, and no other" (a: Sample, b: Sample, shape: Shape) {
  ruler = each(Ruler.all)
  first = ruler.source(a)
  second = ruler.source(b)
  requested = ruler.bracket(shape)
  expect counts_in(first.bounds(requested)) == possible_counts(ruler, first.rows, requested)
  expect counts_in(pooled_bounds([first, second], requested))
    == possible_counts(ruler, first.rows + second.rows, requested)
}
