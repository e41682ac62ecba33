// Counts near the limits of Int. There are too many records to list, so the model adds in an i128.
import brackets { BadCount, Bounds, Bracket, Row, Source, harmonize, pooled_bounds }
import ./helpers { Layout, Ruler, Shape, SmallCount, counts_of, row }

// A large count takes some of the room that the earlier rows have left in an Int, so that a total
// often lands on the limit, or just short of it.
type LargeCount = few(SmallCount) | half | all_but(SmallCount)

// Describes a sound source, as a Sample does.
data LargeSample { layout: Layout, counts: [LargeCount; 9] }

fn large_source(ruler: Ruler, sample: LargeSample) -> Source {
  var rows = List<Row>(), room = Int.max_value()
  for at, bracket in ruler.scheme(sample.layout).brackets {
    count = match sample.counts[at] {
      :few(few) => min(few, room)
      :half => room / 2
      :all_but(few) => max(room - few, 0)
    }

    rows.push(Row { bracket, count })
    room -= count
  }

  Source.new(rows) catch e { panic("a sound source was refused: {e}") }
}

fn total_of(rows: [Row]) -> i128 {
  var total = i128(0)
  for given in rows { total += given.count }
  total
}

fn total_within(ruler: Ruler, rows: [Row], bracket: Bracket) -> i128 {
  total_of(rows.filter(each => ruler.is_within(each.bracket, bracket)))
}

fn total_touching(ruler: Ruler, rows: [Row], bracket: Bracket) -> i128 {
  total_of(rows.filter(each => ruler.members(each.bracket).any(number => bracket.has(number))))
}

test "counts are accepted exactly when none is negative and their total fits" {
  half = Int.max_value() / 2
  edges = [Int.min_value(), -1, 0, 1, half, half + 1, Int.max_value() - 1, Int.max_value()]
  rows: List<Row> = [row(20, 29, each(edges)), row(0, 9, each(edges)), row(10, 19, each(edges))]

  if rows.first_where(given => given.count < 0) is some(first) {
    expect Source.new(rows) fails BadCount.negative(named) and named == first
  } else if total_of(rows) > Int.max_value() {
    expect Source.new(rows) fails BadCount.total_too_large
  } else {
    expect Source.new(rows).total == total_of(rows)
    expect Source.new(rows).rows == [rows[1], rows[2], rows[0]]
  }
}

test "large counts are recoded or refused as the model says" (sample: LargeSample, layout: Layout) {
  ruler = each(Ruler.all)
  source = large_source(ruler, sample)
  scheme = ruler.scheme(layout)
  expected = scheme.brackets.map(bracket => total_within(ruler, source.rows, bracket))

  if expected.sum() == total_of(source.rows) {
    expect counts_of(source.recode(scheme)).map(i128) == expected
  } else {
    expect source.recode(scheme) fails _
  }
}

test "harmonizing keeps each large total" (a: LargeSample, b: LargeSample) {
  ruler = each(Ruler.all)
  sources: List<Source> = [large_source(ruler, a), large_source(ruler, b)]
  common = harmonize(sources)

  for i, source in sources {
    recoded = common.sources[i]
    expect recoded.total == total_of(source.rows) and recoded.total == total_of(recoded.rows)
    expect counts_of(recoded).map(i128)
      == common.scheme.brackets.map(bracket => total_within(ruler, source.rows, bracket))
  }
}

test "bounds on large counts match the model" (a: LargeSample, b: LargeSample, shape: Shape) {
  ruler = each(Ruler.all)
  first = large_source(ruler, a)
  second = large_source(ruler, b)
  requested = ruler.bracket(shape)
  expect first.bounds(requested).least == total_within(ruler, first.rows, requested)
  expect first.bounds(requested).most == total_touching(ruler, first.rows, requested)

  least = total_within(ruler, first.rows + second.rows, requested)
  most = total_touching(ruler, first.rows + second.rows, requested)
  if most > Int.max_value() {
    expect pooled_bounds([first, second], requested) fails BadCount.total_too_large
  } else {
    expect pooled_bounds([first, second], requested)
      == Bounds { least: Int(least), most: Int(most) }
  }
}
