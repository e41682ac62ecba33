// Runs every call on far more data than real sources have, so that quadratic work would show.
import brackets { Bracket, Row, Scheme, Source, harmonize, pooled_bounds, shared_boundaries }
import ./verify { WrongAnswer, verify }

const range_size = 3_000_000

// One record for each number, in rows of one width. The step is prime, so it scrambles their order.
fn even_source(width: Int) -> Source {
  row_count = range_size / width
  Source.new(List.filled_by(row_count, i => {
    low = i * 7919 % row_count * width
    Row { bracket: Bracket.from_until(low, low + width), count: width }
  }))
}

// The sources cover one range, so the result is no larger than they are.
fn verify_many_sources() {
  sources = List.filled_by(100_000, i => Source.new([
    Row { bracket: Bracket.between(0, i), count: 1 },
    Row { bracket: Bracket.between(i + 1, range_size - 1), count: 2 },
    Row { bracket: Bracket.at_least(range_size), count: 4 },
  ]))

  shared = shared_boundaries(sources.map(source => source.scheme()))
  verify("shared_boundaries", shared == [0, range_size])
  common = harmonize(sources)
  verify("harmonize", common.sources.all(source => source.rows.map(row => row.count) == [3, 4]))
  verify("pooled_bounds", pooled_bounds(sources, Bracket.at_least(range_size)).least == 400_000)
}

// Each bracket is given twice, and there's a gap after it.
fn verify_many_faults() {
  brackets = List.filled_by(500_000, i => Bracket.exactly(i * 7919 % 250_000 * 2))
  _ = Scheme.new(brackets) catch e {
    verify("Scheme.new", "{e}".split(';').count() == 499_999)
    return
  }

  fail WrongAnswer { about: "Scheme.new" }
}

// A million rows, with counts and a divisor that are far too large to step through.
fn verify_conversion() {
  divisor = 9_000_000_000_000
  units = List.filled_by(1_000_000, i => i - 500_000)
  small = Source.new(units.map(unit => Row {
    bracket: Bracket.from_until(unit * divisor, (unit + 1) * divisor),
    count: divisor,
  }))

  large = Source.new(units.map(unit => Row { bracket: Bracket.exactly(unit), count: divisor }))
  verify("to_larger_unit", small.to_larger_unit(divisor) == large)
}

// The first call leaves each source with a third of a million rows that it doesn't cover, and one
// wide one that the third source then cuts as often.
fn verify_steps() {
  size = 333_333
  thirds = [0, 2, 1].map(third => Source.new(List.filled_by(size, i => Row {
    bracket: Bracket.exactly(third * size + i),
    count: 1,
  })))

  common = harmonize(harmonize(thirds[..2]).sources + thirds[2..])
  verify("harmonize", common.scheme.brackets.size == 3 * size and common == harmonize(thirds))
}

fn main() {
  verify_many_sources()
  verify_many_faults()
  verify_conversion()
  verify_steps()

  threes = even_source(3)
  fives = even_source(5)
  both: List<Source> = [threes, fives]

  shared = shared_boundaries([threes.scheme(), fives.scheme()])
  verify("shared_boundaries", shared == List.filled_by(range_size / 15 + 1, i => i * 15))

  common = harmonize(both)
  verify("harmonize", common.scheme.boundaries() == shared)
  verify("harmonize", common.sources.all(source => source.rows.all(row => row.count == 15)))

  // Of each 15 numbers, the middle row of five touches three rows of three, and the others two.
  for at, row in fives.rows {
    touched = if at % 3 == 1 { 3 } else { 2 }
    bounds = pooled_bounds(both, row.bracket)
    verify("pooled_bounds", bounds.least == 5 + 3 and bounds.most == 5 + 3 * touched)
  }

  records = List.filled_by(range_size, i => Bracket.exactly(i * 7919 % range_size))
  verify("tally", Source.tally(threes.scheme(), records) == threes)
  recoded = common.scheme.recode_records(records)
  verify("recode_records", Scheme.finest_for(recoded) == common.scheme)
}
