// Runs every call on far more data than real tables have, so that quadratic work would show.
import brackets { Bracket, Row, Scheme, Source, harmonize, pooled_bounds, shared_boundaries }

const range_size = 3_000_000

data WrongAnswer { call: Text }

fn verify(call: Str, is_right: Bool) {
  if not is_right { fail WrongAnswer { call } }
}

// One record for each number, in rows of one width. The step is prime, so it scrambles their order.
fn even_source(width: Int) -> Source {
  row_count = range_size / width
  Source.new(List.filled_by(row_count, i => {
    low = i * 7919 % row_count * width
    Row { bracket: Bracket.from_until(low, low + width), count: width }
  }))
}

fn main() {
  threes = even_source(3)
  fives = even_source(5)
  both: List<Source> = [threes, fives]

  shared = shared_boundaries([threes.scheme(), fives.scheme()])
  verify("shared_boundaries", shared == List.filled_by(range_size / 15 + 1, i => i * 15))

  common = harmonize(both)
  verify("harmonize", common.scheme.boundaries() == shared)
  verify("harmonize", common.sources.all(source => source.rows.all(row => row.count == 15)))

  // Of each 15 numbers, the middle row of five touches three rows of three, and the others two.
  for at, row in fives.rows {
    touched = if at % 3 == 1 { 3 } else { 2 }
    bounds = pooled_bounds(both, row.bracket)
    verify("pooled_bounds", bounds.least == 5 + 3 and bounds.most == 5 + 3 * touched)
  }

  records = List.filled_by(range_size, i => Bracket.exactly(i * 7919 % range_size))
  verify("tally", Source.tally(threes.scheme(), records) == threes)
  recoded = common.scheme.recode_records(records)
  verify("recode_records", Scheme.finest_for(recoded) == common.scheme)
}
