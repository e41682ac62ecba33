// Makes each of the package's calls, and prints each kind of value and refusal that they give.
// slow/must_not_panic.sh releases it as a user's program, so a new call belongs here too.
import brackets {
  Bracket, NamedSource, Row, Scheme, Source, common_range, compare, harmonize, pooled_bounds,
  shared_boundaries,
}

fn print_bracket(a: Bracket, b: Bracket) {
  Console.print("{a} {a.low() is none} {a.high() is none} {a.has(1)} {a.straddles(1)}")
  Console.print("{a.contains(b)} {a.overlaps(b)} {a == b}")
}

fn print_scheme(scheme: Scheme, records: [Bracket]) {
  Console.print("{scheme.span()} {scheme.boundaries()} {scheme.has_boundary(1)}")
  Console.print("{scheme.recode_records(records)} {scheme == Scheme.finest_for(records)}")
  for record in records {
    Console.print("{scheme.recode(record)} {scheme.locate(record)}")
  }
}

fn print_sources(sources: [Source], bracket: Bracket) {
  Console.print("{shared_boundaries(sources.map(source => source.scheme()))}")
  Console.print("{pooled_bounds(sources, bracket)} {common_range(sources) is none}")
  for source in harmonize(sources).sources {
    Console.print("{source.rows} {source.total} {source.bounds(bracket).is_exact()}")
  }
}

fn print_comparison(sources: [Source], scheme: Scheme) {
  comparison = compare(sources.map(source => NamedSource { name: "Name", source }), scheme)
  Console.print("{comparison} {comparison == compare([], scheme)}")
  for cell in comparison.columns.flat_map(column => column.cells) {
    Console.print("{cell} {cell.coverage}")
    if cell.share is some(share) { Console.print("{share.least} {share.is_exact()}") }
  }
}

// The numbers come from outside, so that no proof can rest on what they are.
fn print_all(a: Int, b: Int) {
  records: List<Bracket> = [Bracket.between(a, b), Bracket.from_until(a, b), Bracket.exactly(a)]
  scheme = Scheme.new([Bracket.at_most(a), Bracket.at_least(b)])
  source = Source.new(records.map(bracket => Row { bracket, count: a }))
  sources: List<Source> = [
    Source.tally(scheme, records),
    source.recode(scheme),
    source.to_larger_unit(b),
  ]

  print_bracket(Bracket.between(a, b), Bracket.any_number())
  print_scheme(scheme, records)
  print_sources(sources, Bracket.exactly(b))
  print_comparison(sources, scheme)
  Console.print("{sources.has(source)}")
}

fn main() {
  [a, b] = Env.args().filter_map(arg => arg.to_int()) else return
  print_all(a, b) catch e { Console.print("{e}") }
}
