import brackets { BadScheme, Bracket, Scheme, Source, harmonize }
import ./helpers {
  Ruler, Sample, Shape, between, counts_of, open_row, printed_cells, row, survey, wide_survey,
}
import ./history { History }

test "the spec's two sources share only the bracket from 18 to 34" {
  both = harmonize([
    Source.new([row(18, 24, 40), row(25, 34, 60)]),
    Source.new([row(18, 29, 70), row(30, 34, 20)]),
  ])

  expect both.scheme.brackets == [between(18, 34)]
  expect both.sources.map(counts_of) == [[100], [90]]
}

test "a bracket that joins an open one is open" {
  both = harmonize([
    Source.new([row(18, 59, 5), row(60, 69, 2), row(70, 120, 1)]),
    Source.new([row(18, 59, 7), row(60, 64, 3), open_row(65, 4)]),
  ])

  expect both.scheme.brackets == [between(18, 59), Bracket.at_least(60)]
  expect both.sources.map(counts_of) == [[5, 3], [7, 7]]
}

test "a range that only one source covers keeps that source's brackets" {
  both = harmonize([
    Source.new([row(0, 9, 1), row(10, 17, 2), row(18, 34, 3)]),
    Source.new([row(18, 34, 4)]),
  ])

  expect both.scheme.brackets == [between(0, 9), between(10, 17), between(18, 34)]
  expect both.sources.map(counts_of) == [[1, 2, 3], [0, 0, 4]]
}

test "a range between the sources gets an empty bracket" {
  both = harmonize([Source.new([row(20, 29, 1)]), Source.new([row(0, 9, 2)])])
  expect both.scheme.brackets == [between(0, 9), between(10, 19), between(20, 29)]
  expect both.sources.map(counts_of) == [[0, 0, 1], [2, 0, 0]]
}

test "an empty row's bracket still counts, so the common brackets don't depend on the counts" {
  both = harmonize([Source.new([row(0, 9, 0)]), Source.new([row(0, 4, 1), row(5, 9, 1)])])
  expect both.scheme.brackets == [between(0, 9)]
}

fn children() -> Source { Source.new([row(0, 4, 5), row(5, 17, 13)]) }

test "harmonizing in steps keeps the brackets of a range that no earlier source covered" {
  pensioners = Source.new([row(65, 79, 12), open_row(80, 4)])
  workers = Source.new([row(18, 24, 7), row(25, 44, 26), row(45, 64, 25)])
  all = harmonize(harmonize([children(), pensioners]).sources + [workers])

  expect all.scheme.boundaries() == [0, 5, 18, 25, 45, 65, 80]
  expect counts_of(all.sources[2]) == [0, 0, 7, 26, 25, 0, 0]
  expect all == harmonize([children(), pensioners, workers])
}

test "an empty row that its source covers still merges another's brackets" {
  both = harmonize([children(), Source.new([row(0, 17, 0), row(18, 64, 100)])])
  expect both.scheme.brackets == [between(0, 17), between(18, 64)]
}

test "a row that's only partly covered goes by its whole bracket" {
  expect wide_survey().recode(survey().scheme()) fails misfit
    and "{misfit}" == "15 to 24 straddles the boundary at 18"

  other = Source.new([row(15, 17, 3), row(18, 24, 4), row(25, 64, 5), open_row(65, 6)])
  both = harmonize([wide_survey(), other])
  expect both.scheme.brackets == [between(15, 24), Bracket.at_least(25)]
  expect counts_of(both.sources[1]) == [7, 11]
}

test "a row outside the covered range gives its own ends, and keeps no boundary out" {
  all_ages = Scheme.new([between(0, 9), between(10, 17), between(18, 64), Bracket.at_least(65)])
  recoded = survey().recode(all_ages)
  expect harmonize([recoded]).sources == [recoded]

  both = harmonize([recoded, Source.new([row(5, 17, 5)])])
  expect both.scheme.brackets
    == [between(0, 4), between(5, 17), between(18, 64), Bracket.at_least(65)]
  expect counts_of(both.sources[0]) == [0, 0, 100, 0]
}

test "all of a source's rows may be outside its covered range" {
  moved = Source.new([row(0, 9, 0)]).recode(Scheme.new([between(20, 29)]))
  expect printed_cells(moved, [between(0, 9), between(10, 29)]) == ["exactly 0", "not covered"]
  expect harmonize([moved]).sources == [moved]
  expect harmonize([moved, Source.new([row(20, 24, 1), row(25, 29, 2)])]).scheme.brackets
    == [between(20, 24), between(25, 29)]
}

test "the finest scheme for raw records merges their overlaps, and fills their gaps" {
  records = [Bracket.at_least(65), between(20, 29), Bracket.exactly(40), between(18, 24)]
  expect "{Scheme.finest_for(records).brackets}"
    == "[18 to 29, 30 to 39, 40, 41 to 64, 65 and over]"
}

test "there has to be something to harmonize" {
  expect harmonize([]) fails BadScheme { faults: [:no_brackets] }
  expect Scheme.finest_for([]) fails BadScheme { faults: [:no_brackets] }
}

test "one source is left as it is" (sample: Sample) {
  ruler = each(Ruler.all)
  expect harmonize([ruler.source(sample)]).sources == [ruler.source(sample)]
}

// The scheme is cut wherever one of the given brackets ends, and no binding one carries on.
fn expect_finest(ruler: Ruler, scheme: Scheme, given: [Bracket], binding: [Bracket]) {
  for n in ruler.cuts() {
    is_edge = given.any(bracket => bracket.has(n - 1) != bracket.has(n))
    is_straddled = binding.any(bracket => bracket.has(n - 1) and bracket.has(n))
    is_cut = scheme.brackets.any(bracket => bracket.has(n - 1) != bracket.has(n))
    expect is_cut == (is_edge and not is_straddled)
  }

  expect (scheme.span().low() is none) == given.any(bracket => bracket.low() is none)
  expect (scheme.span().high() is none) == given.any(bracket => bracket.high() is none)
}

test "the finest scheme for raw records matches the model" (first: Shape, rest: List<Shape>) {
  ruler = each(Ruler.all)
  var records = rest.map(shape => ruler.bracket(shape))
  records.push(ruler.bracket(first))
  expect_finest(ruler, Scheme.finest_for(records), records, records)
  expect Scheme.finest_for(records.reversed() + records) == Scheme.finest_for(records)
}

test "the common brackets and counts match the model" (a: Sample, b: Sample, c: Sample?) {
  ruler = each(Ruler.all)
  var sources: List<Source> = [ruler.source(a), ruler.source(b)]
  if c is some(sample) { sources.push(ruler.source(sample)) }
  given = sources.flat_map(source => source.rows.map(each => each.bracket))
  all = harmonize(sources)
  expect harmonize(sources.reversed()).scheme == all.scheme
  expect harmonize(sources.reversed()).sources == all.sources.reversed()
  expect_finest(ruler, all.scheme, given, given)

  for i, source in sources {
    expect counts_of(all.sources[i]).sum() == counts_of(source).sum()
    expect counts_of(all.sources[i]) == all.scheme.brackets.map(common => {
      source.rows.filter(each => ruler.is_within(each.bracket, common)).sum(each => each.count)
    })
  }
}

test "harmonizing in steps gives what a single call does" (
  a: Sample,
  b: Sample,
  c: Sample,
  d: Sample,
) {
  ruler = each(Ruler.all)
  sources = [a, b, c, d].map(sample => ruler.source(sample))
  at = each(1..=sources.size)
  expect harmonize(harmonize(sources[..at]).sources + sources[at..]) == harmonize(sources)

  var so_far = harmonize(sources[..at])
  for source in sources[at..] { so_far = harmonize(so_far.sources + [source]) }
  expect so_far == harmonize(sources)
}

test "only a row that overlaps its source's covered range keeps a boundary out" (
  a: History,
  b: History,
) {
  ruler = each(Ruler.all)
  both = [each(a.stages_on(ruler)), each(b.stages_on(ruler))]
  sources = both.map(derived => derived.source)
  given = sources.flat_map(source => source.scheme().brackets)
  binding = both.flat_map(derived => derived.source.scheme().brackets.filter(bracket => {
    ruler.members(bracket).any(number => derived.was_asked(number))
  }))

  all = harmonize(sources)
  expect_finest(ruler, all.scheme, given, binding)
  expect all.sources == sources.map(source => source.recode(all.scheme))
}
