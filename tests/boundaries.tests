import brackets { Bracket, Scheme, Source, harmonize, shared_boundaries }
import ./helpers { Layout, Ruler, Sample, Shape, between, row }

test "the spec's two sources share the boundaries at 18 and 35" {
  a = Scheme.new([between(18, 24), between(25, 34)])
  b = Scheme.new([between(18, 29), between(30, 34)])
  expect a.boundaries() == [18, 25, 35]
  expect shared_boundaries([a, b]) == [18, 35]
  expect shared_boundaries([]).is_empty()
}

test "an open end isn't a boundary" {
  scheme = Scheme.new([Bracket.at_most(17), Bracket.at_least(18)])
  expect scheme.boundaries() == [18]
  expect not scheme.has_boundary(Int.min_value()) and not scheme.has_boundary(Int.max_value())
  expect Scheme.new([Bracket.any_number()]).boundaries().is_empty()
}

test "the shared boundaries match the model" (a: Layout, b: Layout, c: Layout?) {
  ruler = each(Ruler.all)
  var schemes: List<Scheme> = [ruler.scheme(a), ruler.scheme(b)]
  if c is some(layout) { schemes.push(ruler.scheme(layout)) }

  expected = ruler.cuts().filter(n => schemes.all(scheme => {
    scheme.brackets.any(bracket => bracket.has(n - 1) != bracket.has(n))
  }))

  expect shared_boundaries(schemes) == expected
  common = Scheme.finest_for(schemes.flat_map(scheme => scheme.brackets))
  expect expected.all(boundary => common.has_boundary(boundary))
}

test "the common brackets have other boundaries where some source doesn't reach" {
  sources: List<Source> = [Source.new([row(0, 9, 1), row(10, 19, 1)]), Source.new([row(10, 29, 1)])]
  expect shared_boundaries(sources.map(source => source.scheme())) == [10]
  expect harmonize(sources).scheme.boundaries() == [0, 10, 30]
}

test "sources that cover one range are cut at just their shared boundaries" (
  span: Shape,
  a: Sample,
  b: Sample,
  c: Sample?,
) {
  ruler = each(Ruler.all)
  var samples: List<Sample> = [a, b]
  if c is some(sample) { samples.push(sample) }
  for edit sample in samples { sample.layout.span = span }

  sources = samples.map(sample => ruler.source(sample))
  shared = shared_boundaries(sources.map(source => source.scheme()))
  expect harmonize(sources).scheme.boundaries() == shared
}
