import brackets { Bracket, NamedSource, Scheme, Source, compare }
import ./helpers {
  Layout, Ruler, Sample, between, census, counts_of, north, open_row, row, south, survey,
}
import ./history { History }

fn report(sources: [(Str, Source)], scheme: Scheme) -> Text {
  "{compare(sources.map(((name, source)) => NamedSource { name, source }), scheme)}"
}

test "a comparison prints as an aligned table" {
  scheme = Scheme.new([between(18, 29), between(30, 64), Bracket.at_least(65)])
  expect report([("North", north()), ("South", south())], scheme).lines() == [
    "Bracket      North                                 South",
    "18 to 29     between 40 and 100 (13.3% to 33.4%)   exactly 70 (26.9%)",
    "30 to 64     between 150 and 210 (50.0% to 70.0%)  between 90 and 190 (34.6% to 73.1%)",
    "65 and over  exactly 50 (16.7%)                    between 0 and 100 (0.0% to 38.5%)",
    "Coverage     covered                               covered",
    "Base         exactly 300                           exactly 260",
    "Total        300                                   260",
    "Median       in 30 to 64                           in 30 to 64",
  ]
}

test "what a source covers in part or not at all is marked" {
  expect report([("Survey", survey())], census().scheme()).lines() == [
    "Bracket      Survey",
    "0 to 14      not covered",
    "15 to 24     exactly 40 (40.0%), 18 to 24 only",
    "25 to 64     exactly 60 (60.0%)",
    "65 and over  not covered",
    "Coverage     18 to 64 only",
    "Base         exactly 100",
    "Total        100",
    "Median       in 25 to 64",
  ]
}

test "a column that wasn't asked differs from an empty one, and from an unsure one" {
  empty = Source.new([row(70, 84, 0)])
  scheme = Scheme.new([between(70, 79), between(80, 89)])
  expect report([("Survey", survey()), ("Empty", empty), ("Census", census())], scheme).lines() == [
    "Bracket   Survey       Empty                     Census",
    "70 to 79  not covered  exactly 0                 between 0 and 25 (0.0% to 100.0%)",
    "80 to 89  not covered  exactly 0, 80 to 84 only  between 0 and 25 (0.0% to 100.0%)",
    "Coverage  not covered  70 to 84 only             covered",
    "Base      not covered  exactly 0                 between 0 and 25",
    "Total     100          0                         125",
    "Median    none         none                      lowest 70 to 79, highest 80 to 89",
  ]
}

test "a column's mark names its partial units" {
  sources: List<(Str, Source)> = [
    ("Late", Source.new([row(6, 11, 1), row(12, 59, 3)]).to_larger_unit(12)),
    ("Short", Source.new([row(6, 11, 1), row(12, 30, 1)]).to_larger_unit(12)),
  ]

  expect report(sources, Scheme.new([between(0, 0), between(1, 4)])).lines()[..4] == [
    "Bracket   Late                               Short",
    "0         exactly 1 (25.0%), only part of 0  exactly 1 (50.0%), only part of 0",
    "1 to 4    exactly 3 (75.0%)                  exactly 1 (50.0%), 1 to 2 only, only part of 2",
    "Coverage  only part of 0                     0 to 2 only, only part of 0 and 2",
  ]
}

test "the total shows how many records the table leaves out" {
  incomes = Source.new([row(0, 9999, 1), row(10_000, 19_999, 2), open_row(20_000, 997)])
  sources: List<(Str, Source)> = [("All", incomes), ("High", Source.new([open_row(50_000, 8)]))]
  expect report(sources, Scheme.new([between(0, 9999), between(10_000, 19_999)])).lines()[3..] == [
    "Coverage        covered            not covered",
    "Base            exactly 3          not covered",
    "Total           1000               8",
    "Median          in 10000 to 19999  none",
  ]
}

test "with no sources, only the labels print" {
  expect report([], survey().scheme())
    == "Bracket\n18 to 24\n25 to 64\nCoverage\nBase\nTotal\nMedian"
}

test "a name can't break the table's lines or its alignment" {
  sources: List<(Str, Source)> = [("Zürich", survey()), ("東京", survey()), ("a\nb", survey())]
  expect report(sources, Scheme.new([between(70, 79)])).lines()[..2] == [
    "Bracket   Zürich       東京         a\u{FFFD}b",
    "70 to 79  not covered  not covered  not covered",
  ]
}

// What has to be printed for a bracket, given its figures. It goes by the source's own range.
fn marked(figures: Str, bracket: Bracket, source: Source) -> Text {
  span = source.scheme().span()
  if span.contains(bracket) { return figures }
  if not span.overlaps(bracket) { return "not covered" }

  low = max(span.low() else Int.min_value(), bracket.low() else Int.min_value())
  high = min(span.high() else Int.max_value(), bracket.high() else Int.max_value())
  "{figures}, {between(low, high)} only"
}

test "each printed cell has its own figures and mark" (a: Sample, b: Sample, layout: Layout) {
  ruler = each(Ruler.all)
  scheme = ruler.scheme(layout)
  sources = [a, b].map(sample => NamedSource { name: "Name", source: ruler.source(sample) })
  comparison = compare(sources, scheme)
  text = "{comparison}"
  lines = text.lines().map(line => line.split_text("  ").map(entry => entry.trim()))

  expect lines.size == scheme.brackets.size + 5
  for at, bracket in scheme.brackets {
    entries = lines[at + 1].filter(entry => not entry.is_empty())
    expect entries.size == 3 and entries[0] == "{bracket}"
    for i, named in sources {
      share = comparison.columns[i].cells[at].share.map(bounds => " ({bounds})") else ""
      figures = "{named.source.bounds(bracket)}{share}"
      expect entries[i + 1] == marked(figures, bracket, named.source)
    }
  }
}

test "each column prints how many records its source has, whatever the table" (
  a: History,
  b: History,
  layout: Layout,
) {
  ruler = each(Ruler.all)
  sources = [a, b].flat_map(history => history.stages(ruler).map(stage => stage.source))
  lines = report(sources.map(source => ("Name", source)), ruler.scheme(layout)).lines()
  base_at = try lines.find_where(line => line.starts_with("Base"))
  expect lines[base_at + 1].words().list().join(" ")
    == "Total " + sources.map(source => "{counts_of(source).sum()}").join(" ")
}
