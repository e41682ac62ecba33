// Sets a survey of adults beside a census, in brackets that neither of them used.
import brackets { Bracket, NamedSource, Row, Scheme, Source, common_range, compare }

fn main() {
  survey = Source.new([
    Row { bracket: Bracket.between(18, 24), count: 40 },
    Row { bracket: Bracket.between(25, 64), count: 60 },
  ])

  census = Source.new([
    Row { bracket: Bracket.between(0, 14), count: 30 },
    Row { bracket: Bracket.between(15, 24), count: 20 },
    Row { bracket: Bracket.between(25, 64), count: 50 },
    Row { bracket: Bracket.at_least(65), count: 25 },
  ])

  if common_range([survey, census]) is some(range) { Console.print("Both cover {range}") }

  ages = Scheme.new([Bracket.between(16, 24), Bracket.between(25, 64), Bracket.at_least(65)])
  sources: List<NamedSource> = [
    NamedSource { name: "Survey", source: survey },
    NamedSource { name: "Census", source: census },
  ]

  Console.print("{compare(sources, ages)}")
}
