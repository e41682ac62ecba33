// Compares two surveys that asked for people's ages in different brackets.
import brackets { Bracket, Row, Source, harmonize, pooled_bounds, shared_boundaries }

fn main() {
  north = Source.new([
    Row { bracket: Bracket.between(18, 24), count: 40 },
    Row { bracket: Bracket.between(25, 34), count: 60 },
    Row { bracket: Bracket.between(35, 64), count: 150 },
    Row { bracket: Bracket.at_least(65), count: 50 },
  ])

  south = Source.new([
    Row { bracket: Bracket.between(18, 29), count: 70 },
    Row { bracket: Bracket.between(30, 34), count: 20 },
    Row { bracket: Bracket.between(35, 49), count: 80 },
    Row { bracket: Bracket.at_least(50), count: 90 },
  ])

  Console.print("Shared boundaries: {shared_boundaries([north.scheme(), south.scheme()])}")

  common = harmonize([north, south])
  for at, bracket in common.scheme.brackets {
    counts = common.sources.map(source => source.rows[at].count)
    Console.print("{bracket}: {counts[0]} in the north, {counts[1]} in the south")
  }

  // Bounds come from the original sources, which know more than the harmonized ones.
  young = Bracket.between(18, 29)
  Console.print("{young} in the north: {north.bounds(young)}")
  Console.print("{young} in the south: {south.bounds(young)}")
  Console.print("{young} in both: {pooled_bounds([north, south], young)}")

  // Any of the north's records fits the common brackets, but not all of them fit the south's.
  record = Bracket.between(25, 34)
  Console.print("A record of {record} is recoded as {common.scheme.recode(record)}")
  _ = south.scheme().recode(record) catch misfit {
    Console.print("It has no place in the south's brackets: {misfit}")
  }
}
