import brackets { Bracket, EmptyBracket }

test "a bracket includes both of its ends" {
  ages = Bracket.between(18, 24)
  expect [17, 18, 24, 25].map(age => ages.has(age)) == [false, true, true, false]
  expect ages.low() == 18 and ages.high() == 24
  expect Bracket.from_until(18, 25) == ages
}

test "a bracket that holds no numbers is refused" {
  expect Bracket.between(25, 24) fails EmptyBracket { from: 25, to: 24 }
  expect Bracket.from_until(24, 24) fails EmptyBracket { from: 24, to: 24 }
  expect Bracket.from_until(0, Int.min_value()) fails EmptyBracket { .. }
  expect "{EmptyBracket { from: 25, to: 24 }}" == "the bracket from 25 to 24 holds no numbers"
}

test "a refusal doesn't say that 24 to 24 is empty, since that holds 24" {
  expect Bracket.between(24, 24) succeeds
  expect Bracket.from_until(24, 24) fails empty
    and "{empty}" == "the bracket from 24 to under 24 holds no numbers"
}

test "an open end has no limit" {
  expect Bracket.at_least(65).low() == 65 and Bracket.at_least(65).high() is none
  expect Bracket.at_most(17).low() is none and Bracket.at_most(17).high() == 17
  expect not Bracket.between(65, 1_000_000).contains(Bracket.at_least(65))
}

test "neighbors don't overlap, but brackets that share an end do" {
  expect not Bracket.between(18, 24).overlaps(Bracket.between(25, 34))
  expect Bracket.between(18, 25).overlaps(Bracket.between(25, 34))
}

test "a bracket straddles only the boundaries between its own numbers" {
  ages = Bracket.between(18, 24)
  expect [18, 19, 24, 25].map(boundary => ages.straddles(boundary)) == [false, true, true, false]
  expect not Bracket.any_number().straddles(Int.min_value())
  expect Bracket.any_number().straddles(Int.max_value())
}

test "a bracket can be a map's key" {
  var labels = Map<Bracket, Text>()
  labels[Bracket.at_least(65)] = "retired"
  expect labels.get(Bracket.at_least(65)) == "retired"
}

test "a bracket prints as a person would label it" {
  expect "{Bracket.between(-5, 24)}" == "-5 to 24"
  expect "{Bracket.exactly(7)}" == "7"
  expect "{Bracket.at_least(65)}" == "65 and over"
  expect "{Bracket.at_most(17)}" == "17 and under"
  expect "{Bracket.any_number()}" == "any number"
}
