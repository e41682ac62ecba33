// No claim covers what's printed, so these read it back as a person would, and see that it's true.
import brackets { Bounds, Bracket, Fraction, Source }
import ./helpers { End, Ruler, Shape, between, column_of, row }

fn number_in(word: Str) -> Int { word.to_int() else panic("{word} isn't a number") }

// The numbers that a label such as "18 to 24" stands for, of those on the ruler.
fn numbers_meant_by(label: Str, ruler: Ruler) -> List<Int> {
  ruler.numbers().filter(number => match label.words().list() {
    ["any", "number"] => true
    [low, "and", "over"] => number >= number_in(low)
    [high, "and", "under"] => number <= number_in(high)
    [low, "to", "under", limit] => number_in(low) <= number < number_in(limit)
    [low, "to", high] => number_in(low) <= number <= number_in(high)
    [only] => number == number_in(only)
    else => panic("can't read the label {label}")
  })
}

test "a bracket's label stands for just its numbers" (shape: Shape) {
  ruler = each(Ruler.all)
  bracket = ruler.bracket(shape)
  expect numbers_meant_by("{bracket}", ruler) == ruler.members(bracket)
}

test "a bracket that's said to be empty is so, and has the ends that were given" {
  ruler = each(Ruler.all)
  from = ruler.number_at(End(each(0..=7)))
  to = ruler.number_at(End(each(0..=7)))
  includes_to = each(true, false)

  _ = (if includes_to { Bracket.between(from, to) } else { Bracket.from_until(from, to) }) catch e {
    message = "{e}"
    label = try message.strip_prefix("the bracket from ")?.strip_suffix(" holds no numbers")
    expect numbers_meant_by(label, ruler).is_empty()
    expect label.words().filter_map(word => word.to_int()) == [from, to]
  }
}

test "printed bounds give both ends, and say exactly only when there's one count" {
  counts = [0, 1, 2, 40, Int.max_value() - 1, Int.max_value()]
  a = each(counts)
  b = each(counts)
  bounds = Bounds { least: min(a, b), most: max(a, b) }
  text = "{bounds}"

  match text.words().list() {
    ["exactly", count] => expect number_in(count) == a and a == b
    ["between", least, "and", most] =>
      expect Bounds { least: number_in(least), most: number_in(most) } == bounds and a != b
    else => panic("can't read the bounds {text}")
  }
}

// How far a printed percentage is above the fraction, in tenths of a percent times its denominator.
fn excess(printed: Str, fraction: Fraction) -> i128 {
  (whole, rest) = printed.cut('.')
  decimal = rest?.strip_suffix("%") else panic("can't read the percentage {printed}")
  if decimal.size != 1 { panic("{printed} doesn't have one decimal") }
  tenths = number_in(whole) * 10 + number_in(decimal)
  i128(tenths) * fraction.denominator - i128(1000) * fraction.numerator
}

test "a known share prints as the nearest tenth, and any other is rounded outward" {
  counts = [0, 1, 2, 15, 1999, 2001, Int.max_value() / 3 - 1, Int.max_value() / 3]
  rows = [row(0, 9, each(counts)), row(10, 19, each(counts)), row(20, 29, each(counts))]
  column = column_of(Source.new(rows), [between(0, 14), between(15, 29)])
  share = column.cells[0].share else return
  (least, most) = (share.least, share.most)
  text = "{share}"

  match text.words().list() {
    [only] =>
      expect least == most and -least.denominator < 2 * excess(only, least) <= least.denominator
    [low, "to", high] => {
      expect least != most
      expect -least.denominator < excess(low, least) <= 0
      expect 0 <= excess(high, most) < most.denominator
    }
    else => panic("can't read the share {text}")
  }
}
