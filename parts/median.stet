// Which of a table's brackets could hold the median of a base.

part of brackets

// Each could really hold the median, which for an even base is the lower of the two middle records.
pub data MedianBounds { lowest: Bracket, highest: Bracket }

MedianBounds is Shown {
  fn text(self) -> Text {
    if @lowest == @highest { "in {@lowest}" } else { "lowest {@lowest}, highest {@highest}" }
  }
}

// Returns none if the base must be empty. The median is in the first bracket by whose end half of
// the base has been counted, so it's lowest where that may be so, and highest where it must be.
fn Base.median(self, scheme: Scheme) -> MedianBounds? {
  proved require scheme.span() == @range

  if @bounds.most == 0 { return none }

  // Each test may visit every row, so trying the brackets in turn would be quadratic.
  // The whole base has been counted by the end of the last bracket, so that needs no test.
  earlier = scheme.brackets[..scheme.brackets.size - 1]
  lowest = earlier.partition_point(bracket => @share_up_to(bracket).most.is_under_half())
  highest = earlier.partition_point(bracket => @share_up_to(bracket).least.is_under_half())
  MedianBounds { lowest: scheme.brackets[lowest], highest: scheme.brackets[highest] }
}

// The share of a base that isn't always empty, in this bracket and all of those below it.
fn Base.share_up_to(self, bracket: Bracket) -> ShareBounds {
  proved require @bounds.most > 0 and @range.contains(bracket)

  @share(Bracket { first: @range.first, last: bracket.last }) else never
}

fn Fraction.is_under_half(self) -> Bool { @numerator < @denominator - @numerator }
