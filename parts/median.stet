// Which of a table's brackets could hold the median of a base.

part of brackets

// Each could really hold the median, which for an even base is the lower of the two middle records.
pub data MedianBounds { lowest: Bracket, highest: Bracket }

MedianBounds is Shown {
  fn text(self) -> Text {
    if @lowest == @highest { "in {@lowest}" } else { "lowest {@lowest}, highest {@highest}" }
  }
}

// Returns none if the base must be empty.
fn Base.median(self, scheme: Scheme) -> MedianBounds? {
  require scheme.span() == @range
  claim (result is none) == (@bounds.most == 0)
  claim if result is some(median) { median.is_tight_for(@source.cut_rows(), scheme) }

  if @bounds.most == 0 { return none }
  MedianBounds { lowest: @median_at(:lowest, scheme), highest: @median_at(:highest, scheme) }
}

type Extreme = lowest | highest

// The median is in the first bracket by whose end half of the base has been counted. So it's lowest
// where the largest such share reaches a half, and highest where the smallest does.
fn Base.median_at(self, extreme: Extreme, scheme: Scheme) -> Bracket {
  require scheme.span() == @range and @bounds.most > 0
  claim if extreme is :lowest { is_lowest_median(result, @source.cut_rows(), scheme) }
  claim if extreme is :highest { is_highest_median(result, @source.cut_rows(), scheme) }

  // Each test may visit every row, so trying the brackets in turn would be quadratic. The search is
  // written out because a proof can't follow these tests through `partition_point`.
  brackets = scheme.brackets
  var low = 0, high = brackets.size - 1
  while low < high {
    decreases high - low

    // Both ends of the search are brackets of the table.
    invariant 0 <= low <= high < brackets.size

    // The answer isn't below low. The prover can find these, but they say why the search works.
    invariant low == 0 or extreme.is_above(brackets[low - 1], @source.cut_rows(), @range)

    // Nor is it above high.
    invariant high == brackets.size - 1
      or not extreme.is_above(brackets[high], @source.cut_rows(), @range)

    middle = (low + high) / 2
    share = @share_up_to(brackets[middle])
    counted = match extreme {
      :lowest => share.most
      :highest => share.least
    }

    if counted.is_under_half() { low = middle + 1 } else { high = middle }
  }

  proof median_is_found(extreme, @source.cut_rows(), scheme, low)
  brackets[low]
}

// The share of a base that isn't always empty, in this bracket and all of those below it.
fn Base.share_up_to(self, bracket: Bracket) -> ShareBounds {
  require @bounds.most > 0 and @range.contains(bracket)
  claim result.most.is_under_half() == not may_reach_half(@source.cut_rows(), bracket, @range)
  claim result.least.is_under_half() == may_miss_half(@source.cut_rows(), bracket, @range)

  up_to = Bracket { first: @range.first, last: bracket.last }
  share = @share(up_to) else never
  proof share_settles_half(share, @source.cut_rows(), up_to, bracket, @range)
  share
}

fn Fraction.is_under_half(self) -> Bool { @numerator < @denominator - @numerator }
