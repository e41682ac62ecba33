// What a list of faults promises to someone who mends their brackets from it.

part of brackets

// Each of the faults is real, and they're in ascending order. They take in every number that's
// missing or repeated, and name every bracket that overlaps another, though not every such pair.
pub spec fn are_faults_of(faults: [Fault], brackets: [Bracket]) -> Bool {
  (every fault in faults { fault.is_real(brackets) })
    and are_in_order(faults)
    and faults.has(:no_brackets) == brackets.is_empty()
    and (every number: Int {
      if is_missing(number, brackets) { has_gap_at(faults, number) }
    })
    and (every number: Int {
      if is_repeated(number, brackets) { has_overlap_at(faults, number) }
    })
    and every bracket in brackets {
      if is_overlapped(bracket, brackets) { has_overlap_with(faults, bracket) }
    }
}

pub spec fn Fault.is_real(self, brackets: [Bracket]) -> Bool {
  match self {
    :no_brackets => brackets.is_empty()
    // It runs all the way from one bracket to the next, so a row for just that range would mend it.
    :gap(missing) => is_unused(missing, brackets)
      and (any below in brackets { below.last + 1 == missing.first })
      and any above in brackets { above.first == missing.last + 1 }
    // A bracket only overlaps itself if it was given twice.
    :overlap(earlier, later) => earlier.overlaps(later)
      and earlier.first <= later.first
      and brackets.has(earlier)
      and brackets.has(later)
      and (earlier != later or brackets.count_of(later) > 1)
  }
}

// No bracket holds the number, although there are brackets on both sides of it.
spec fn is_missing(number: Int, brackets: [Bracket]) -> Bool {
  not is_in_a_bracket(number, brackets)
    and (any below in brackets { below.last < number })
    and any above in brackets { above.first > number }
}

spec fn is_repeated(number: Int, brackets: [Bracket]) -> Bool {
  brackets.count(bracket => bracket.first <= number <= bracket.last) > 1
}

// It overlaps a different bracket, or it was given twice.
spec fn is_overlapped(bracket: Bracket, brackets: [Bracket]) -> Bool {
  brackets.count_of(bracket) > 1
    or any other in brackets { other != bracket and other.overlaps(bracket) }
}

spec fn has_gap_at(faults: [Fault], number: Int) -> Bool {
  any fault in faults { fault is :gap(missing) and missing.has(number) }
}

spec fn has_overlap_at(faults: [Fault], number: Int) -> Bool {
  any fault in faults {
    fault is :overlap(earlier, later) and earlier.has(number) and later.has(number)
  }
}

spec fn has_overlap_with(faults: [Fault], bracket: Bracket) -> Bool {
  any fault in faults {
    fault is :overlap(earlier, later) and (earlier == bracket or later == bracket)
  }
}

// Only overlaps can start at the same number, so no gap is listed twice.
spec fn are_in_order(faults: [Fault]) -> Bool {
  every i in 1..faults.size {
    if faults[i - 1] is :overlap(_, _) and faults[i] is :overlap(_, _) {
      faults[i - 1].position() <= faults[i].position()
    } else {
      faults[i - 1].position() < faults[i].position()
    }
  }
}

// The smallest number that's missing or repeated.
spec fn Fault.position(self) -> Int {
  match self {
    :no_brackets => 0
    :gap(missing) => missing.first
    :overlap(_, later) => later.first
  }
}

proof fn order_is_irrelevant(a: [Bracket], b: [Bracket]) {
  require is_permutation(a, b)
  claim is_sound(a) == is_sound(b)
  claim every faults: List<Fault> {
    if are_faults_of(faults, a) { are_faults_of(faults, b) }
  }
}
