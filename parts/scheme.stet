// A set of brackets that has been checked for gaps and overlaps.

part of brackets

// One or more brackets in ascending order, each of which starts just after the one before it.
pub type Scheme { pub readonly brackets: List<Bracket> }
  claim is_unbroken(@brackets)

Scheme is Equal

pub type Fault =
  | no_brackets
  // These numbers lie between two of the brackets, and none of the brackets holds any of them.
  | gap(Bracket)
  | overlap(Bracket, Bracket)

Fault is Shown {
  fn text(self) -> Text {
    match self {
      :no_brackets => "there are no brackets"
      :gap(missing) => "no bracket covers {missing}"
      :overlap(earlier, later) => "{earlier} overlaps {later}"
    }
  }
}

// The faults are in ascending order. A bracket that overlaps several earlier ones is listed once,
// with the one that reaches highest.
pub data BadScheme { faults: List<Fault> }

BadScheme is Shown {
  fn text(self) -> Text { @faults.map(fault => "{fault}").join("; ") }
}

// Checks the brackets, which may come in any order.
pub fn Scheme.new(brackets: [Bracket]) -> Scheme fails BadScheme {
  claim succeeds == is_sound(brackets)
  claim if succeeds { is_permutation(result.brackets, brackets) }
  claim if fails BadScheme { faults } { faults.size > 0 and are_faults_of(faults, brackets) }

  sorted = brackets.sorted_by(bracket => bracket.first)
  proof order_is_irrelevant(sorted, brackets)
  check_layout(sorted)
  Scheme { brackets: sorted }
}

// Returns the bracket that all of the scheme's brackets make up together.
pub fn Scheme.span(self) -> Bracket {
  claim every number: Int { result.has(number) == is_in_a_bracket(number, @brackets) }

  Bracket { first: @brackets[0].first, last: @brackets[@brackets.size - 1].last }
}

fn check_layout(sorted: [Bracket]) fails BadScheme {
  proved require is_ascending(sorted)
  claim succeeds == is_unbroken(sorted)
  claim succeeds == is_sound(sorted)
  claim if fails BadScheme { faults } { are_faults_of(faults, sorted) }

  faults = find_faults(sorted)
  if not faults.is_empty() { fail BadScheme { faults } }
}

fn find_faults(sorted: [Bracket]) -> List<Fault> {
  proved require is_ascending(sorted)
  claim result.is_empty() == is_unbroken(sorted)
  claim are_faults_of(result, sorted)

  if sorted.is_empty() { return [:no_brackets] }

  // A wide bracket can reach past several later ones, so comparing neighbors would find false gaps.
  var faults = List<Fault>(), highest = sorted[0]
  for at in 1..sorted.size {
    // No fault has been found exactly when the brackets so far follow on from each other.
    invariant faults.is_empty() == is_unbroken(sorted[..at])

    // While there's none, comparing with the highest is comparing with the neighbor.
    invariant if faults.is_empty() { highest == sorted[at - 1] }

    invariant sorted[..at].has(highest)
    invariant every bracket in sorted[..at] { bracket.last <= highest.last }
    invariant every fault in faults { fault.is_real(sorted) }
    invariant every fault in faults { fault.position() <= sorted[at - 1].first }

    // Every number so far that's missing has been listed.
    invariant every number: Int {
      if sorted[0].first <= number <= highest.last {
        is_in_a_bracket(number, sorted) or has_gap_at(faults, number)
      }
    }

    // So has every one that's repeated.
    invariant every number: Int {
      if is_repeated(number, sorted[..at]) { has_overlap_at(faults, number) }
    }

    // A bracket that hasn't been named overlaps none so far, and only the highest still could.
    invariant every bracket in sorted[..at] {
      has_overlap_with(faults, bracket)
        or (not is_overlapped(bracket, sorted[..at])
          and (bracket == highest or bracket.last < sorted[at - 1].first))
    }

    next = sorted[at]
    if next.first <= highest.last {
      faults.push(:overlap(highest, next))
    } else if highest.last + 1 < next.first {
      faults.push(:gap(Bracket { first: highest.last + 1, last: next.first - 1 }))
    }

    if next.last > highest.last { highest = next }
  }

  faults
}

// There's at least one bracket, no two overlap, and the number after a bracket is in another one
// unless nothing lies above it.
spec fn is_sound(brackets: [Bracket]) -> Bool {
  brackets.size > 0 and has_no_overlap(brackets) and has_no_gap(brackets)
}

spec fn has_no_overlap(brackets: [Bracket]) -> Bool {
  every i, a in brackets {
    every j, b in brackets { i == j or not a.overlaps(b) }
  }
}

spec fn has_no_gap(brackets: [Bracket]) -> Bool {
  every lower in brackets {
    every higher in brackets {
      if lower.last < higher.first {
        any next in brackets { next.has(lower.last + 1) }
      }
    }
  }
}

pub spec fn is_in_a_bracket(number: Int, brackets: [Bracket]) -> Bool {
  any bracket in brackets { bracket.has(number) }
}

spec fn is_ascending(brackets: [Bracket]) -> Bool {
  every j in 0..brackets.size {
    every i in 0..j { brackets[i].first <= brackets[j].first }
  }
}

// The last part follows from the rest, and saves each proof that needs it an induction.
spec fn is_unbroken(brackets: [Bracket]) -> Bool {
  brackets.size > 0
    and (every i in 1..brackets.size { brackets[i - 1].last + 1 == brackets[i].first })
    and every j in 0..brackets.size {
      every i in 0..j { brackets[i].last < brackets[j].first }
    }
}

proof fn order_is_irrelevant(a: [Bracket], b: [Bracket]) {
  require is_permutation(a, b)
  claim is_sound(a) == is_sound(b)
  claim every faults: List<Fault> {
    if are_faults_of(faults, a) { are_faults_of(faults, b) }
  }
}
