// Finds the gaps and overlaps that keep a list of brackets from being a scheme.

part of brackets

pub type Fault =
  | no_brackets
  // These numbers lie between two of the brackets, and none of the brackets holds any of them.
  | gap(Bracket)
  | overlap(Bracket, Bracket)

Fault is Shown {
  fn text(self) -> Text {
    match self {
      :no_brackets => "there are no brackets"
      :gap(missing) => "no bracket covers {missing}"
      :overlap(earlier, later) => "{earlier} overlaps {later}"
    }
  }
}

// The faults are in ascending order. A bracket that overlaps several earlier ones is listed once,
// with the one that reaches highest.
pub data BadScheme { faults: List<Fault> }

BadScheme is Shown {
  fn text(self) -> Text { @faults.map(fault => "{fault}").join("; ") }
}

fn check_layout(sorted: [Bracket]) fails BadScheme {
  proved require is_ascending(sorted)
  claim succeeds == is_unbroken(sorted)
  claim succeeds == is_sound(sorted)
  claim if fails BadScheme { faults } { are_faults_of(faults, sorted) }

  faults = find_faults(sorted)
  if not faults.is_empty() { fail BadScheme { faults } }
}

fn find_faults(sorted: [Bracket]) -> List<Fault> {
  proved require is_ascending(sorted)
  claim result.is_empty() == is_unbroken(sorted)
  claim are_faults_of(result, sorted)

  if sorted.is_empty() { return [:no_brackets] }

  // A wide bracket can reach past several later ones, so comparing neighbors would find false gaps.
  var faults = List<Fault>(), highest = sorted[0]
  for at in 1..sorted.size {
    // No fault has been found exactly when the brackets so far follow on from each other.
    invariant faults.is_empty() == is_unbroken(sorted[..at])

    // While there's none, comparing with the highest is comparing with the neighbor.
    invariant if faults.is_empty() { highest == sorted[at - 1] }

    invariant sorted[..at].has(highest)
    invariant every bracket in sorted[..at] { bracket.last <= highest.last }
    invariant every fault in faults { fault.is_real(sorted) }
    invariant every fault in faults { fault.position() <= sorted[at - 1].first }

    // Every number so far that's missing has been listed.
    invariant every number: Int {
      if sorted[0].first <= number <= highest.last {
        is_in_a_bracket(number, sorted) or has_gap_at(faults, number)
      }
    }

    // So has every one that's repeated.
    invariant every number: Int {
      if is_repeated(number, sorted[..at]) { has_overlap_at(faults, number) }
    }

    // A bracket that hasn't been named overlaps none so far, and only the highest still could.
    invariant every bracket in sorted[..at] {
      has_overlap_with(faults, bracket)
        or (not is_overlapped(bracket, sorted[..at])
          and (bracket == highest or bracket.last < sorted[at - 1].first))
    }

    next = sorted[at]
    if next.first <= highest.last {
      faults.push(:overlap(highest, next))
    } else if highest.last + 1 < next.first {
      faults.push(:gap(Bracket { first: highest.last + 1, last: next.first - 1 }))
    }

    if next.last > highest.last { highest = next }
  }

  faults
}
