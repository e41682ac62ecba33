// A set of brackets that has been checked for gaps and overlaps.

part of brackets

// One or more brackets in ascending order, each of which starts just after the one before it.
pub type Scheme { pub readonly brackets: List<Bracket> }
  claim is_unbroken(@brackets)

Scheme is Equal

// Checks the brackets, which may come in any order.
pub fn Scheme.new(brackets: [Bracket]) -> Scheme fails BadScheme {
  claim succeeds == is_sound(brackets)
  claim if succeeds { is_permutation(result.brackets, brackets) }
  claim if fails BadScheme { faults } { faults.size > 0 and are_faults_of(faults, brackets) }

  sorted = brackets.sorted_by(bracket => bracket.first)
  proof order_is_irrelevant(sorted, brackets)
  check_layout(sorted)
  Scheme { brackets: sorted }
}

// Returns the bracket that all of the scheme's brackets make up together.
pub fn Scheme.span(self) -> Bracket {
  claim every number: Int { result.has(number) == is_in_a_bracket(number, @brackets) }

  Bracket { first: @brackets[0].first, last: @brackets[@brackets.size - 1].last }
}

// There's at least one bracket, no two overlap, and the number after a bracket is in another one
// unless nothing lies above it.
spec fn is_sound(brackets: [Bracket]) -> Bool {
  brackets.size > 0 and has_no_overlap(brackets) and has_no_gap(brackets)
}

spec fn has_no_overlap(brackets: [Bracket]) -> Bool {
  every i, a in brackets {
    every j, b in brackets { i == j or not a.overlaps(b) }
  }
}

spec fn has_no_gap(brackets: [Bracket]) -> Bool {
  every lower in brackets {
    every higher in brackets {
      if lower.last < higher.first {
        any next in brackets { next.has(lower.last + 1) }
      }
    }
  }
}

spec fn is_ascending(brackets: [Bracket]) -> Bool {
  every j in 0..brackets.size {
    every i in 0..j { brackets[i].first <= brackets[j].first }
  }
}

// The last part follows from the rest, and saves each proof that needs it an induction.
spec fn is_unbroken(brackets: [Bracket]) -> Bool {
  brackets.size > 0
    and (every i in 1..brackets.size { brackets[i - 1].last + 1 == brackets[i].first })
    and every j in 0..brackets.size {
      every i in 0..j { brackets[i].last < brackets[j].first }
    }
}
