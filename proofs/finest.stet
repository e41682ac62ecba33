// Says that the finest scheme deserves its name, and proves that the sweep finds it.

part of brackets

// A bracket that's in use couldn't be cut in two, since one of the given ones would straddle the
// cut.
pub proof fn finest_scheme_cannot_be_finer(scheme: Scheme, brackets: [Bracket]) {
  require scheme.is_finest_for(brackets)
  claim every common in scheme.brackets {
    every cut: Int {
      if common.straddles(cut) and not is_straddled(cut, brackets) { is_unused(common, brackets) }
    }
  } by {
    prove every bracket in brackets { not common.contains(bracket) } by {
      if common.contains(bracket) { nothing_is_met(common, cut, bracket.first, brackets) }
    }
  }
}

// Going out from a cut that nothing straddles, the first bracket to be met would make a clean cut.
proof fn nothing_is_met(common: Bracket, cut: Int, number: Int, brackets: [Bracket]) {
  require common.straddles(cut) and not is_straddled(cut, brackets) and is_in(number, common)
  require every boundary: Int {
    if common.straddles(boundary) { not is_clean_cut(boundary, brackets, brackets) }
  }

  decreases max(number - cut, cut - number)
  claim every bracket in brackets { not is_in(number, bracket) }

  if number > cut { nothing_is_met(common, cut, number - 1, brackets) }
  if number < cut { nothing_is_met(common, cut, number + 1, brackets) }
  prove not is_clean_cut(if number < cut { number + 1 } else { number }, brackets, brackets)
}

// Neither the order of the brackets nor any repeats make a difference.
pub proof fn finest_scheme_is_unique(a: Scheme, for_a: [Bracket], b: Scheme, for_b: [Bracket]) {
  require a.is_finest_for(for_a) and b.is_finest_for(for_b)
  require has_same_brackets(for_a, for_b)
  claim a == b

  boundaries_settle_a_scheme(a, b)
}

pub spec fn has_same_brackets(a: [Bracket], b: [Bracket]) -> Bool {
  (every bracket in a { b.has(bracket) }) and every bracket in b { a.has(bracket) }
}

proof fn boundaries_settle_a_scheme(a: Scheme, b: Scheme) {
  require a.span() == b.span()
  require every boundary: Int { a.has_boundary(boundary) == b.has_boundary(boundary) }
  claim a == b

  prove every i in 0..=min(a.brackets.size, b.brackets.size) {
    a.brackets[..i] == b.brackets[..i]
  } by {
    same_first_brackets(a, b, i)
  }
}

proof fn same_first_brackets(a: Scheme, b: Scheme, count: Int) {
  require a.span() == b.span() and 0 <= count <= min(a.brackets.size, b.brackets.size)
  require every boundary: Int { a.has_boundary(boundary) == b.has_boundary(boundary) }
  claim a.brackets[..count] == b.brackets[..count]

  if count > 0 {
    same_first_brackets(a, b, count - 1)
    spec in_a = a.brackets[count - 1]
    spec in_b = b.brackets[count - 1]
    prove if in_a.last < in_b.last {
      a.has_boundary(in_a.last + 1) and not b.has_boundary(in_a.last + 1)
    }

    prove if in_b.last < in_a.last {
      b.has_boundary(in_b.last + 1) and not a.has_boundary(in_b.last + 1)
    }
  }
}

// This is `is_sorted` as a spec, which a `proved require` needs (see brackets.stet).
spec fn never_falls(numbers: [Int]) -> Bool {
  every j in 0..numbers.size {
    every i in 0..j { numbers[i] <= numbers[j] }
  }
}

// The highest number that the sweep has put in a bracket.
spec fn reach(merged: [Bracket], lowest: Int) -> Int {
  if merged.last() is some(top) { top.last } else { lowest - 1 }
}

// One of the brackets ends at this number, or starts just above it.
spec fn is_stop_of(number: Int, brackets: [Bracket]) -> Bool {
  any bracket in brackets { bracket.last == number or bracket.first == number + 1 }
}

// The brackets so far run on from the lowest number. Each ends at a stop, and passes over no other
// unless a binding bracket does.
spec fn is_swept(merged: [Bracket], lowest: Int, binding: [Bracket], stops: [Int]) -> Bool {
  (merged.is_empty() or (is_unbroken(merged) and merged[0].first == lowest))
    and (every common in merged { stops.has(common.last) or is_stop_of(common.last, binding) })
    and every common in merged {
      every number in common.first..common.last {
        if stops.has(number) or is_stop_of(number, binding) { is_straddled(number + 1, binding) }
      }
    }
}

// The scheme may end at this number, since a stop or a binding bracket reaches just that high.
spec fn is_reached(number: Int, binding: [Bracket], stops: [Int]) -> Bool {
  stops.has(number) or any bracket in binding { bracket.last == number }
}

// The brackets so far hold each of these binding ones, and reach each of these stops.
spec fn has_passed(merged: [Bracket], lowest: Int, binding: [Bracket], stops: [Int]) -> Bool {
  (every bracket in binding {
    any common in merged { common.contains(bracket) }
  }) and every stop in stops { stop <= reach(merged, lowest) }
}

// The binding brackets and the stops have all of the given brackets' ends, and no others.
spec fn stand_for(binding: [Bracket], stops: [Int], given: [Bracket]) -> Bool {
  (every bracket in binding { given.has(bracket) })
    and (every stop in stops { is_stop_of(stop, given) })
    and every bracket in given { binding.has(bracket) or has_stops_of(stops, bracket) }
}

spec fn has_stops_of(stops: [Int], bracket: Bracket) -> Bool {
  stops.has(bracket.last) and (bracket.low() is none or stops.has(bracket.first - 1))
}

proof fn sweep_gives_the_finest_scheme(
  scheme: Scheme,
  binding: [Bracket],
  stops: [Int],
  given: [Bracket],
) {
  spec span = scheme.span()

  require stand_for(binding, stops, given)
  require every bracket in given { span.first <= bracket.first }
  require any bracket in given { bracket.first == span.first }
  require is_swept(scheme.brackets, span.first, binding, stops)
  require has_passed(scheme.brackets, span.first, binding, stops)
  require is_reached(span.last, binding, stops)

  claim scheme.is_finest(given, binding)
}
