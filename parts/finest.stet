// Finds the finest scheme for any mix of brackets, for `Scheme.finest_for` and `harmonize` alike.
//
// A binding bracket has to end up within one of the scheme's. Any other only offers stops, which
// are the numbers at which one of the scheme's brackets may end.

part of brackets

// Returns the finest scheme that can hold each of the brackets, which may come from any number of
// schemes or records, in any order. A range between them that none of them holds gets a bracket of
// its own. It fails only if there are no brackets.
pub fn Scheme.finest_for(brackets: [Bracket]) -> Scheme fails BadScheme {
  claim fails == brackets.is_empty()
  claim if fails BadScheme { faults } { faults == [:no_brackets] }
  claim if succeeds { result.is_finest_for(brackets) }
  claim if succeeds {
    (result.span().low() is none) == brackets.any(each => each.low() is none)
  }

  claim if succeeds {
    (result.span().high() is none) == brackets.any(each => each.high() is none)
  }

  if brackets.is_empty() { fail BadScheme { faults: [:no_brackets] } }
  var sorted = copy brackets
  sorted.sort_by_int(bracket => bracket.first)
  scheme = merge_overlaps(sorted[0].first, sorted, [])
  proof sweep_gives_the_finest_scheme(scheme, sorted, [], brackets)
  scheme
}

// Sweeps up from the lowest number. Binding brackets that overlap are merged, and each range that
// they leave is filled with brackets that end at its stops.
fn merge_overlaps(lowest: Int, binding: [Bracket], stops: [Int]) -> Scheme {
  proved require is_ascending(binding) and never_falls(stops)
  proved require every bracket in binding { lowest <= bracket.first }
  proved require binding.size > 0 or any stop in stops { lowest <= stop }
  claim is_swept(result.brackets, lowest, binding, stops)
  claim has_passed(result.brackets, lowest, binding, stops)
  claim is_reached(result.span().last, binding, stops)

  var merged = List<Bracket>(), passed = 0
  for at, next in binding {
    invariant is_swept(merged, lowest, binding, stops)

    // Nothing so far has been left out.
    invariant has_passed(merged, lowest, binding[..at], stops[..passed])

    // The next binding bracket can only overlap the top one.
    invariant (at == 0) == merged.is_empty()
    invariant if merged.last() is some(top) {
      top.first <= binding[at - 1].first and is_reached(top.last, binding, stops)
    }

    if edit merged.last() is some(top) and next.first <= top.last {
      if next.last > top.last { top.last = next.last }
      continue
    }

    while passed < stops.size and stops[passed] < next.first {
      invariant is_swept(merged, lowest, binding, stops)
      invariant has_passed(merged, lowest, binding[..at], stops[..passed])
      invariant reach(merged, lowest) < next.first
      decreases stops.size - passed

      fill_to(edit merged, lowest, stops[passed])
      passed += 1
    }

    if next.first > lowest { fill_to(edit merged, lowest, next.first - 1) }
    merged.push(next)
  }

  for at in passed..stops.size {
    invariant is_swept(merged, lowest, binding, stops)
    invariant has_passed(merged, lowest, binding, stops[..at])
    invariant if merged.last() is some(top) { is_reached(top.last, binding, stops) }

    fill_to(edit merged, lowest, stops[at])
  }

  Scheme { brackets: merged }
}

// Adds a bracket for the numbers from `lowest` to `last` that don't have one yet, if there are any.
// It's inline because the sweep calls it for nearly every bracket.
inline fn fill_to(edit merged: List<Bracket>, lowest: Int, last: Int) {
  if merged.last() is some(top) {
    if top.last < last { merged.push(Bracket { first: top.last + 1, last }) }
  } else if lowest <= last {
    merged.push(Bracket { first: lowest, last })
  }
}

// The scheme reaches just as far as the given brackets, holds each binding one, and has just the
// clean cuts. Only one scheme does all that (proofs/finest.stet).
pub spec fn Scheme.is_finest(self, given: [Bracket], binding: [Bracket]) -> Bool {
  @span().spans(given)
    and (every bracket in binding { @can_hold(bracket) })
    and every boundary: Int {
      @has_boundary(boundary) == is_clean_cut(boundary, given, binding)
    }
}

pub spec fn Scheme.is_finest_for(self, brackets: [Bracket]) -> Bool {
  @is_finest(brackets, brackets)
}

// A given bracket starts or stops at this boundary, and no binding one carries on across it.
pub spec fn is_clean_cut(boundary: Int, given: [Bracket], binding: [Bracket]) -> Bool {
  is_an_end(boundary, given) and not is_straddled(boundary, binding)
}

spec fn Bracket.spans(self, brackets: [Bracket]) -> Bool {
  (every bracket in brackets { @contains(bracket) })
    and (any bracket in brackets { bracket.first == @first })
    and any bracket in brackets { bracket.last == @last }
}

spec fn is_an_end(boundary: Int, brackets: [Bracket]) -> Bool {
  any bracket in brackets { bracket.ends_at(boundary) }
}

spec fn is_straddled(boundary: Int, brackets: [Bracket]) -> Bool {
  any bracket in brackets { bracket.first < boundary <= bracket.last }
}
