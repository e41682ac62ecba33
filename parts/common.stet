// Finds the finest brackets that several sources can all be recoded into.

part of brackets

// The common brackets, and each source recoded into them, in the order that they were given.
pub data Harmonized { scheme: Scheme, sources: List<Source> }

// Recodes every source into the common brackets. It fails only if there are no sources. Each gets
// a row for every common bracket, so many sources with different ranges take a lot of memory.
pub fn harmonize(sources: [Source]) -> Harmonized fails BadScheme {
  claim never panics
  claim terminates
  claim fails == sources.is_empty()
  claim if fails BadScheme { faults } { faults == [:no_brackets] }
  claim if succeeds { result.scheme.is_common_to(sources) }
  claim if succeeds { result.sources.size == sources.size }
  claim if succeeds {
    every i, source in sources { result.sources[i].is_recoding(source, result.scheme) }
  }

  if sources.is_empty() { fail BadScheme { faults: [:no_brackets] } }

  scheme = common_scheme(sources)
  var recoded = List<Source>()
  for source in sources {
    proof common_scheme_fits(scheme, sources, source)
    recoded.push(source.recode(scheme) catch _ { never })
  }

  Harmonized { scheme, sources: recoded }
}

fn common_scheme(sources: [Source]) -> Scheme {
  proved require sources.size > 0
  claim result.is_common_to(sources)

  top = top_of(sources)
  marks = marks_of(sources, top)
  sorted = marks.sorted_by(mark => mark.first)
  scheme = cut_at_starts(sorted, top)
  proof marks_give_the_common_scheme(scheme, sorted, sources, top)
  scheme
}

fn top_of(sources: [Source]) -> Int {
  proved require sources.size > 0
  claim every source in sources { source.is_at_most(result) }
  claim any bracket in brackets_of(sources) { bracket.last == result }

  highest = sources.max_by(source => source.top()) else never
  highest.top()
}

fn marks_of(sources: [Source], top: Int) -> List<Bracket> {
  proved require every source in sources { source.is_at_most(top) }
  claim are_marks_of(result, brackets_of(sources), binding_brackets_of(sources), top)

  var marks = List<Bracket>()
  for at, source in sources {
    invariant are_marks_of(
      marks,
      brackets_of(sources[..at]),
      binding_brackets_of(sources[..at]),
      top,
    )

    marks.extend(source.marks(top))
  }

  marks
}

// The highest number in the source's rows.
fn Source.top(self) -> Int {
  claim @is_at_most(result)

  @rows[@rows.size - 1].bracket.last
}

// Returns a bracket that starts at each of the source's boundaries up to `top`, and holds the
// numbers that have to stay together from there. In a row that's wholly outside the covered range,
// none do.
fn Source.marks(self, top: Int) -> List<Bracket> {
  proved require @is_at_most(top)
  claim are_marks_of(result, @rows.map(row => row.bracket), @binding_brackets(), top)

  var marks = @rows.map(row => {
    if @covered.units.overlaps(row.bracket) {
      row.bracket
    } else {
      Bracket.exactly(row.bracket.first)
    }
  })

  if @top() < top { marks.push(Bracket.exactly(@top() + 1)) }
  marks
}

// Returns the scheme that reaches up to `top`, and is cut wherever one of the marks starts and none
// carries on.
fn cut_at_starts(sorted: [Bracket], top: Int) -> Scheme {
  proved require sorted.size > 0 and is_ascending(sorted)
  proved require every mark in sorted { mark.last <= top }
  claim result.span().last == top and is_cut_at_starts(result.brackets, sorted)

  var brackets: List<Bracket> = [Bracket { first: sorted[0].first, last: top }]
  var reach = sorted[0].last
  for at in 1..sorted.size {
    invariant is_unbroken(brackets) and brackets[brackets.size - 1].last == top
    invariant brackets[brackets.size - 1].first <= sorted[at - 1].first
    invariant every mark in sorted[..at] { mark.last <= reach }
    invariant any mark in sorted[..at] { mark.last == reach }

    // No mark is cut in two.
    invariant every mark in sorted[..at] {
      any common in brackets { common.contains(mark) }
    }

    // No cut is made without a reason.
    invariant every common in brackets {
      any mark in sorted { mark.first == common.first }
    }

    // No cut is missed.
    invariant every mark in sorted[..at] {
      (any common in brackets { common.first == mark.first }) or is_straddled(mark.first, sorted)
    }

    next = sorted[at]
    if next.first > reach {
      brackets[brackets.size - 1].last = next.first - 1
      brackets.push(Bracket { first: next.first, last: top })
    }

    reach = max(reach, next.last)
  }

  Scheme { brackets }
}

// Returns the finest scheme that can hold each of the brackets, which may come from any number of
// schemes or records, in any order. A range between them that none of them holds gets a bracket of
// its own. It fails only if there are no brackets.
pub fn Scheme.finest_for(brackets: [Bracket]) -> Scheme fails BadScheme {
  claim fails == brackets.is_empty()
  claim if fails BadScheme { faults } { faults == [:no_brackets] }
  claim if succeeds { result.is_finest_for(brackets) }
  claim if succeeds {
    (result.span().low() is none) == brackets.any(each => each.low() is none)
  }

  claim if succeeds {
    (result.span().high() is none) == brackets.any(each => each.high() is none)
  }

  if brackets.is_empty() { fail BadScheme { faults: [:no_brackets] } }
  merge_overlaps(brackets.sorted_by(bracket => bracket.first))
}

// Two brackets that overlap have to end up in the same common bracket, and no others do.
fn merge_overlaps(sorted: [Bracket]) -> Scheme {
  proved require sorted.size > 0 and is_ascending(sorted)
  claim result.is_finest_for(sorted)

  var merged: List<Bracket> = [sorted[0]]
  for at in 1..sorted.size {
    // The brackets so far are a scheme. The prover can find this, but only by a long search.
    invariant is_unbroken(merged)

    invariant merged[merged.size - 1].first <= sorted[at - 1].first
    invariant every bracket in sorted[..at] {
      any common in merged { common.contains(bracket) }
    }

    // No cut is missed.
    invariant every common in merged { is_indivisible(common, sorted) or is_unused(common, sorted) }

    // No cut is made without a reason.
    invariant every common in merged { starts_at_an_end(common, sorted) }

    // They reach no further than the given brackets.
    invariant merged[0].first == sorted[0].first
    invariant any bracket in sorted { bracket.last == merged[merged.size - 1].last }

    next = sorted[at]
    top = merged[merged.size - 1]
    if next.first > top.last {
      if top.last + 1 < next.first {
        merged.push(Bracket { first: top.last + 1, last: next.first - 1 })
      }

      merged.push(next)
    } else if next.last > top.last {
      merged[merged.size - 1] = Bracket { first: top.first, last: next.last }
    }
  }

  Scheme { brackets: merged }
}

// The scheme holds each of the brackets, reaches no further than they do, has no bracket in use
// that could be cut in two, and is only cut where one of them starts or stops. Just one scheme does
// all that (proofs/common.stet).
pub spec fn Scheme.is_finest_for(self, brackets: [Bracket]) -> Bool {
  (every bracket in brackets { @can_hold(bracket) })
    and (any bracket in brackets { bracket.first == @span().first })
    and (any bracket in brackets { bracket.last == @span().last })
    and (every common in @brackets {
      is_indivisible(common, brackets) or is_unused(common, brackets)
    })
    and every common in @brackets { starts_at_an_end(common, brackets) }
}

// Wherever the common bracket was cut, one of the brackets would straddle the cut.
spec fn is_indivisible(common: Bracket, brackets: [Bracket]) -> Bool {
  every cut: Int {
    if common.straddles(cut) {
      any bracket in brackets { bracket.straddles(cut) }
    }
  }
}

spec fn starts_at_an_end(common: Bracket, brackets: [Bracket]) -> Bool {
  any bracket in brackets {
    bracket.first == common.first or bracket.last + 1 == common.first
  }
}

pub spec fn brackets_of(sources: [Source]) -> [Bracket] {
  sources.flat_map(source => source.rows.map(row => row.bracket))
}

// A row is binding unless it's wholly outside the covered range. It could have records, so the
// common brackets have to keep it in one piece.
pub spec fn Source.binding_brackets(self) -> [Bracket] {
  @rows.map(row => row.bracket).filter(bracket => @covered.units.overlaps(bracket))
}

pub spec fn binding_brackets_of(sources: [Source]) -> [Bracket] {
  sources.flat_map(source => source.binding_brackets())
}

// The scheme reaches just as far as the sources' rows, and holds each binding one. It's cut just
// where some row starts or stops, and no binding one carries on.
pub spec fn Scheme.is_common_to(self, sources: [Source]) -> Bool {
  all = brackets_of(sources)
  binding = binding_brackets_of(sources)
  @spans(all) and (every bracket in binding { @can_hold(bracket) }) and every boundary: Int {
    @has_boundary(boundary) == (is_an_end(boundary, all) and not is_straddled(boundary, binding))
  }
}

spec fn Scheme.spans(self, brackets: [Bracket]) -> Bool {
  (every bracket in brackets { @span().contains(bracket) })
    and (any bracket in brackets { bracket.first == @span().first })
    and any bracket in brackets { bracket.last == @span().last }
}

spec fn is_an_end(boundary: Int, brackets: [Bracket]) -> Bool {
  any bracket in brackets { bracket.ends_at(boundary) }
}

spec fn is_straddled(boundary: Int, brackets: [Bracket]) -> Bool {
  any bracket in brackets { bracket.first < boundary <= bracket.last }
}
