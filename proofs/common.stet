// Says where the common brackets are cut, and that only the sources' brackets and coverage decide
// it.

part of brackets

// One of the brackets starts or stops at this boundary, and none of them carries on across it.
pub spec fn is_clean_cut(boundary: Int, brackets: [Bracket]) -> Bool {
  (any bracket in brackets { bracket.ends_at(boundary) })
    and every bracket in brackets { not bracket.straddles(boundary) }
}

// So a range that none of the brackets holds is never cut.
pub proof fn finest_scheme_has_just_the_clean_cuts(scheme: Scheme, brackets: [Bracket]) {
  require scheme.is_finest_for(brackets)
  claim every boundary: Int {
    scheme.has_boundary(boundary) == is_clean_cut(boundary, brackets)
  }
}

// Neither the order of the brackets nor any repeats make a difference.
pub proof fn finest_scheme_is_unique(a: Scheme, for_a: [Bracket], b: Scheme, for_b: [Bracket]) {
  require a.is_finest_for(for_a) and b.is_finest_for(for_b)
  require has_same_brackets(for_a, for_b)
  claim a == b

  finest_scheme_has_just_the_clean_cuts(a, for_a)
  finest_scheme_has_just_the_clean_cuts(b, for_b)
  boundaries_settle_a_scheme(a, b)
}

// None of the rows is wholly outside its source's covered range, as with sources made from rows.
pub spec fn are_all_binding(sources: [Source]) -> Bool {
  every source in sources {
    every row in source.rows { source.covered.units.overlaps(row.bracket) }
  }
}

// For such sources, `harmonize` and `Scheme.finest_for` agree.
pub proof fn common_scheme_is_finest(scheme: Scheme, sources: [Source]) {
  require scheme.is_common_to(sources) and are_all_binding(sources)
  claim scheme.is_finest_for(brackets_of(sources))

  binding_brackets_are_given(sources)
  clean_cuts_make_a_scheme_finest(scheme, brackets_of(sources))
}

proof fn binding_brackets_are_given(sources: [Source]) {
  claim every bracket in binding_brackets_of(sources) { brackets_of(sources).has(bracket) }
  claim if are_all_binding(sources) {
    every bracket in brackets_of(sources) { binding_brackets_of(sources).has(bracket) }
  }
}

proof fn clean_cuts_make_a_scheme_finest(scheme: Scheme, brackets: [Bracket]) {
  require scheme.spans(brackets) and every bracket in brackets { scheme.can_hold(bracket) }
  require every boundary: Int {
    scheme.has_boundary(boundary) == is_clean_cut(boundary, brackets)
  }

  claim scheme.is_finest_for(brackets)

  prove every common in scheme.brackets { starts_at_an_end(common, brackets) } by {
    prove common.first == scheme.span().first or scheme.has_boundary(common.first)
  }

  prove every common in scheme.brackets {
    is_indivisible(common, brackets) or is_unused(common, brackets)
  } by {
    prove every cut: Int {
      if common.straddles(cut) and not is_straddled(cut, brackets) { is_unused(common, brackets) }
    } by {
      prove every bracket in brackets { not common.contains(bracket) } by {
        if common.contains(bracket) { nothing_is_met(common, cut, bracket.first, brackets) }
      }
    }
  }
}

// Going out from a cut that nothing straddles, the first bracket to be met would make a clean cut.
proof fn nothing_is_met(common: Bracket, cut: Int, number: Int, brackets: [Bracket]) {
  require common.straddles(cut) and not is_straddled(cut, brackets) and is_in(number, common)
  require every boundary: Int {
    if common.straddles(boundary) { not is_clean_cut(boundary, brackets) }
  }

  decreases max(number - cut, cut - number)
  claim every bracket in brackets { not is_in(number, bracket) }

  if number > cut { nothing_is_met(common, cut, number - 1, brackets) }
  if number < cut { nothing_is_met(common, cut, number + 1, brackets) }
  prove not is_clean_cut(if number < cut { number + 1 } else { number }, brackets)
}

// The common brackets don't depend on the counts, or on which source has which bracket.
pub proof fn only_the_brackets_matter(a: [Source], b: [Source]) {
  require a.size > 0 and b.size > 0 and has_same_brackets(brackets_of(a), brackets_of(b))
  require has_same_brackets(binding_brackets_of(a), binding_brackets_of(b))
  claim harmonize(a).scheme == harmonize(b).scheme

  boundaries_settle_a_scheme(harmonize(a).scheme, harmonize(b).scheme)
}

// In any order, the sources get the same common brackets, and each gets the same counts.
pub proof fn order_of_sources_is_irrelevant(a: [Source], b: [Source]) {
  require a.size > 0 and is_permutation(a, b)
  claim harmonize(a).scheme == harmonize(b).scheme
  claim every i in 0..a.size {
    every j in 0..b.size {
      if a[i] == b[j] { harmonize(a).sources[i] == harmonize(b).sources[j] }
    }
  }

  only_the_brackets_matter(a, b)
}

pub spec fn has_same_brackets(a: [Bracket], b: [Bracket]) -> Bool {
  (every bracket in a { b.has(bracket) }) and every bracket in b { a.has(bracket) }
}

proof fn boundaries_settle_a_scheme(a: Scheme, b: Scheme) {
  require a.span() == b.span()
  require every boundary: Int { a.has_boundary(boundary) == b.has_boundary(boundary) }
  claim a == b

  prove every i in 0..=min(a.brackets.size, b.brackets.size) {
    a.brackets[..i] == b.brackets[..i]
  } by {
    same_first_brackets(a, b, i)
  }
}

proof fn same_first_brackets(a: Scheme, b: Scheme, count: Int) {
  require a.span() == b.span() and 0 <= count <= min(a.brackets.size, b.brackets.size)
  require every boundary: Int { a.has_boundary(boundary) == b.has_boundary(boundary) }
  claim a.brackets[..count] == b.brackets[..count]

  if count > 0 {
    same_first_brackets(a, b, count - 1)
    spec in_a = a.brackets[count - 1]
    spec in_b = b.brackets[count - 1]
    prove if in_a.last < in_b.last {
      a.has_boundary(in_a.last + 1) and not b.has_boundary(in_a.last + 1)
    }

    prove if in_b.last < in_a.last {
      b.has_boundary(in_b.last + 1) and not a.has_boundary(in_b.last + 1)
    }
  }
}

// The marks start just where the brackets have boundaries up to `top`, and those that hold more
// than one number are the binding brackets.
spec fn are_marks_of(marks: [Bracket], all: [Bracket], binding: [Bracket], top: Int) -> Bool {
  (every bracket in binding { marks.has(bracket) })
    and (every mark in marks {
      mark.last <= top and (binding.has(mark) or mark.first == mark.last)
    })
    and (every mark in marks { starts_at_an_end(mark, all) })
    and (every bracket in all {
      any mark in marks { mark.first == bracket.first }
    })
    and every bracket in all {
      bracket.last == top or any mark in marks { mark.first == bracket.last + 1 }
    }
}

spec fn is_cut_at_starts(brackets: [Bracket], marks: [Bracket]) -> Bool {
  (every mark in marks {
    any common in brackets { common.contains(mark) }
  })
    and (every common in brackets {
      any mark in marks { mark.first == common.first }
    })
    and every mark in marks {
      (any common in brackets { common.first == mark.first }) or is_straddled(mark.first, marks)
    }
}

proof fn marks_give_the_common_scheme(
  scheme: Scheme,
  marks: [Bracket],
  sources: [Source],
  top: Int,
) {
  require are_marks_of(marks, brackets_of(sources), binding_brackets_of(sources), top)
  require any bracket in brackets_of(sources) { bracket.last == top }
  require scheme.span().last == top and is_cut_at_starts(scheme.brackets, marks)
  claim scheme.is_common_to(sources)
}

// A row that has records is binding, so the common brackets hold it.
proof fn common_scheme_fits(scheme: Scheme, sources: [Source], source: Source) {
  require scheme.is_common_to(sources) and sources.has(source)
  claim every row in source.rows { row.count == 0 or scheme.can_hold(row.bracket) }

  prove every bracket in source.binding_brackets() { binding_brackets_of(sources).has(bracket) }
}

spec fn Source.is_at_most(self, top: Int) -> Bool {
  every row in @rows { row.bracket.last <= top }
}
