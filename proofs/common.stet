// Says where the common brackets are cut, and that nothing but the sources' brackets decides it.

part of brackets

// One of the brackets starts or stops at this boundary, and none of them carries on across it.
pub spec fn is_clean_cut(boundary: Int, brackets: [Bracket]) -> Bool {
  (any bracket in brackets { bracket.ends_at(boundary) })
    and every bracket in brackets { not bracket.straddles(boundary) }
}

// So a range that none of the brackets covers is never cut.
pub proof fn finest_scheme_has_just_the_clean_cuts(scheme: Scheme, brackets: [Bracket]) {
  require scheme.is_finest_for(brackets)
  claim every boundary: Int {
    scheme.has_boundary(boundary) == is_clean_cut(boundary, brackets)
  }
}

// Neither the order of the brackets nor any repeats make a difference.
pub proof fn finest_scheme_is_unique(a: Scheme, for_a: [Bracket], b: Scheme, for_b: [Bracket]) {
  require a.is_finest_for(for_a) and b.is_finest_for(for_b)
  require has_same_brackets(for_a, for_b)
  claim a == b

  finest_scheme_has_just_the_clean_cuts(a, for_a)
  finest_scheme_has_just_the_clean_cuts(b, for_b)
  boundaries_settle_a_scheme(a, b)
}

// The common brackets don't depend on the counts, or on which source has which bracket.
pub proof fn only_the_brackets_matter(a: [Source], b: [Source]) {
  require a.size > 0 and b.size > 0 and has_same_brackets(brackets_of(a), brackets_of(b))
  claim harmonize(a).scheme == harmonize(b).scheme

  finest_scheme_is_unique(harmonize(a).scheme, brackets_of(a), harmonize(b).scheme, brackets_of(b))
}

// In any order, the sources get the same common brackets, and each gets the same counts.
pub proof fn order_of_sources_is_irrelevant(a: [Source], b: [Source]) {
  require a.size > 0 and is_permutation(a, b)
  claim harmonize(a).scheme == harmonize(b).scheme
  claim every i in 0..a.size {
    every j in 0..b.size {
      if a[i] == b[j] { harmonize(a).sources[i] == harmonize(b).sources[j] }
    }
  }

  only_the_brackets_matter(a, b)
}

pub spec fn has_same_brackets(a: [Bracket], b: [Bracket]) -> Bool {
  (every bracket in a { b.has(bracket) }) and every bracket in b { a.has(bracket) }
}

proof fn boundaries_settle_a_scheme(a: Scheme, b: Scheme) {
  require a.span() == b.span()
  require every boundary: Int { a.has_boundary(boundary) == b.has_boundary(boundary) }
  claim a == b

  prove every i in 0..=min(a.brackets.size, b.brackets.size) {
    a.brackets[..i] == b.brackets[..i]
  } by {
    same_first_brackets(a, b, i)
  }
}

proof fn same_first_brackets(a: Scheme, b: Scheme, count: Int) {
  require a.span() == b.span() and 0 <= count <= min(a.brackets.size, b.brackets.size)
  require every boundary: Int { a.has_boundary(boundary) == b.has_boundary(boundary) }
  claim a.brackets[..count] == b.brackets[..count]

  if count > 0 {
    same_first_brackets(a, b, count - 1)
    spec in_a = a.brackets[count - 1]
    spec in_b = b.brackets[count - 1]
    prove if in_a.last < in_b.last {
      a.has_boundary(in_a.last + 1) and not b.has_boundary(in_a.last + 1)
    }

    prove if in_b.last < in_a.last {
      b.has_boundary(in_b.last + 1) and not a.has_boundary(in_b.last + 1)
    }
  }
}
