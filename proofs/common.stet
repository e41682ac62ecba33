// Says that only the sources' brackets and coverage decide the common brackets.

part of brackets

// None of the rows is wholly outside its source's covered range, as with sources made from rows.
pub spec fn are_all_binding(sources: [Source]) -> Bool {
  every source in sources {
    every row in source.rows { source.is_binding(row.bracket) }
  }
}

// For such sources, `harmonize` and `Scheme.finest_for` agree.
pub proof fn common_scheme_is_finest(scheme: Scheme, sources: [Source]) {
  require scheme.is_common_to(sources) and are_all_binding(sources)
  claim scheme.is_finest_for(brackets_of(sources))

  binding_brackets_are_given(sources)
}

proof fn binding_brackets_are_given(sources: [Source]) {
  claim every bracket in binding_brackets_of(sources) { brackets_of(sources).has(bracket) }
  claim if are_all_binding(sources) {
    every bracket in brackets_of(sources) { binding_brackets_of(sources).has(bracket) }
  }
}

// The common brackets don't depend on the counts, or on which source has which bracket.
pub proof fn only_the_brackets_matter(a: [Source], b: [Source]) {
  require a.size > 0 and b.size > 0 and has_same_brackets(brackets_of(a), brackets_of(b))
  require has_same_brackets(binding_brackets_of(a), binding_brackets_of(b))
  claim harmonize(a).scheme == harmonize(b).scheme

  boundaries_settle_a_scheme(harmonize(a).scheme, harmonize(b).scheme)
}

// In any order, the sources get the same common brackets, and each gets the same counts.
pub proof fn order_of_sources_is_irrelevant(a: [Source], b: [Source]) {
  require a.size > 0 and is_permutation(a, b)
  claim harmonize(a).scheme == harmonize(b).scheme
  claim every i in 0..a.size {
    every j in 0..b.size {
      if a[i] == b[j] { harmonize(a).sources[i] == harmonize(b).sources[j] }
    }
  }

  only_the_brackets_matter(a, b)
}

// A row that has records is binding, so the common brackets hold it.
proof fn common_scheme_fits(scheme: Scheme, sources: [Source], source: Source) {
  require scheme.is_common_to(sources) and sources.has(source)
  claim every row in source.rows { row.count == 0 or scheme.can_hold(row.bracket) }

  prove every bracket in source.binding_brackets() { binding_brackets_of(sources).has(bracket) }
}
