// The harm that harmonizing in steps must never do is to lose a boundary that one call would keep.

part of brackets

// If the first sources are made from rows, their results can stand in for them in a later call.
pub proof fn steps_give_the_same_brackets(
  first: [Source],
  rest: [Source],
  at_once: [Source],
  in_steps: [Source],
) {
  require first.size > 0 and every source in first { source.covers_just_its_rows() }
  require harmonize(first) succeeds
  require at_once == first + rest and in_steps == harmonize(first).sources + rest
  claim harmonize(in_steps).scheme == harmonize(at_once).scheme

  spec earlier = harmonize(first)
  rows_are_binding(first)
  common_scheme_is_finest(earlier.scheme, first)
  results_can_stand_in(first, earlier.sources, earlier.scheme)
  later_schemes_agree(
    harmonize(in_steps).scheme,
    harmonize(at_once).scheme,
    earlier.sources,
    first,
    rest,
    earlier.scheme,
  )
}

proof fn rows_are_binding(sources: [Source]) {
  require every source in sources { source.covers_just_its_rows() }
  claim are_all_binding(sources)

  prove every source in sources {
    every row in source.rows { source.covers(row.bracket.first) }
  }
}

proof fn brackets_add_up(a: [Source], b: [Source]) {
  claim brackets_of(a + b) == brackets_of(a) + brackets_of(b)
  claim binding_brackets_of(a + b) == binding_brackets_of(a) + binding_brackets_of(b)
}

// The results reach as far as the originals, keep out the same boundaries, and offer all the
// others.
spec fn can_stand_in(results: [Source], originals: [Source], scheme: Scheme) -> Bool {
  scheme.span().spans(brackets_of(results))
    and scheme.span().spans(brackets_of(originals))
    and (every boundary: Int {
      is_straddled(boundary, binding_brackets_of(results))
        == is_straddled(boundary, binding_brackets_of(originals))
    })
    and every boundary: Int {
      is_straddled(boundary, binding_brackets_of(originals))
        or is_an_end(boundary, brackets_of(results)) == is_an_end(boundary, brackets_of(originals))
    }
}

proof fn results_can_stand_in(originals: [Source], results: [Source], scheme: Scheme) {
  require originals.size > 0 and results.size == originals.size
  require every source in originals { source.covers_just_its_rows() }
  require every i, source in originals {
    results[i].has_brackets_of(scheme) and results[i].covered == source.covered
  }

  require scheme.is_common_to(originals) and scheme.is_finest_for(brackets_of(originals))
  claim can_stand_in(results, originals, scheme)

  rows_are_binding(originals)
  binding_brackets_are_given(originals)
  results_have_the_common_brackets(results, scheme)
  binding_means_used(originals, results, scheme)
  used_brackets_straddle_the_same(scheme, brackets_of(originals), binding_brackets_of(results))
  prove every boundary: Int {
    is_an_end(boundary, brackets_of(results)) == scheme.has_boundary(boundary)
  }
}

proof fn results_have_the_common_brackets(results: [Source], scheme: Scheme) {
  require results.size > 0 and every source in results { source.has_brackets_of(scheme) }
  claim has_same_brackets(brackets_of(results), scheme.brackets)
  claim scheme.span().spans(brackets_of(results))
}

// A common bracket is binding just if some original row is in it.
proof fn binding_means_used(originals: [Source], results: [Source], scheme: Scheme) {
  require results.size == originals.size
  require every source in originals { source.covers_just_its_rows() }
  require every i, source in originals {
    results[i].has_brackets_of(scheme) and results[i].covered == source.covered
  }

  claim every common in binding_brackets_of(results) {
    scheme.brackets.has(common) and not is_unused(common, brackets_of(originals))
  }

  claim every common in scheme.brackets {
    is_unused(common, brackets_of(originals)) or binding_brackets_of(results).has(common)
  }

  if originals.size > 0 {
    spec size = originals.size - 1
    binding_means_used(originals[..size], results[..size], scheme)
    one_result_binds_where_used(originals[size], results[size], scheme)
    prove brackets_of(originals)
      == brackets_of(originals[..size]) + originals[size].rows.map(row => row.bracket)
  }
}

proof fn one_result_binds_where_used(original: Source, recoded: Source, scheme: Scheme) {
  require original.covers_just_its_rows()
  require recoded.has_brackets_of(scheme) and recoded.covered == original.covered

  spec brackets = original.rows.map(row => row.bracket)
  claim every common in recoded.binding_brackets() {
    scheme.brackets.has(common) and not is_unused(common, brackets)
  }

  claim every common in scheme.brackets {
    is_unused(common, brackets) or recoded.binding_brackets().has(common)
  }

  prove recoded.rows.map(row => row.bracket) == scheme.brackets
  prove every common in scheme.brackets {
    original.covered.units.overlaps(common) != is_unused(common, brackets)
  }
}

proof fn used_brackets_straddle_the_same(scheme: Scheme, brackets: [Bracket], used: [Bracket]) {
  require scheme.is_finest_for(brackets)
  require every common in used {
    scheme.brackets.has(common) and not is_unused(common, brackets)
  }

  require every common in scheme.brackets { is_unused(common, brackets) or used.has(common) }
  claim every boundary: Int {
    is_straddled(boundary, used) == is_straddled(boundary, brackets)
  }

  finest_scheme_cannot_be_finer(scheme, brackets)
}

proof fn later_schemes_agree(
  a: Scheme,
  b: Scheme,
  results: [Source],
  originals: [Source],
  rest: [Source],
  earlier: Scheme,
) {
  require can_stand_in(results, originals, earlier)
  require a.is_common_to(results + rest) and b.is_common_to(originals + rest)
  claim a == b

  brackets_add_up(originals, rest)
  brackets_add_up(results, rest)
  boundaries_settle_a_scheme(a, b)
}
