// Ties the shared boundaries to the common brackets, which are worked out in quite different ways.

part of brackets

pub proof fn shared_boundaries_match_the_common_brackets(sources: [Source]) {
  require harmonize(sources) succeeds

  spec common = harmonize(sources).scheme
  spec schemes = sources.map(source => source.scheme())
  spec shared = shared_boundaries(schemes)

  claim every boundary in shared { common.has_boundary(boundary) }

  // If no row is wholly outside its source's covered range, the common brackets only have another
  // boundary where some source doesn't reach.
  claim if are_all_binding(sources) {
    every boundary: Int {
      if common.has_boundary(boundary) and every scheme in schemes { scheme.reaches(boundary) } {
        shared.has(boundary)
      }
    }
  }

  // So if the sources all reach equally far, there's no other.
  claim if are_all_binding(sources)
      and every scheme in schemes { scheme.span() == schemes[0].span() } {
    common.boundaries() == shared
  }

  binding_brackets_are_given(sources)
  prove every boundary: Int {
    if shared.has(boundary) { common.has_boundary(boundary) }
  } by {
    shared_boundary_is_clean(sources, schemes, boundary)
  }

  if are_all_binding(sources) {
    common_scheme_is_finest(common, sources)
    prove every boundary: Int {
      if common.has_boundary(boundary) and every scheme in schemes { scheme.reaches(boundary) } {
        shared.has(boundary)
      }
    } by {
      clean_cut_is_shared(sources, schemes, boundary)
    }
  }

  if are_all_binding(sources) and every scheme in schemes { scheme.span() == schemes[0].span() } {
    prove every boundary: Int {
      if common.has_boundary(boundary) { shared.has(boundary) }
    } by {
      clean_cut_is_reached(sources, schemes, boundary)
    }

    members_settle_an_ascending_list(common.boundaries(), shared)
  }
}

// Whether the boundary is inside the scheme's span, or at one of its ends.
pub spec fn Scheme.reaches(self, boundary: Int) -> Bool {
  @span().first <= boundary <= @span().last + 1
}

spec fn are_schemes_of(schemes: [Scheme], sources: [Source]) -> Bool {
  schemes.size == sources.size and every i, source in sources { source.has_brackets_of(schemes[i]) }
}

proof fn schemes_have_the_same_brackets(sources: [Source], schemes: [Scheme]) {
  require are_schemes_of(schemes, sources)
  claim every scheme in schemes {
    every bracket in scheme.brackets { brackets_of(sources).has(bracket) }
  }

  claim every bracket in brackets_of(sources) {
    any scheme in schemes { scheme.brackets.has(bracket) }
  }
}

// Within a scheme's reach, a boundary is either one of its own, or inside one of its brackets.
proof fn boundary_or_straddled(scheme: Scheme, boundary: Int) {
  require boundary > Int.min_value() and scheme.reaches(boundary)
  claim scheme.has_boundary(boundary)
    != any bracket in scheme.brackets { bracket.straddles(boundary) }
}

proof fn shared_boundary_is_clean(sources: [Source], schemes: [Scheme], boundary: Int) {
  require sources.size > 0 and are_schemes_of(schemes, sources)
  require every scheme in schemes { scheme.has_boundary(boundary) }
  claim is_clean_cut(boundary, brackets_of(sources), brackets_of(sources))

  schemes_have_the_same_brackets(sources, schemes)
}

proof fn clean_cut_is_shared(sources: [Source], schemes: [Scheme], boundary: Int) {
  require are_schemes_of(schemes, sources)
    and is_clean_cut(boundary, brackets_of(sources), brackets_of(sources))
  require every scheme in schemes { scheme.reaches(boundary) }
  claim every scheme in schemes { scheme.has_boundary(boundary) }

  prove every scheme in schemes { scheme.has_boundary(boundary) } by {
    boundary_or_straddled(scheme, boundary)
  }
}

proof fn clean_cut_is_reached(sources: [Source], schemes: [Scheme], boundary: Int) {
  require are_schemes_of(schemes, sources)
    and is_clean_cut(boundary, brackets_of(sources), brackets_of(sources))
  claim any scheme in schemes { scheme.reaches(boundary) }

  schemes_have_the_same_brackets(sources, schemes)
}

proof fn members_settle_an_ascending_list(a: [Int], b: [Int]) {
  require is_strictly_ascending(a) and is_strictly_ascending(b)
  require (every number in a { b.has(number) }) and every number in b { a.has(number) }
  claim a == b
}
