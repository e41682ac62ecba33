// Finds the finest brackets that several sources can all be recoded into.

part of brackets

// The common brackets, and each source recoded into them, in the order that they were given.
pub data Harmonized { scheme: Scheme, sources: List<Source> }

// Recodes every source into the common brackets. It fails only if there are no sources. Each gets
// a row for every common bracket, so many sources with different ranges take a lot of memory.
pub fn harmonize(sources: [Source]) -> Harmonized fails BadScheme {
  claim never panics
  claim terminates
  claim fails == sources.is_empty()
  claim if fails BadScheme { faults } { faults == [:no_brackets] }
  claim if succeeds { result.scheme.is_common_to(sources) }
  claim if succeeds { result.sources.size == sources.size }
  claim if succeeds {
    every i, source in sources { result.sources[i].is_recoding(source, result.scheme) }
  }

  if sources.is_empty() { fail BadScheme { faults: [:no_brackets] } }

  scheme = common_scheme(sources)
  var recoded = List<Source>()
  for source in sources {
    proof common_scheme_fits(scheme, sources, source)
    recoded.push(source.recode(scheme) catch _ { never })
  }

  Harmonized { scheme, sources: recoded }
}

fn common_scheme(sources: [Source]) -> Scheme {
  proved require sources.size > 0
  claim result.is_common_to(sources)

  var binding = List<Bracket>(), stops = List<Int>(), lowest = Int.max_value()
  for at, source in sources {
    invariant binding == binding_brackets_of(sources[..at])
    invariant stand_for(binding, stops, brackets_of(sources[..at]))
    invariant every bracket in brackets_of(sources[..at]) { lowest <= bracket.first }
    invariant if at == 0 {
      lowest == Int.max_value()
    } else {
      any bracket in brackets_of(sources[..at]) { bracket.first == lowest }
    }

    lowest = min(lowest, source.rows[0].bracket.first)
    source.add_rows_to(edit binding, edit stops)
  }

  binding.sort_by_int(bracket => bracket.first)
  stops.sort()
  scheme = merge_overlaps(lowest, binding, stops)
  proof sweep_gives_the_finest_scheme(scheme, binding, stops, brackets_of(sources))
  scheme
}

// A row that isn't binding may be cut up, so it only gives a stop at each of its ends.
fn Source.add_rows_to(self, edit binding: List<Bracket>, edit stops: List<Int>) {
  claim binding == old binding + @binding_brackets()
  claim every stop in old stops { stops.has(stop) }
  claim every stop in stops {
    (old stops).has(stop) or is_stop_of(stop, @rows.map(row => row.bracket))
  }

  claim every row in @rows { @is_binding(row.bracket) or has_stops_of(stops, row.bracket) }

  binding.reserve(@rows.size)
  for row in @rows {
    if @covered.units.overlaps(row.bracket) {
      binding.push(row.bracket)
    } else {
      if row.bracket.low() is some(low) and stops.last() != low - 1 { stops.push(low - 1) }
      stops.push(row.bracket.last)
    }
  }
}

// A row is binding unless it's wholly outside the covered range, where it can't have records.
spec fn Source.is_binding(self, bracket: Bracket) -> Bool { @covered.units.overlaps(bracket) }

pub spec fn brackets_of(sources: [Source]) -> [Bracket] {
  sources.flat_map(source => source.rows.map(row => row.bracket))
}

pub spec fn Source.binding_brackets(self) -> [Bracket] {
  @rows.map(row => row.bracket).filter(bracket => @is_binding(bracket))
}

pub spec fn binding_brackets_of(sources: [Source]) -> [Bracket] {
  sources.flat_map(source => source.binding_brackets())
}

pub spec fn Scheme.is_common_to(self, sources: [Source]) -> Bool {
  @is_finest(brackets_of(sources), binding_brackets_of(sources))
}
