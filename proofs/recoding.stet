// The harm that recoding must never do is to report a count that the records didn't have. This says
// so in terms of their real numbers, and not of the rule for which rows are added up.

part of brackets

// Whatever numbers the original's records really had, each of these counts is the true one.
pub spec fn Source.has_true_counts_of(self, original: Source) -> Bool {
  every row in @rows {
    every truth: Truth {
      if truth.explains(original.rows) { truth.count_in(row.bracket) == row.count }
    }
  }
}

pub proof fn recoded_counts_are_true(source: Source, scheme: Scheme) {
  claim if source.recode(scheme) returns recoded { recoded.has_true_counts_of(source) }

  if source.recode(scheme) returns recoded { recoding_has_true_counts(recoded, source, scheme) }
}

pub proof fn harmonized_counts_are_true(sources: [Source]) {
  claim if harmonize(sources) returns common {
    every i, source in sources { common.sources[i].has_true_counts_of(source) }
  }

  if harmonize(sources) returns common {
    prove every i, source in sources { common.sources[i].has_true_counts_of(source) } by {
      common_scheme_fits(common.scheme, sources, source)
      recoding_has_true_counts(common.sources[i], source, common.scheme)
    }
  }
}

proof fn recoding_has_true_counts(recoded: Source, source: Source, scheme: Scheme) {
  require recoded.is_recoding(source, scheme)
  require every row in source.rows { row.count == 0 or scheme.can_hold(row.bracket) }
  claim recoded.has_true_counts_of(source)

  prove every row in recoded.rows {
    every truth: Truth {
      if truth.explains(source.rows) { truth.count_in(row.bracket) == row.count }
    }
  } by {
    // No row with records straddles the new bracket, so its two bounds are the same.
    prove every own in source.rows {
      own.count == 0 or row.bracket.contains(own.bracket) == row.bracket.overlaps(own.bracket)
    }

    sums_are_tight(Bounds { least: row.count, most: row.count }, source.rows, row.bracket)
  }
}
