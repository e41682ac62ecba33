// Prints a comparison as an aligned table.

part of brackets

Comparison is Shown {
  fn text(self) -> Text {
    var lines: List<List<Text>> = [@line("Bracket", column => column.name)]
    for at, bracket in @scheme.brackets {
      lines.push(@line("{bracket}", column => "{column.cells[at]}"))
    }

    lines.push(
      @line("Coverage", column => column.coverage.mark(@scheme.span(), column.partial_units))
    )
    lines.push(@line("Base", column => column.base_text()))
    lines.push(@line("Total", column => "{column.total}"))
    lines.push(@line("Median", column => column.median.map(median => "{median}") else "none"))

    // Like any other value, it prints without a final newline.
    unicode.format_table(lines, []).trim_suffix("\n")
  }
}

fn Comparison.line(self, take label: Text, entry: fn(Column) -> Text) -> List<Text> {
  var entries: List<Text> = [label]
  for column in @columns { entries.push(entry(column)) }
  entries
}

// A 0 here would read as a count for brackets that the source never asked about.
fn Column.base_text(self) -> Text {
  if @coverage is :not_covered { "{@coverage}" } else { "{@base}" }
}

Cell is Shown {
  fn text(self) -> Text {
    count = @count else return "{@coverage}"
    figures = if @share is some(share) { "{count} ({share})" } else { "{count}" }
    if @coverage is :covered { return figures }
    "{figures}, {@coverage.mark(@bracket, @partial_units)}"
  }
}

// Says how much of the bracket is covered, and names its partial units.
fn Coverage.mark(self, bracket: Bracket, partial_units: [Int]) -> Text {
  if partial_units.is_empty() { return "{self}" }

  units = partial_units.map(unit => "{unit}").join(" and ")
  if self == :partly_covered(bracket) {
    "only part of {units}"
  } else {
    "{self}, only part of {units}"
  }
}

Coverage is Shown {
  fn text(self) -> Text {
    match self {
      :covered => "covered"
      :partly_covered(covered) => "{covered} only"
      :not_covered => "not covered"
    }
  }
}
