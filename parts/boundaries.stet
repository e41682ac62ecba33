// The places where brackets start and stop. A boundary is named by the number just above it, and an
// open end has none.

part of brackets

// Returns the boundaries that every one of the schemes has, in ascending order, or an empty list if
// there are no schemes.
pub fn shared_boundaries(schemes: [Scheme]) -> List<Int> {
  claim is_strictly_ascending(result)
  claim every boundary: Int {
    result.has(boundary)
      == (schemes.size > 0 and every scheme in schemes { scheme.has_boundary(boundary) })
  }

  first = schemes.first() else return []
  first.boundaries().filter(boundary => schemes.all(scheme => scheme.has_boundary(boundary)))
}

// Returns the scheme's boundaries in ascending order, including its closed outer ends.
pub fn Scheme.boundaries(self) -> List<Int> {
  claim is_strictly_ascending(result)
  claim every boundary: Int { result.has(boundary) == @has_boundary(boundary) }

  var boundaries = @brackets.filter_map(bracket => bracket.low())
  if @span().high() is some(high) { boundaries.push(high + 1) }
  boundaries
}

// Whether one of the scheme's brackets starts at this number, or stops just below it.
pub fn Scheme.has_boundary(self, boundary: Int) -> Bool {
  claim result == any bracket in @brackets { bracket.ends_at(boundary) }

  if @span().ends_at(boundary) { return true }
  index = @brackets.partition_point(bracket => bracket.first < boundary)
  @brackets.get(index) is some(bracket) and bracket.low() == boundary
}

// Whether the bracket holds the number on just one side of the boundary.
fn Bracket.ends_at(self, boundary: Int) -> Bool {
  claim result == (@low() == boundary or (@high() is some(high) and high + 1 == boundary))

  boundary > Int.min_value() and @has(boundary - 1) != @has(boundary)
}

pub spec fn is_strictly_ascending(numbers: [Int]) -> Bool {
  every j in 0..numbers.size {
    every i in 0..j { numbers[i] < numbers[j] }
  }
}
