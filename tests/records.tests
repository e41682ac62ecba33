import brackets { Bracket, Misfit, RecordMisfit, Scheme }
import ./helpers { Layout, Ruler, Shape, between }

fn adults() -> Scheme {
  Scheme.new([between(18, 34), between(35, 64), Bracket.at_least(65)])
}

test "records go into the brackets that hold them" {
  records = [Bracket.at_least(80), between(18, 24), Bracket.exactly(35), between(35, 64)]
  expect adults().recode_records(records)
    == [Bracket.at_least(65), between(18, 34), between(35, 64), between(35, 64)]
  expect adults().recode_records([]).is_empty()
}

test "a record that straddles a boundary is refused, however slightly it does" {
  expect adults().recode(between(18, 35)) fails :straddles(_, 35)
  expect adults().recode(between(17, 34)) fails :straddles(_, 18)
  expect adults().recode(Bracket.at_most(17)) fails :outside(_)
}

test "a record that straddles several boundaries is refused for the lowest" {
  expect adults().recode(between(30, 70)) fails :straddles(_, 35)
  expect adults().recode(Bracket.any_number()) fails :straddles(_, 18)
}

test "an open record doesn't fit a closed bracket" {
  scheme = Scheme.new([between(65, 120)])
  expect scheme.recode(Bracket.at_least(65)) fails :straddles(_, 121)
}

test "the first record that doesn't fit is named" {
  records = [between(18, 24), between(30, 39), between(0, 9)]
  expect adults().recode_records(records) fails RecordMisfit { index: 1, misfit: :straddles(_, 35) }
}

test "a misfit says what's wrong" {
  expect "{RecordMisfit { index: 1, misfit: :straddles(between(30, 39), 35) }}"
    == "the record at index 1: 30 to 39 straddles the boundary at 35"
  expect "{Misfit.outside(between(0, 9))}" == "0 to 9 is outside the requested brackets"
}

test "a record is recoded or refused as the model says" (layout: Layout, shape: Shape) {
  ruler = each(Ruler.all)
  scheme = ruler.scheme(layout)
  record = ruler.bracket(shape)
  holders = scheme.brackets.filter(bracket => ruler.is_within(record, bracket))
  touches = ruler.members(record).any(number => scheme.brackets.any(bracket => bracket.has(number)))

  recoded = scheme.recode(record) catch misfit {
    expect holders.is_empty()
    match misfit {
      :outside(named) => expect named == record and not touches
      :straddles(named, boundary) => {
        expect named == record and record.has(boundary - 1) and record.has(boundary)
        expect scheme.brackets.any(bracket => bracket.has(boundary - 1) != bracket.has(boundary))
      }
    }

    return
  }

  expect holders == [recoded]
}
