// In a picture, a digit is a cell that was first seen cleared by that survey. Each cell is given as
// a run of its own. Returns each patch as "survey:cells@left,top".
fn patches_in(picture: [Str]) -> Text {
  var linker = Linker.new()
  for top, line in picture {
    var row = List<Patch>(), runs = List<Patch>()
    for left, mark in line.bytes {
      survey = mark.to_digit(10) else continue
      kind = Kind {
        first_cleared: survey,
        last_intact: 0,
        is_repeat: false,
        category: :unpermitted,
      }

      bounds = Bounds { left, top, right: left + 1, bottom: top + 1 }
      row.push(Patch { kind, cells: 1, bounds, regrown: 0, permits: [] })
    }

    append_row(edit runs, row)
    linker.add(runs)
  }

  linker.finish()
    .map(it => "{it.kind.first_cleared}:{it.cells}@{it.bounds.left},{it.bounds.top}")
    .join(" ")
}

test "cells that meet at a corner are one patch" {
  expect patches_in(["1...1", ".1.1.", "..1.."]) == "1:5@0,0"
  expect patches_in(["..1..", ".1.1.", "1...1"]) == "1:5@0,0"
}

test "a gap of a column or a row parts two patches" {
  expect patches_in(["1.1", "...", "1.."]) == "1:1@0,0 1:1@2,0 1:1@0,2"
  expect patches_in(["1...", "..11"]) == "1:1@0,0 1:2@2,1"
}

test "neighbours with different dates are different patches" {
  expect patches_in(["2211", "1122"]) == "1:4@0,0 2:4@0,0"
}

test "arms that only meet further down are joined" {
  expect patches_in(["1.1.1.1", "1.111.1", "1.....1", "1111111"]) == "1:13@0,0 1:5@2,0"
}
