import ./patches { Cursor }

// In a picture, a digit is a cell that was first seen cleared by that survey. Each cell is given as
// a run of its own. Returns each patch as "survey:cells@left,top".
fn patches_in_stripes(picture: [Str], stripe_rows: Size) -> Text {
  groups = [1, 2].map(survey => {
    var linker = Linker.new(0)
    for first in 0..picture.size by stripe_rows {
      var stripe = Linker.new(first)
      for row in first..min(first + stripe_rows, picture.size) {
        for start, mark in picture[row].bytes {
          if mark.to_digit(10) == survey { stripe.add(Span { row, start, end: start + 1 }, 0, []) }
        }
      }

      linker.append(stripe)
    }

    linker.finish(Kind {
      first_cleared: survey,
      last_intact: 0,
      is_repeat: false,
      category: :unpermitted,
    })
  })

  var found = List<Text>(), cursor = Cursor.new()
  for section in cursor.advance(groups, 1, 100).sections {
    for (_, it) in section.patches {
      found.push("{section.kind.first_cleared}:{it.cells}@{it.bounds.left},{it.bounds.top}")
    }
  }

  found.join(" ")
}

fn patches_in(picture: [Str]) -> Text { patches_in_stripes(picture, each(1..=picture.size)) }

test "cells that meet at a corner are one patch" {
  expect patches_in(["1...1", ".1.1.", "..1.."]) == "1:5@0,0"
  expect patches_in(["..1..", ".1.1.", "1...1"]) == "1:5@0,0"
}

test "a gap of a column or a row parts two patches" {
  expect patches_in(["1.1", "...", "1.."]) == "1:1@0,0 1:1@2,0 1:1@0,2"
  expect patches_in(["1...", "..11"]) == "1:1@0,0 1:2@2,1"
}

test "neighbours with different dates are different patches" {
  expect patches_in(["2211", "1122"]) == "1:4@0,0 2:4@0,0"
}

test "arms that only meet further down are joined" {
  expect patches_in(["1.1.1.1", "1.111.1", "1.....1", "1111111"]) == "1:13@0,0 1:5@2,0"
}

test "specks and larger patches are listed together, by their first cells" {
  expect patches_in(["1..1.1", "..1...", "11...1", "....1.", "1.1..."])
    == "1:1@0,0 1:4@0,0 1:1@5,0 1:2@4,2 1:1@0,4 1:1@2,4"
}
