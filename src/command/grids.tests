// Grids and headers that are damaged, don't match, or are moved by rounding.
import server/scenarios { remove_file, run_command, write_file }
import /src/drafts { Draft, Frame, header, polygon, zone }
import /src/made_up
import /src/main { refusal, with_case }
import /src/written_out { draft_of }
import ./sketches { box, ridge, river, sketch }

test "damaged or mismatched evidence gives no figures" with scenarios {
  frame = ridge.frame
  (file, text, reason) = each<(Str, Text, Str)>(
    (
      "2024-07-01-cloud.hdr",
      header(Frame { ..frame, west: frame.west + 1.0 }, 255),
      "2024-07-01-cloud.bil: doesn't line up with 2023-07-01.bil",
    ),
    (
      "2025-07-01.hdr",
      header(Frame { ..frame, cell_width: 20 }, 255),
      "2025-07-01.bil: doesn't line up with 2023-07-01.bil",
    ),
    (
      "2025-07-01.hdr",
      header(Frame { ..frame, rows: 3 }, 255),
      "2025-07-01.bil: has 10 bytes, but should have 5 by 3",
    ),
    (
      "2025-07-01.hdr",
      header(Frame { ..frame, rows: 1 }, 255),
      "2025-07-01.bil: has 10 bytes, but should have 5 by 1",
    ),
    (
      "2025-07-01.hdr",
      "NCOLS 5\n\nXDIM 10\nYDIM 10\nULXMAP 500005\nULYMAP 7999995\nNODATA 255\n",
      "2025-07-01.hdr: NROWS is missing",
    ),
    (
      "2023-07-01-cloud.hdr",
      header(frame, 0),
      "2023-07-01-cloud.bil: has NODATA 0, but in a cloud mask 0 means clear sky",
    ),
  )
  with_case(ridge, () => {
    write_file("c/{file}", text)
    expect refusal() == reason
  })
}

test "a cloud mask that's missing gives no figures" with scenarios {
  with_case(river, () => {
    remove_file("c/2024-07-01-cloud.bil")
    expect refusal(exit_code: 2) == "c/2024-07-01-cloud.bil: no such file or folder"
  })
}

test "a header that's cut short in its NODATA gives no figures" with scenarios {
  with_case(ridge, () => {
    write_file("c/2024-07-01.hdr", header(ridge.frame, none) + "NODATA 25")
    expect refusal()
      == "2024-07-01.hdr: NODATA may have been cut short. If it's right, add a line ending after it"
  })
}

test "a header that has lost its NODATA line gives no figures" with scenarios {
  draft = sketch(["TTTT TTTT", "TT-- TT--"])
  with_case(draft, () => {
    write_file("c/2024-07-01.hdr", header(draft.frame, none))
    expect refusal()
      == "2024-07-01.hdr: has no NODATA line, but 2023-07-01.hdr has one. "
        + "Put it back, or unseen ground could count as clearing"
  })
}

test "any case gets figures only if all of its surveys have a NODATA, or none" (_seed: u64)
    with scenarios {
  case = made_up.any_acceptable_case()
  surveys = made_up.any_surveys(case)
  with_case(draft_of(case, surveys), () => {
    if surveys.find_where(survey => survey.no_data is none) is some(earliest)
        and surveys.any(survey => survey.no_data is not none) {
      expect refusal().starts_with("v{earliest}.hdr: has no NODATA line")
    } else {
      expect refusal() == "accepted"
    }
  })
}

// One row of cells that are 0.0100004 m across. Its zone is the first metre, with two cells
// cleared.
fn plot(columns: Int) -> Draft {
  (before, after) = ("T".repeat(columns), "xx" + "T".repeat(columns - 2))
  var draft = sketch([before, after])
  draft.frame.cell_width = 0.0100004
  draft.zones = [zone("Plot", polygon([box(0, 1)]))]
  draft
}

test "a grid that rounding would move by over a hundredth of a cell gives no figures"
    with scenarios {
  with_case(plot(251), () => {
    expect refusal()
      == "2023-07-01.hdr: rounding XDIM to a micrometre would move the last cells by over a "
        + "hundredth of a cell. Resample the grids to a cell size with six decimals at most"
  })
}

test "a grid that rounding moves a little less keeps its figures" with scenarios {
  with_case(plot(249), () => {
    expect run_command("c --csv together").stdout.lines().filter(row => not row.contains(",0,"))
      == [
        "category,cells,hectares,west,south,east,north",
        "unpermitted,2,0.0000,500000,7999990,500000.02,8000000",
        "intact,98,0.0010,500000.02,7999990,500001,8000000",
        "total,100,0.0010,,,,",
      ]
  })
}
