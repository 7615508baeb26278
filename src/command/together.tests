// The figures for all the zones together.
import csv
import server/scenarios { CommandResult, run_command, write_file }
import /src/drafts { Draft, permit, polygon, write_features, zone }
import /src/made_up
import /src/main { refusal, rows_of, with_case }
import /src/plain
import /src/written_out { draft_of }
import ./sketches { box, ring, sketch }

// Two zones side by side, and a permit that's partly in each.
const neighbours = Draft {
  ..sketch(["TTTTTx TTTTT?", "xxTxxT xT?Tx?", "xxTxxT xT?xx?"]),
  zones: [zone("River", polygon([box(0, 30, 2)])), zone("Ridge", polygon([box(30, 60, 2)]))],
  permits: [permit("CP-1", polygon([box(10, 40, 2)]))],
}

const neighbours_together = """
  category,cells,hectares,west,south,east,north
  unpermitted,4,0.0400,500000,7999980,500050,8000000
  uncertain,1,0.0100,500030,7999980,500040,7999990
  permitted,2,0.0200,500010,7999990,500040,8000000
  unconfirmed,0,0.0000,,,,
  hidden_after_intact,1,0.0100,500020,7999980,500030,7999990
  hidden_before_cleared,0,0.0000,,,,
  never_seen,1,0.0100,500050,7999980,500060,7999990
  intact,3,0.0300,500010,7999980,500060,8000000
  already_cleared,0,0.0000,,,,
  total,12,0.1200,,,,
  unpermitted_later,0,0.0000,,,,

  """

test "neighbouring zones have one table together, and the zones' table has just their own rows"
    with scenarios {
  with_case(neighbours, () => {
    expect run_command("c --csv together") == CommandResult { stdout: neighbours_together }
    expect run_command("c --csv zones") == CommandResult {
      stdout: """
        zone,category,cells,hectares,west,south,east,north
        River,unpermitted,2,0.0200,500000,7999980,500010,8000000
        River,uncertain,0,0.0000,,,,
        River,permitted,1,0.0100,500010,7999990,500020,8000000
        River,unconfirmed,0,0.0000,,,,
        River,hidden_after_intact,1,0.0100,500020,7999980,500030,7999990
        River,hidden_before_cleared,0,0.0000,,,,
        River,never_seen,0,0.0000,,,,
        River,intact,2,0.0200,500010,7999980,500030,8000000
        River,already_cleared,0,0.0000,,,,
        River,total,6,0.0600,,,,
        River,unpermitted_later,0,0.0000,,,,
        Ridge,unpermitted,2,0.0200,500040,7999980,500050,8000000
        Ridge,uncertain,1,0.0100,500030,7999980,500040,7999990
        Ridge,permitted,1,0.0100,500030,7999990,500040,8000000
        Ridge,unconfirmed,0,0.0000,,,,
        Ridge,hidden_after_intact,0,0.0000,,,,
        Ridge,hidden_before_cleared,0,0.0000,,,,
        Ridge,never_seen,1,0.0100,500050,7999980,500060,7999990
        Ridge,intact,1,0.0100,500050,7999990,500060,8000000
        Ridge,already_cleared,0,0.0000,,,,
        Ridge,total,6,0.0600,,,,
        Ridge,unpermitted_later,0,0.0000,,,,

        """,
    }

    write_file("c/2024-07-01.bil", "..T..T.T.T.")
    expect refusal() == "2024-07-01.bil: has 11 bytes, but should have 6 by 2"
  })
}

test "ground that zones share is counted once, whether they overlap or one is inside another"
    with scenarios {
  with_case(neighbours, () => {
    write_features("zones", [
      zone("River", polygon([box(0, 50, 2)])),
      zone("Ridge", polygon([box(10, 60, 2)])),
    ])
    expect run_command("c --csv together") == CommandResult { stdout: neighbours_together }
    write_features("zones", [
      zone("Estate", polygon([box(0, 20, 2)])),
      zone("Claim", polygon([box(0, 60, 2)])),
      zone("Camp", polygon([box(10, 50, 2)])),
    ])
    expect run_command("c --csv together") == CommandResult { stdout: neighbours_together }
  })
}

test "ground between the zones is left out, and small patches aren't" with scenarios {
  pictures = "TTTTTTT xxTxxTT xxTxxTT TxTxTTx TxTxTTx xxTxxT? xxxxxx?".split(' ').list()
  draft = sketch(pictures, `"confirm_sightings":2,"list_from_cells":5,`, first_year: 2021)
  with_case(draft, () => {
    write_features("zones", [
      zone("West", polygon([box(0, 30)])),
      zone("Middle", polygon([box(40, 50)])),
      zone("East", polygon([box(50, 70)])),
    ])
    write_features("permits", [
      permit("CP-2", polygon([box(0, 10)]), "2021-06-01", "2022-12-31"),
      permit("CP-3", polygon([box(40, 50)]), "2021-09-01", "2022-12-31"),
    ])
    expect run_command("c --csv together").stdout.lines()[1..] == [
      "unpermitted,2,0.0200,500010,7999990,500070,8000000",
      "uncertain,1,0.0100,500040,7999990,500050,8000000",
      "permitted,1,0.0100,500000,7999990,500010,8000000",
      "unconfirmed,2,0.0200,500020,7999990,500060,8000000",
      "hidden_after_intact,0,0.0000,,,,",
      "hidden_before_cleared,0,0.0000,,,,",
      "never_seen,0,0.0000,,,,",
      "intact,0,0.0000,,,,",
      "already_cleared,0,0.0000,,,,",
      "total,6,0.0600,,,,",
      "unpermitted_later,2,0.0200,500000,7999990,500050,8000000",
    ]
  })
}

test "a single zone has a table together too, with no mark whatever its name" with scenarios {
  with_case(sketch(["TT?", "xTx"]), () => {
    write_features("zones", [zone("Yolŋu", polygon([box(0, 30)]))])
    expect run_command("c --csv together") == CommandResult {
      stdout: """
        category,cells,hectares,west,south,east,north
        unpermitted,1,0.0100,500000,7999990,500010,8000000
        uncertain,0,0.0000,,,,
        permitted,0,0.0000,,,,
        unconfirmed,0,0.0000,,,,
        hidden_after_intact,0,0.0000,,,,
        hidden_before_cleared,1,0.0100,500020,7999990,500030,8000000
        never_seen,0,0.0000,,,,
        intact,1,0.0100,500010,7999990,500020,8000000
        already_cleared,0,0.0000,,,,
        total,3,0.0300,,,,
        unpermitted_later,0,0.0000,,,,

        """,
    }
  })
}

test "the hectares together come from the cells, and not from the zones' rounded ones"
    with scenarios {
  var draft = sketch(["TTT", "xxx"])
  (draft.frame.cell_width, draft.frame.cell_height) = (2.5, 2.5)
  draft.zones = List.filled_by(3, at => {
    (west, east) = (2.5 * F64(at), 2.5 * F64(at + 1))
    zone("Z{at}", polygon([ring([(west, 2.5), (east, 2.5), (east, 0), (west, 0)])]))
  })

  with_case(draft, () => {
    expect run_command("c --csv zones").stdout.count(",unpermitted,1,0.0006,") == 3
    expect run_command("c --csv together").stdout.lines().filter(row => not row.contains(",0,"))
      == [
        "category,cells,hectares,west,south,east,north",
        "unpermitted,3,0.0019,500000,7999997.5,500007.5,8000000",
        "total,3,0.0019,,,,",
      ]
  })
}

test "zones that all have no cells have zeros together, and a warning each" with scenarios {
  with_case(sketch(["TTT", "xTx"]), () => {
    write_features("zones", [
      zone("Spring", polygon([box(0, 2)])),
      zone("Soak", polygon([box(20, 22)])),
    ])
    together = run_command("c --csv together")
    expect together.stdout.count(",0,0.0000,,,,\n") == 11
    expect together.stderr.count("nothing was counted") == 2
    expect run_command("c").stdout.contains("\n\nAll 2 zones together\n\n")
  })
}

test "from the files to the table, all the zones together get the plain version's figures" (
  _seed: u64,
) with scenarios {
  case = made_up.any_acceptable_case()
  surveys = made_up.any_acceptable_surveys(case)
  expected = written_out.category_lines(case.grid, plain.together_of(case, surveys))
  with_case(draft_of(case, surveys), () => {
    together = run_command("c --csv together")
    expect together.exit_code == 0 and rows_of(together.stdout) == expected
  })
}

test "the report gives all the zones together before the first of them" with scenarios {
  opening = """
    Surveys: 3, from 2023-07-01 to 2025-07-01
    Cells: 10 m by 10 m
    Intact: a vegetation value of 65 or more
    Sightings in a row that confirm a change: 1
    Fewest cells in a listed patch: 1

    All 2 zones together

    category               cells  hectares    west    south    east    north
    unpermitted                4    0.0400  500000  7999980  500050  8000000
    uncertain                  1    0.0100  500030  7999980  500040  7999990
    permitted                  2    0.0200  500010  7999990  500040  8000000
    unconfirmed                0    0.0000
    hidden_after_intact        1    0.0100  500020  7999980  500030  7999990
    hidden_before_cleared      0    0.0000
    never_seen                 1    0.0100  500050  7999980  500060  7999990
    intact                     3    0.0300  500010  7999980  500060  8000000
    already_cleared            0    0.0000
    total                     12    0.1200
    unpermitted_later          0    0.0000

    Zone: River

    """
  with_case(neighbours, () => {
    expect run_command("c").stdout.first_bytes(opening.size) == opening
  })
}

test "a zone with no cells is counted in the heading, and adds nothing below it" with scenarios {
  with_case(sketch(["TTT", "xTx"]), () => {
    write_features("zones", [
      zone("River", polygon([box(0, 20)])),
      zone("Soak", polygon([box(20, 22)])),
    ])
    report = run_command("c")
    expect report.stdout.cut_text("patch: 1\n").1?.cut_text("Zone: River\n").0 == """

      All 2 zones together

      category               cells  hectares    west    south    east    north
      unpermitted                1    0.0100  500000  7999990  500010  8000000
      uncertain                  0    0.0000
      permitted                  0    0.0000
      unconfirmed                0    0.0000
      hidden_after_intact        0    0.0000
      hidden_before_cleared      0    0.0000
      never_seen                 0    0.0000
      intact                     1    0.0100  500010  7999990  500020  8000000
      already_cleared            0    0.0000
      total                      2    0.0200
      unpermitted_later          0    0.0000


      """
    expect report.stderr
      == "clearing: warning: zone Soak has no cell's centre in it, so nothing was counted\n"
  })
}

test "any report on several zones opens with the figures of --csv together" (_seed: u64)
    with scenarios {
  case = made_up.any_acceptable_case()
  with_case(draft_of(case, made_up.any_acceptable_surveys(case)), () => {
    opening = run_command("c").stdout.cut_text("\nZone: ").0
    rows = csv.rows(run_command("c --csv together").stdout, ',')
    cells = rows[1..].map(row => row[1].to_int() else panic("the second column is the cells"))
    expect cells[..9].sum() == cells[9]
    if case.zones.size == 1 {
      expect not opening.contains("together")
      return
    }

    heading = "patch: {case.list_from_cells}\n\nAll {case.zones.size} zones together\n\n"
    shown = opening.cut_text(heading).1 else panic("the heading is missing")
    expect shown.lines().map(line => line.words().list().join(" "))
      == rows.map(row => row.filter(cell => not cell.is_empty()).join(" "))
  })
}
