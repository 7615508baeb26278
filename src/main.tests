// These tests run the real main on a simulated machine.
import csv
import sim
import server/scenarios { CommandResult, read_file, run_command, write_file }
import ./drafts { Draft, write_case }
import ./made_up
import ./plain
import ./written_out { draft_of }

const header = "NCOLS 5\nNROWS 2\nULXMAP 1005\nULYMAP 2015\nXDIM 10\nYDIM 10\nNODATA 255\n"

// T is intact, x is cleared, ? is cloud over what would read as cleared, and - is no data.
fn write_survey(name: Str, picture: Str) {
  write_file("c/{name}.bil", picture.bytes.map(mark => match mark {
    'T' => u8(80)
    '-' => 255
    else => 10
  }))

  write_file("c/{name}-cloud.bil", picture.bytes.map(mark => u8(mark == '?')))
  write_file("c/{name}.hdr", header)
  write_file("c/{name}-cloud.hdr", header)
}

const permit = `"id":"P1","from":"2020-01-01","to":"2021-06-01"`

// A CSV table's rows after its heading, with | between their cells.
pub fn rows_of(table_text: Str) -> List<Text> {
  csv.rows(table_text, ',')[1..].map(row => row.join("|"))
}

pub fn with_case(draft: Draft, scene: fn()) {
  scenarios.run(main, autostart: false, files: [("c/case.json", "")], () => {
    write_case(draft)
    scene()
  })
}

test "output that fills several blocks is printed whole and in order"
    with Stdout = system.FakeStdout.new() {
  text = List.filled_by(2 * block_size + 5, at => u8(at % 251))
  cut = each(0, 7, block_size, 2 * block_size + 1)
  var block = List<u8>()
  print_in_blocks(edit block, text[..cut])
  print_in_blocks(edit block, text[cut..])
  expect Stdout.write.calls.flat_map(call => call.args.data) + block == text
}

const river_header = "NCOLS 4\nNROWS 2\nXDIM 10\nYDIM 10\nULXMAP 500005\nULYMAP 7999995\n"

// A ring around both of the river's rows. The grids go from 0 to 40.
fn strip(west: Int, east: Int) -> Text {
  (left, right) = (500_000 + west, 500_000 + east)
  "[[{left},7999980],[{right},7999980],[{right},8000000],[{left},8000000],[{left},7999980]]"
}

fn feature(properties: Str, rings: [Text]) -> Text {
  geometry = `{"type":"Polygon","coordinates":[` + rings.join(",") + "]}"
  `{"type":"Feature","properties":{` + properties + `},"geometry":` + geometry + "}"
}

// `members` go at the top of the file, and each ends with a comma.
fn write_features(name: Str, features: [Text], members: Str = "") {
  write_file(
    "c/{name}.geojson",
    `{"type":"FeatureCollection",` + members + `"features":[` + features.join(",") + "]}",
  )
}

// Why the case gets no figures, or "accepted". That can't depend on the table that's asked for, and
// a refusal can't come with figures.
pub fn refusal(exit_code: u8 = 1) -> Text {
  commands = ["c", "c --csv zones", "c --csv patches", "c --csv together"]
  results = commands.map(command => run_command(command))
  if results.all(result => result.exit_code == 0) { return "accepted" }
  stderr = results[0].stderr
  for result in results {
    expect result == CommandResult { exit_code, stdout: "", stderr }
  }

  stderr.trim_prefix("clearing: ").trim()
}

// A ring around the first `rows` of a yearly case. `west` and `east` are metres from its edge.
fn block(west: Int, east: Int, rows: Int = 1) -> Text {
  strip(west, east).replace("7999980", "{8_000_000 - 10 * rows}")
}

fn dated_permit(id: Str, from: Str, to: Str, ring: Text) -> Text {
  feature("\"id\":\"{id}\",\"from\":\"{from}\",\"to\":\"{to}\"", [ring])
}

// A case with a survey each July, one zone and no permits. Each picture is a survey, marked as for
// `write_survey`, with a space between its rows. Each of the `settings` ends with a comma.
fn with_years(first_year: Int, settings: Str, pictures: [Str], scene: fn()) {
  rows = pictures[0].split(' ').list()
  grid_header = river_header.replace("NCOLS 4\nNROWS 2", "NCOLS {rows[0].size}\nNROWS {rows.size}")
  scenarios.run(main, autostart: false, files: [("c/case.json", "")], () => {
    var listed = List<Text>()
    for at, picture in pictures {
      date = "{first_year + at}-07-01"
      write_survey(date, picture.replace(" ", ""))
      write_file("c/{date}.hdr", grid_header + "NODATA 255\n")
      write_file("c/{date}-cloud.hdr", grid_header)
      listed.push(
        "\{\"date\":\"{date}\",\"vegetation\":\"{date}.bil\",\"cloud\":\"{date}-cloud.bil\"}"
      )
    }

    write_file("c/case.json", "\{\"intact_from\":65,{settings}\"surveys\":[{listed.join(",")}]}")
    write_features("zones", [feature(`"name":"River"`, [block(0, 10 * rows[0].size, rows.size)])])
    write_features("permits", [])
    scene()
  })
}

// Ridge is the last of a yearly case's columns, and River is the rest.
fn write_two_zones(columns: Int, rows: Int) {
  write_features("zones", [
    feature(`"name":"River"`, [block(0, 10 * columns - 10, rows)]),
    feature(`"name":"Ridge"`, [block(10 * columns - 10, 10 * columns, rows)]),
  ])
}

test "the report states both settings, and where no lasting clearing was seen" with scenarios {
  pictures: List<Str> = [
    "TTTTTT TTTTTT TTTTTx",
    "xTTTTx TTTTTT TTTTTx",
    "xTxxTT TTTxTT TTTTTT",
    "xTxxTT TTTxTT xTTTTx",
  ]
  with_years(2022, `"confirm_sightings":2,"list_from_cells":3,`, pictures, () => {
    write_two_zones(6, 3)
    expect run_command("c") == CommandResult {
      stdout: """
        Surveys: 4, from 2022-07-01 to 2025-07-01
        Cells: 10 m by 10 m
        Intact: a vegetation value of 65 or more
        Sightings in a row that confirm a change: 2
        Fewest cells in a listed patch: 3

        All 2 zones together

        category               cells  hectares    west    south    east    north
        unpermitted                4    0.0400  500000  7999980  500040  8000000
        uncertain                  0    0.0000
        permitted                  0    0.0000
        unconfirmed                1    0.0100  500000  7999970  500010  7999980
        hidden_after_intact        0    0.0000
        hidden_before_cleared      0    0.0000
        never_seen                 0    0.0000
        intact                    12    0.1200  500000  7999970  500060  8000000
        already_cleared            1    0.0100  500050  7999970  500060  7999980
        total                     18    0.1800
        unpermitted_later          0    0.0000

        Zone: River

        category               cells  hectares    west    south    east    north
        unpermitted                4    0.0400  500000  7999980  500040  8000000
        uncertain                  0    0.0000
        permitted                  0    0.0000
        unconfirmed                1    0.0100  500000  7999970  500010  7999980
        hidden_after_intact        0    0.0000
        hidden_before_cleared      0    0.0000
        never_seen                 0    0.0000
        intact                    10    0.1000  500000  7999970  500050  8000000
        already_cleared            0    0.0000
        total                     15    0.1500
        unpermitted_later          0    0.0000

        patch  category     loss   last_intact  first_cleared  permits  cells  hectares  regrown_cells    west    south    east    north
        2      unpermitted  first  2023-07-01   2024-07-01                  3    0.0300              0  500020  7999980  500040  8000000
        small  unpermitted  first                                           1    0.0100              0  500000  7999990  500010  8000000
        small  unconfirmed  first                                           1    0.0100              0  500000  7999970  500010  7999980

        Zone: Ridge

        category               cells  hectares    west    south    east    north
        unpermitted                0    0.0000
        uncertain                  0    0.0000
        permitted                  0    0.0000
        unconfirmed                0    0.0000
        hidden_after_intact        0    0.0000
        hidden_before_cleared      0    0.0000
        never_seen                 0    0.0000
        intact                     2    0.0200  500050  7999980  500060  8000000
        already_cleared            1    0.0100  500050  7999970  500060  7999980
        total                      3    0.0300
        unpermitted_later          0    0.0000

        No lasting clearing was seen.

        unpermitted            cleared, with no permit at any time between the two sightings
        uncertain              cleared, with a permit for only some of that time or part of the cell
        permitted              cleared, with a permit for all of that time
        unconfirmed            cleared when last seen, but too few times in a row to confirm the loss
        hidden_after_intact    seen intact, and hidden from then on
        hidden_before_cleared  hidden at first, then seen cleared, with no confirmed regrowth
        never_seen             hidden in every survey
        intact                 intact in the last survey, with no confirmed loss
        already_cleared        cleared in the first survey, with no confirmed regrowth
        unpermitted_later      counted as permitted or uncertain, but regrew and had an unpermitted loss

        Hidden ground is not counted as clearing. Each cell is counted once, by its first loss.

        """,
    }
  })
}

// Each zone is a name, and its west and east in metres from a yearly case's edge.
fn write_zones(zones: [(Str, Int, Int)], rows: Int = 1) {
  write_features("zones", zones.map(((name, west, east)) => feature("\"name\":\"{name}\"", [
    block(west, east, rows),
  ])))
}

// Two zones side by side, and a permit that's partly in each.
fn with_neighbours(scene: fn()) {
  with_years(2023, "", ["TTTTTx TTTTT?", "xxTxxT xT?Tx?", "xxTxxT xT?xx?"], () => {
    write_zones([("River", 0, 30), ("Ridge", 30, 60)], rows: 2)
    write_features("permits", [dated_permit("CP-1", "2023-01-01", "2024-12-31", block(10, 40, 2))])
    scene()
  })
}

const neighbours_together = """
  category,cells,hectares,west,south,east,north
  unpermitted,4,0.0400,500000,7999980,500050,8000000
  uncertain,1,0.0100,500030,7999980,500040,7999990
  permitted,2,0.0200,500010,7999990,500040,8000000
  unconfirmed,0,0.0000,,,,
  hidden_after_intact,1,0.0100,500020,7999980,500030,7999990
  hidden_before_cleared,0,0.0000,,,,
  never_seen,1,0.0100,500050,7999980,500060,7999990
  intact,3,0.0300,500010,7999980,500060,8000000
  already_cleared,0,0.0000,,,,
  total,12,0.1200,,,,
  unpermitted_later,0,0.0000,,,,

  """

test "neighbouring zones have one table together, and the zones' table has just their own rows"
    with scenarios {
  with_neighbours(() => {
    expect run_command("c --csv together") == CommandResult { stdout: neighbours_together }
    expect run_command("c --csv zones") == CommandResult {
      stdout: """
        zone,category,cells,hectares,west,south,east,north
        River,unpermitted,2,0.0200,500000,7999980,500010,8000000
        River,uncertain,0,0.0000,,,,
        River,permitted,1,0.0100,500010,7999990,500020,8000000
        River,unconfirmed,0,0.0000,,,,
        River,hidden_after_intact,1,0.0100,500020,7999980,500030,7999990
        River,hidden_before_cleared,0,0.0000,,,,
        River,never_seen,0,0.0000,,,,
        River,intact,2,0.0200,500010,7999980,500030,8000000
        River,already_cleared,0,0.0000,,,,
        River,total,6,0.0600,,,,
        River,unpermitted_later,0,0.0000,,,,
        Ridge,unpermitted,2,0.0200,500040,7999980,500050,8000000
        Ridge,uncertain,1,0.0100,500030,7999980,500040,7999990
        Ridge,permitted,1,0.0100,500030,7999990,500040,8000000
        Ridge,unconfirmed,0,0.0000,,,,
        Ridge,hidden_after_intact,0,0.0000,,,,
        Ridge,hidden_before_cleared,0,0.0000,,,,
        Ridge,never_seen,1,0.0100,500050,7999980,500060,7999990
        Ridge,intact,1,0.0100,500050,7999990,500060,8000000
        Ridge,already_cleared,0,0.0000,,,,
        Ridge,total,6,0.0600,,,,
        Ridge,unpermitted_later,0,0.0000,,,,

        """,
    }

    write_file("c/2024-07-01.bil", "..T..T.T.T.")
    expect refusal() == "2024-07-01.bil: has 11 bytes, but should have 6 by 2"
  })
}

test "ground that zones share is counted once, whether they overlap or one is inside another"
    with scenarios {
  with_neighbours(() => {
    write_zones([("River", 0, 50), ("Ridge", 10, 60)], rows: 2)
    expect run_command("c --csv together") == CommandResult { stdout: neighbours_together }
    write_zones([("Estate", 0, 20), ("Claim", 0, 60), ("Camp", 10, 50)], rows: 2)
    expect run_command("c --csv together") == CommandResult { stdout: neighbours_together }
  })
}

test "ground between the zones is left out, and small patches aren't" with scenarios {
  pictures = "TTTTTTT xxTxxTT xxTxxTT TxTxTTx TxTxTTx xxTxxT? xxxxxx?".split(' ').list()
  with_years(2021, `"confirm_sightings":2,"list_from_cells":5,`, pictures, () => {
    write_zones([("West", 0, 30), ("Middle", 40, 50), ("East", 50, 70)])
    write_features("permits", [
      dated_permit("CP-2", "2021-06-01", "2022-12-31", block(0, 10)),
      dated_permit("CP-3", "2021-09-01", "2022-12-31", block(40, 50)),
    ])
    expect run_command("c --csv together").stdout.lines()[1..] == [
      "unpermitted,2,0.0200,500010,7999990,500070,8000000",
      "uncertain,1,0.0100,500040,7999990,500050,8000000",
      "permitted,1,0.0100,500000,7999990,500010,8000000",
      "unconfirmed,2,0.0200,500020,7999990,500060,8000000",
      "hidden_after_intact,0,0.0000,,,,",
      "hidden_before_cleared,0,0.0000,,,,",
      "never_seen,0,0.0000,,,,",
      "intact,0,0.0000,,,,",
      "already_cleared,0,0.0000,,,,",
      "total,6,0.0600,,,,",
      "unpermitted_later,2,0.0200,500000,7999990,500050,8000000",
    ]
  })
}

test "a single zone has a table together too, with no mark whatever its name" with scenarios {
  with_years(2023, "", ["TT?", "xTx"], () => {
    write_zones([("Yolŋu", 0, 30)])
    expect run_command("c --csv together") == CommandResult {
      stdout: """
        category,cells,hectares,west,south,east,north
        unpermitted,1,0.0100,500000,7999990,500010,8000000
        uncertain,0,0.0000,,,,
        permitted,0,0.0000,,,,
        unconfirmed,0,0.0000,,,,
        hidden_after_intact,0,0.0000,,,,
        hidden_before_cleared,1,0.0100,500020,7999990,500030,8000000
        never_seen,0,0.0000,,,,
        intact,1,0.0100,500010,7999990,500020,8000000
        already_cleared,0,0.0000,,,,
        total,3,0.0300,,,,
        unpermitted_later,0,0.0000,,,,

        """,
    }
  })
}

test "the hectares together come from the cells, and not from the zones' rounded ones"
    with scenarios {
  fine = "NCOLS 3\nNROWS 1\nXDIM 2.5\nYDIM 2.5\nULXMAP 500001.25\nULYMAP 7999998.75\n"
  edges = ["500000", "500002.5", "500005", "500007.5"]
  zones = List.filled_by(3, at => {
    (west, east) = (edges[at], edges[at + 1])
    south = "[{west},7999997.5],[{east},7999997.5]"
    feature("\"name\":\"Z{at}\"", [
      "[{south},[{east},8000000],[{west},8000000],[{west},7999997.5]]",
    ])
  })

  with_years(2023, "", ["TTT", "xxx"], () => {
    for name in ["2023-07-01", "2023-07-01-cloud", "2024-07-01", "2024-07-01-cloud"] {
      write_file("c/{name}.hdr", fine)
    }

    write_features("zones", zones)
    expect run_command("c --csv zones").stdout.count(",unpermitted,1,0.0006,") == 3
    expect run_command("c --csv together").stdout.lines().filter(row => not row.contains(",0,"))
      == [
        "category,cells,hectares,west,south,east,north",
        "unpermitted,3,0.0019,500000,7999997.5,500007.5,8000000",
        "total,3,0.0019,,,,",
      ]
  })
}

test "from the files to the table, all the zones together get the plain version's figures" (
  _seed: u64,
) with scenarios {
  case = made_up.any_acceptable_case()
  surveys = made_up.any_acceptable_surveys(case)
  expected = written_out.category_lines(case.grid, plain.together_of(case, surveys))
  with_case(draft_of(case, surveys), () => {
    together = run_command("c --csv together")
    expect together.exit_code == 0 and rows_of(together.stdout) == expected
  })
}

test "the report gives all the zones together before the first of them" with scenarios {
  opening = """
    Surveys: 3, from 2023-07-01 to 2025-07-01
    Cells: 10 m by 10 m
    Intact: a vegetation value of 65 or more
    Sightings in a row that confirm a change: 1
    Fewest cells in a listed patch: 1

    All 2 zones together

    category               cells  hectares    west    south    east    north
    unpermitted                4    0.0400  500000  7999980  500050  8000000
    uncertain                  1    0.0100  500030  7999980  500040  7999990
    permitted                  2    0.0200  500010  7999990  500040  8000000
    unconfirmed                0    0.0000
    hidden_after_intact        1    0.0100  500020  7999980  500030  7999990
    hidden_before_cleared      0    0.0000
    never_seen                 1    0.0100  500050  7999980  500060  7999990
    intact                     3    0.0300  500010  7999980  500060  8000000
    already_cleared            0    0.0000
    total                     12    0.1200
    unpermitted_later          0    0.0000

    Zone: River

    """
  with_neighbours(() => {
    expect run_command("c").stdout.first_bytes(opening.size) == opening
  })
}

test "a zone with no cells is counted in the heading, and adds nothing below it" with scenarios {
  with_years(2023, "", ["TTT", "xTx"], () => {
    write_zones([("River", 0, 20), ("Soak", 20, 22)])
    report = run_command("c")
    expect report.stdout.cut_text("patch: 1\n").1?.cut_text("Zone: River\n").0 == """

      All 2 zones together

      category               cells  hectares    west    south    east    north
      unpermitted                1    0.0100  500000  7999990  500010  8000000
      uncertain                  0    0.0000
      permitted                  0    0.0000
      unconfirmed                0    0.0000
      hidden_after_intact        0    0.0000
      hidden_before_cleared      0    0.0000
      never_seen                 0    0.0000
      intact                     1    0.0100  500010  7999990  500020  8000000
      already_cleared            0    0.0000
      total                      2    0.0200
      unpermitted_later          0    0.0000


      """
    expect report.stderr
      == "clearing: warning: zone Soak has no cell's centre in it, so nothing was counted\n"
  })
}

test "zones that all have no cells have zeros together, and a warning each" with scenarios {
  with_years(2023, "", ["TTT", "xTx"], () => {
    write_zones([("Spring", 0, 2), ("Soak", 20, 22)])
    together = run_command("c --csv together")
    expect together.stdout.count(",0,0.0000,,,,\n") == 11
    expect together.stderr.count("nothing was counted") == 2
    expect run_command("c").stdout.contains("\n\nAll 2 zones together\n\n")
  })
}

test "any report on several zones opens with the figures of --csv together" (_seed: u64)
    with scenarios {
  case = made_up.any_acceptable_case()
  with_case(draft_of(case, made_up.any_acceptable_surveys(case)), () => {
    opening = run_command("c").stdout.cut_text("\nZone: ").0
    rows = csv.rows(run_command("c --csv together").stdout, ',')
    cells = rows[1..].map(row => row[1].to_int() else panic("the second column is the cells"))
    expect cells[..9].sum() == cells[9]
    if case.zones.size == 1 {
      expect not opening.contains("together")
      return
    }

    heading = "patch: {case.list_from_cells}\n\nAll {case.zones.size} zones together\n\n"
    shown = opening.cut_text(heading).1 else panic("the heading is missing")
    expect shown.lines().map(line => line.words().list().join(" "))
      == rows.map(row => row.filter(cell => not cell.is_empty()).join(" "))
  })
}
