import time
import ./cases { Permit, Zone }
import ./grid { Point, per_metre }
import ./patches { Group, Kind, Patch }
import ./permits { Period }
import ./polygons { Polygon }
import ./specks { Specks }
import ./tallies { Tally }

const cells = Grid {
  corner: Point { east: -20 * per_metre, north: 1000 * per_metre },
  cell_width: 12_500_000,
  cell_height: 10 * per_metre,
  columns: 4,
  rows: 4,
}

fn collect(edit out: List<u8>, piece: [u8]) { out.extend(piece) }

fn sample(zone_name: Str) -> (Case, List<Finding>) {
  permits = ["007", "B", "007"].map(id => {
    Permit { id, period: Period { first: 0, last: 1 }, area: Polygon { rings: [] } }
  })

  dates = [0, 31].map(day => time.Date.from_day_number(day))
  bounds = Bounds { left: 1, top: 2, right: 3, bottom: 3 }
  kind = Kind { first_cleared: 1, last_intact: 0, is_repeat: false, category: :uncertain }
  patch = Patch { first_column: 1, cells: 2, bounds, regrown: 1, permits: [0, 1, 2] }
  var tallies = [Tally {}; 10]
  tallies[1] = Tally { cells: 2, bounds }
  (
    Case {
      grid: cells,
      intact_from: 1,
      dates,
      zones: [Zone { name: zone_name, parts: [] }],
      permits,
    },
    [
      Finding {
        subject: :zone(0, :patches),
        cells: 2,
        tallies,
        groups: [Group { kind, specks: Specks.new(0), others: [patch] }],
      },
    ],
  )
}

// For safety in a spreadsheet, the csv library quotes the rest of a row after a minus sign.
test "a patch's row has its dates, its area, its edges and each permit once" {
  (case, found) = sample("Ridge, north")
  out = write_patches_csv(case, found, List<u8>(), collect)
  expect out.utf8_lossy().lines()[1..] == [
    `"Ridge, north",1,uncertain,first,1970-01-01,1970-02-01,"007, B",2,0.0250,1,"-7.5","970","17.5","980"`,
  ]
}

test "a zone has a row for each category, one for its size and one for later losses" {
  (case, found) = sample("Ridge")
  out = write_zones_csv(case, found, List<u8>(), collect)
  expect out.utf8_lossy() == """
    zone,category,cells,hectares,west,south,east,north
    Ridge,unpermitted,0,0.0000,,,,
    Ridge,uncertain,2,0.0250,"-7.5","970","17.5","980"
    Ridge,permitted,0,0.0000,,,,
    Ridge,unconfirmed,0,0.0000,,,,
    Ridge,hidden_after_intact,0,0.0000,,,,
    Ridge,hidden_before_cleared,0,0.0000,,,,
    Ridge,never_seen,0,0.0000,,,,
    Ridge,intact,0,0.0000,,,,
    Ridge,already_cleared,0,0.0000,,,,
    Ridge,total,2,0.0250,,,,
    Ridge,unpermitted_later,0,0.0000,,,,

    """
}

test "a zone's name can't run as a formula" {
  (case, found) = sample("=1+1")
  out = write_zones_csv(case, found, List<u8>(), collect)
  expect csv.rows(out.utf8_lossy(), ',')[1][0] == "'=1+1"
}

test "a zone's name can't forge a line of the report" {
  (case, found) = sample("A\nunpermitted 9")
  out = write_report(case, [], found, List<u8>(), collect)
  expect out.contains("\nZone: A\u{fffd}unpermitted 9\n")
}

test "areas are rounded to a square metre" {
  drone = Grid { ..cells, cell_width: 100_000, cell_height: 100_000 }
  expect [49, 50, 1_000_000].map(count => hectares(drone, count)) == ["0.0000", "0.0001", "1.0000"]
  expect hectares(cells, 10_000_000_000) == "125000000.0000"
}

test "a zone's patches are numbered through all its pages, and each page has a heading" {
  (case, found) = sample("Ridge")
  count = each(0, 1000, 1001)
  group = found[0].groups[0]
  groups = [count / 3, count - count / 3]
    .filter(size => size > 0)
    .map(size => Group { ..group, others: List.filled(size, group.others[0]) })
  twice = Case { ..case, zones: case.zones + case.zones }
  findings = [Finding { ..found[0], groups }, Finding { ..found[0], subject: :zone(1, :patches) }]
  numbers = List.filled_by(count, at => "{at + 1}") + ["1"]

  lines = write_patches_csv(twice, findings, List<u8>(), collect).utf8_lossy()
  expect lines.lines()[1..].map(line => "{line.split(',').get(1) else ""}") == numbers
  report = write_report(twice, [], findings, List<u8>(), collect).utf8_lossy()
  expect report.count("\nZone: ") == 2 and report.count("\npatch ") == count.ceil_div(1000) + 1
  expect report.count("\n\nNo clearing was seen.\n") == Int(count == 0)
}

test "the rows of small patches come after the listed ones, and count toward a page" {
  (case, found) = sample("Ridge")
  count = each(0, 998, 999, 1000, 1001)
  group = found[0].groups[0]
  speck = Patch { ..group.others[0], cells: 1 }
  groups = [
    Group { ..group, kind: Kind { ..group.kind, is_repeat: true }, others: [speck] },
    Group { ..group, others: List.filled(count, group.others[0]) + [speck] },
  ]

  (listing, findings) = (Case { ..case, list_from_cells: 2 }, [Finding { ..found[0], groups }])
  lines = write_patches_csv(listing, findings, List<u8>(), collect).utf8_lossy()
  expect csv.rows(lines, ',')[1..].map(row => "{row[1]} {row[3]}")
    == List.filled_by(count, at => "{at + 2} first") + ["small first", "small repeat"]
  report = write_report(listing, [], findings, List<u8>(), collect).utf8_lossy()
  expect report.count("\nZone: ") == 1 and report.count("\npatch ") == (count + 2).ceil_div(1000)
  expect report.count("\nsmall ") == 2 and not report.contains("clearing was seen")
}
