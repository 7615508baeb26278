// Rings that overlap, and stretches of an outline that have no width.
import sim
import server/scenarios { run_command }
import /src/cases { Permit }
import /src/drafts { Ring, multi_polygon, permit, polygon, write_case, write_features, zone }
import /src/grid { Grid, Point }
import /src/made_up
import /src/main { refusal, with_case }
import /src/plain_geometry
import /src/polygons { Polygon }
import /src/written_out { draft_of }
import ./sketches { box, flats, ring, river }

test "two overlapping outlines in one Polygon give no figures" with scenarios {
  rings = [box(0, 30, 2), box(10, 40, 2)]
  reason = "has a ring that's partly outside its polygon's first ring. "
    + "Keep a hole inside, and put separate outlines in a MultiPolygon"
  with_case(river, () => {
    write_features("permits", [permit("CP-1", polygon(rings))])
    expect refusal() == "permits.geojson: CP-1 {reason}"
    write_features("permits", [])
    write_features("zones", [river.zones[0], zone("Bend", polygon(rings))])
    expect refusal() == "zones.geojson: Bend {reason}"
  })
}

test "any case gets figures only if each later ring keeps to one side of the first" (_seed: u64)
    with scenarios {
  var case = made_up.any_acceptable_case()
  zone = Sim.below(case.zones.size)

  // These are all on the grids, so the rings are the only thing that can be wrong.
  rings = case.zones.flat_map(it => it.parts.flat_map(part => part.rings))
  shape = Polygon { rings: List.filled_by(2 + Sim.below(2), _ => copy sim.one_of(rings)) }
  var owner = "zones.geojson: {case.zones[zone].name}"
  if not case.permits.is_empty()
      and not plain_geometry.is_off_grid(shape, case.grid)
      and Sim.below(2) == 0 {
    case.permits.insert(Sim.below(case.permits.size + 1), Permit {
      ..case.permits[0],
      id: "New",
      area: shape,
    })

    owner = "permits.geojson: New"
  } else {
    case.zones[zone].parts.insert(Sim.below(2), shape)
  }

  with_case(draft_of(case, made_up.any_acceptable_surveys(case)), () => {
    if plain_geometry.has_straddling_ring(shape) {
      expect refusal().starts_with("{owner} has a ring that's partly outside")
    } else {
      expect refusal() == "accepted"
    }
  })
}

test "a spike from a hole to beyond the outline is still a ring that overlaps" with scenarios {
  hole = ring([(10, 10), (20, 10), (50, 10), (20, 10), (20, 20)])
  with_case(flats, () => {
    write_features("permits", [permit("CP-1", polygon([box(0, 30, 3), hole]))])
    expect refusal().contains("CP-1 has a ring that's partly outside")
  })
}

test "a slanting spike covers no ground, but a sliver a millimetre wide does" with scenarios {
  outline = ring([
    (0, 0),
    (20, 0),
    (20, 4),
    (56, 16),
    (38, 10),
    (20, 4),
    (20, 25),
    (38, 25),
    (20, 25.001),
    (20, 30),
    (0, 30),
  ])
  with_case(flats, () => {
    write_features("permits", [permit("CP-1", polygon([outline]))])
    expect run_command("c --csv patches").stdout.lines()[1..] == [
      "Flats,1,unpermitted,first,2023-07-01,2024-07-01,,10,0.1000,0,500020,7999970,500060,8000000",
      "Flats,2,uncertain,first,2023-07-01,2024-07-01,CP-1,2,0.0200,0,500020,7999970,500040,7999980",
      "Flats,3,permitted,first,2023-07-01,2024-07-01,CP-1,6,0.0600,0,500000,7999970,500020,8000000",
    ]
  })
}

test "a slit from a permit's outline to its hole leaves the ground permitted" with scenarios {
  outline = ring([
    (0, 0),
    (60, 0),
    (60, 30),
    (0, 30),
    (0, 15),
    (30, 15),
    (30, 20),
    (40, 20),
    (40, 10),
    (30, 10),
    (30, 15),
    (0, 15),
  ])
  with_case(flats, () => {
    write_features("permits", [permit("CP-1", polygon([outline]))])
    expect run_command("c --csv patches").stdout.lines()[1..] == [
      "Flats,1,unpermitted,first,2023-07-01,2024-07-01,,1,0.0100,0,500030,7999980,500040,7999990",
      "Flats,2,permitted,first,2023-07-01,2024-07-01,CP-1,17,0.1700,0,500000,7999970,500060,8000000",
    ]
  })
}

test "a seam between two polygons of one permit leaves its cells uncertain" with scenarios {
  halves = permit("CP-1", multi_polygon([[box(0, 25, 3)], [box(25, 60, 3)]]))
  with_case(flats, () => {
    write_features("permits", [halves])
    expect run_command("c --csv together").stdout.contains("\nuncertain,3,")
  })
}

test "no stretch of a permit's outline that has no width changes anything" (_seed: u64)
    with scenarios {
  case = made_up.any_acceptable_case()
  surveys = made_up.any_acceptable_surveys(case)
  var redrawn = copy case
  for edit it in redrawn.permits {
    for _ in 0..1 + Sim.below(3) {
      area = made_up.with_empty_stretch(it.area, case.grid)
      if not plain_geometry.has_straddling_ring(area) { it.area = area }
    }
  }

  redrawn_draft = draft_of(redrawn, surveys)
  with_case(draft_of(case, surveys), () => {
    before = run_command("c")
    write_case(redrawn_draft)
    expect before.exit_code == 0 and run_command("c") == before
  })
}

test "a permit whose ring is given twice gives no figures" with scenarios {
  outline = ring([(25, 5), (55, 5), (55, 25), (25, 25)])
  with_case(flats, () => {
    write_features("permits", [
      permit("CP-1", polygon([box(0, 20, 3)])),
      permit("CP-2", polygon([outline, outline])),
    ])
    expect refusal()
      == "permits.geojson: CP-2 has an area that encloses no ground, such as a line or a ring "
        + "that's given twice. Redraw it, with each ring once"
  })
}

test "an outline that's given twice leaves just its hole permitted" with scenarios {
  (outline, hole) = (box(0, 60, 3), ring([(10, 10), (30, 10), (30, 20), (10, 20)]))
  with_case(flats, () => {
    write_features("permits", [permit("CP-1", polygon([outline, outline, hole]))])
    expect run_command("c --csv patches").stdout.lines()[1..] == [
      "Flats,1,unpermitted,first,2023-07-01,2024-07-01,,16,0.1600,0,500000,7999970,500060,8000000",
      "Flats,2,permitted,first,2023-07-01,2024-07-01,CP-1,2,0.0200,0,500010,7999980,500030,7999990",
    ]
  })
}

test "any area with no width is refused in a permit, wherever it is, but not in a zone" (_seed: u64)
    with scenarios {
  cells = Grid {
    corner: Point { east: 0, north: 0 },
    cell_width: 10,
    cell_height: 10,
    columns: 6,
    rows: 3,
  }

  spot = sim.one_of([Point { east: 25, north: -15 }, Point { east: 900, north: 900 }])
  var area = Polygon { rings: [[spot, spot, spot]] }
  for _ in 0..Sim.below(4) {
    more = made_up.with_empty_stretch(area, cells)
    if not plain_geometry.has_straddling_ring(more) { area = more }
  }

  rings = area.rings.map(corners => ring(corners.map(it => (F64(it.east), F64(-it.north)))))
  var parts: List<List<Ring>> = List.filled(Sim.below(3), [box(0, 20, 3)])
  parts.insert(Sim.below(parts.size + 1), rings)
  with_case(flats, () => {
    write_features("zones", [
      zone("Flats", polygon([box(0, 60, 3)])),
      zone("Fence", polygon([box(25, 25, 3)])),
    ])
    expect refusal() == "accepted"
    write_features("permits", [permit("CP-1", multi_polygon(parts))])
    expect refusal().contains("CP-1 has an area that encloses no ground")
  })
}
