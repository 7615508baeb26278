// Zones and permits that lie beyond the grids.
import sim
import server/scenarios { CommandResult, run_command }
import /src/cases { Permit }
import /src/drafts { Draft, permit, polygon, write_case, write_features, zone }
import /src/grid { Point }
import /src/made_up
import /src/main { refusal, with_case }
import /src/plain_geometry
import /src/written_out { draft_of }
import ./sketches { box, ridge, ring, river }

test "a zone off the grids, or permits on another map, give no figures" with scenarios {
  with_case(Draft { ..ridge, zones: [zone("Ridge", polygon([box(0, 55, 2)]))] }, () => {
    expect refusal()
      == "zones.geojson: Ridge runs off the grids. Are its coordinates metres on the grids' map?"
    write_case(Draft { ..ridge, permits: [permit("P1", polygon([box(-900, -880, 2)]))] })
    expect refusal()
      == "permits.geojson: no permit is on the grids. Are its coordinates metres on the grids' map?"
  })
}

test "a permit in degrees gives no figures, with or without others in metres" with scenarios {
  degrees = polygon([[(131.01, -18.1), (131.02, -18.1), (131.02, -18.09), (131.01, -18.09)]])
  others = List.filled(each(1, 0), permit("CP-1", polygon([box(0, 10, 2)])))
  with_case(river, () => {
    write_features("permits", others + [permit("CP-2", degrees)])
    expect refusal()
      == "permits.geojson: CP-2 has an area off the grids that seems to be in degrees. "
        + "Convert it to metres on the grids' map"
  })
}

test "any case gets figures only if no area off the grids could be in degrees" (_seed: u64)
    with scenarios {
  var case = made_up.any_acceptable_case()
  for at in 1..case.permits.size {
    if Sim.below(2) == 0 { case.permits[at].area = made_up.any_area_near_degrees() }
  }

  misplaced =
    case.permits.first_where(it => plain_geometry.is_misplaced_in_degrees(it.area, case.grid))
  empty = case.permits.first_where(it => not plain_geometry.encloses_ground(it.area))
  with_case(draft_of(case, made_up.any_acceptable_surveys(case)), () => {
    if empty is some(first) {
      expect refusal().contains("{first.id} has an area that encloses no ground")
    } else if misplaced is some(first) {
      expect refusal().starts_with("permits.geojson: {first.id} has an area off")
    } else {
      expect refusal() == "accepted"
    }
  })
}

test "an area off the grids gets a warning, even if its permit has another" with scenarios {
  id = each("P1", "P2")
  with_case(ridge, () => {
    before = run_command("c").stdout
    write_features("permits", ridge.permits + [permit(id, polygon([box(50, 90, 2)]))])
    expect run_command("c") == CommandResult {
      stdout: before.replace(
        "or more\n",
        "or more\nPermits with an area wholly off the grids: 1 ({id})\n",
      ),
      stderr: "clearing: warning: permit {id} has an area that is wholly off the grids\n",
    }
  })
}

test "a spike doesn't bring an area onto the grids" with scenarios {
  spiked = ring([(100, 0), (120, 0), (120, 20), (100, 20), (100, 5), (25, 5), (100, 5)])
  permits: List<Text> = [
    permit("CP-1", polygon([box(0, 20, 2)])),
    permit("CP-2", polygon([spiked])),
  ]
  with_case(Draft { ..river, permits }, () => {
    report = run_command("c")
    expect report.stdout.contains("\nPermits with an area wholly off the grids: 1 (CP-2)\n")
    expect report.stdout.contains("\nunpermitted                4    0.0400  500020  7999980  ")
    expect report.stderr
      == "clearing: warning: permit CP-2 has an area that is wholly off the grids\n"
  })
}

test "the report lists the permits that have an area off the grids" with scenarios {
  areas = [("CP-9", 500), ("CP-12", 0), ("CP-12", 600), ("CP-9", 700)]
  permits = areas.map(((id, west)) => permit(id, polygon([box(west, west + 40, 2)])))
  with_case(Draft { ..river, permits }, () => {
    expect run_command("c") == CommandResult {
      stdout: """
        Surveys: 2, from 2023-07-01 to 2024-07-01
        Cells: 10 m by 10 m
        Intact: a vegetation value of 65 or more
        Permits with an area wholly off the grids: 2 (CP-9, CP-12)
        Sightings in a row that confirm a change: 1
        Fewest cells in a listed patch: 1

        Zone: River

        category               cells  hectares    west    south    east    north
        unpermitted                0    0.0000
        uncertain                  0    0.0000
        permitted                  6    0.0600  500010  7999980  500040  8000000
        unconfirmed                0    0.0000
        hidden_after_intact        0    0.0000
        hidden_before_cleared      0    0.0000
        never_seen                 0    0.0000
        intact                     2    0.0200  500000  7999980  500010  8000000
        already_cleared            0    0.0000
        total                      8    0.0800
        unpermitted_later          0    0.0000

        patch  category   loss   last_intact  first_cleared  permits  cells  hectares  regrown_cells    west    south    east    north
        1      permitted  first  2023-07-01   2024-07-01     CP-12        6    0.0600              0  500010  7999980  500040  8000000

        unpermitted            cleared, with no permit at any time between the two sightings
        uncertain              cleared, with a permit for only some of that time or part of the cell
        permitted              cleared, with a permit for all of that time
        unconfirmed            cleared when last seen, but too few times in a row to confirm the loss
        hidden_after_intact    seen intact, and hidden from then on
        hidden_before_cleared  hidden at first, then seen cleared, with no confirmed regrowth
        never_seen             hidden in every survey
        intact                 intact in the last survey, with no confirmed loss
        already_cleared        cleared in the first survey, with no confirmed regrowth
        unpermitted_later      counted as permitted or uncertain, but regrew and had an unpermitted loss

        Hidden ground is not counted as clearing. Each cell is counted once, by its first loss.

        """,
      stderr: """
        clearing: warning: permit CP-9 has an area that is wholly off the grids
        clearing: warning: permit CP-12 has an area that is wholly off the grids

        """,
    }
  })
}

test "any permit that's off the grids is in the report's count, and in no table" (_seed: u64)
    with scenarios {
  var case = made_up.any_acceptable_case()
  if not case.permits.is_empty() {
    far = plain_geometry.box(Point { east: 0, north: 500 }, Point { east: 9, north: 509 })
    for _ in 0..Sim.below(30) {
      case.permits.push(Permit { ..case.permits[0], id: "P{Sim.below(16)}", area: far })
    }
  }

  var ids = List<Text>()
  for it in case.permits {
    if plain_geometry.is_off_grid(it.area, case.grid) { ids.push_unique(it.id) }
  }

  listed = ids.first_items(10).join(", ") + if ids.size > 10 { ", ..." } else { "" }
  line = "Permits with an area wholly off the grids: {ids.size} ({listed})"
  with_case(draft_of(case, made_up.any_acceptable_surveys(case)), () => {
    next = "Sightings in a row that confirm a change: {case.confirm_sightings}"
    expect run_command("c").stdout.lines()[3] == if ids.is_empty() { next } else { line }
    for name in ["zones", "patches", "together"] {
      expect not run_command("c --csv {name}").stdout.contains("off the grids")
    }
  })
}
