// Cases that meet several checks at once.
import server/scenarios { CommandResult, remove_file, run_command, write_file }
import /src/drafts { Draft, header, permit, polygon, write_case, write_features, zone }
import /src/main { refusal, with_case }
import ./sketches { box, crs, ridge, ring, river }

// Each fault, with how its message starts.
table Fault           | reason: Str {
  bad_setting         | "case.json: intact_from must be"
  wrong_size          | "2025-07-01.bil: has 11 bytes"
  out_of_line         | "2024-07-01-cloud.bil: doesn't line up"
  blank_name          | "zones.geojson: features[3].properties.name"
  blank_id            | "permits.geojson: features[4].properties.id"
  zones_in_mercator   | "zones.geojson: is on the map 3785, which is Web Mercator"
  permits_in_mercator | "permits.geojson: is on the map 3857, which is Web Mercator"
  two_maps            | "permits.geojson: is on the map 28353, but"
  grid_named_twice    | "case.json: 2023-07-01.bil is the vegetation of"
  lost_no_data        | "2024-07-01.hdr: has no NODATA line"
  zone_rings          | "zones.geojson: Bend has a ring"
  permit_rings        | "permits.geojson: P4 has a ring"
  zone_off_grids      | "zones.geojson: Wide runs off the grids"
  no_ground           | "permits.geojson: P3 has an area that encloses no ground"
  degrees             | "permits.geojson: P2 has an area off the grids"
}

// Where a file has several faults, the one to report comes last in it.
fn write_ridge_with(faults: [Fault]) {
  var draft = ridge, mask = ridge.frame, zones_map: Str = "28352", permits_map: Str = "28352"
  overlapping = polygon([box(0, 30), box(10, 40)])
  for fault in reverse faults {
    match fault {
      :bad_setting => draft.intact_from = 0
      :wrong_size => draft.surveys[2].cells.vegetation.push(0)
      :out_of_line => mask.west += 1.0
      :blank_name => draft.zones.push(zone(" ", polygon([box(0, 10)])))
      :blank_id => draft.permits.push(permit(" ", polygon([box(0, 10)])))
      :zones_in_mercator => zones_map = "3785"
      :permits_in_mercator => permits_map = "3857"
      :two_maps => permits_map = "28353"
      :grid_named_twice => draft.entries[0].cloud = "2023-07-01.bil"
      :lost_no_data => draft.surveys[1].cells.no_data = none
      :zone_rings => draft.zones.push(zone("Bend", overlapping))
      :permit_rings => draft.permits.push(permit("P4", overlapping))
      :zone_off_grids => draft.zones.push(zone("Wide", polygon([box(0, 90)])))
      :no_ground => draft.permits.push(permit("P3", polygon([box(5, 5)])))
      :degrees => draft.permits.push(permit("P2", polygon([[(131, -18), (132, -18), (132, -17)]])))
    }
  }

  write_case(draft)
  write_file("c/2024-07-01-cloud.hdr", header(mask, none))
  write_features("zones", draft.zones, crs(zones_map))
  write_features("permits", draft.permits, crs(permits_map))
}

test "of several faults, the one that's reported is the first in the table" with scenarios {
  first = each(Fault.all)
  with_case(ridge, () => {
    write_ridge_with(Fault.all[Int(first)..])
    expect refusal().starts_with(first.reason)
  })
}

test "a fault in the zones is reported even if the permits are missing" with scenarios {
  with_case(Draft { ..river, zones: river.zones + river.zones }, () => {
    remove_file("c/permits.geojson")
    expect refusal() == "zones.geojson: features[1].properties.name is the name of another zone too"
  })
}

test "if the zones and the permits are both at fault, the zones are reported" with scenarios {
  with_case(ridge, () => {
    write_file("c/permits.geojson", "[")
    write_features("zones", [zone(" ", polygon([box(0, 50, 2)]))])
    expect refusal() == "zones.geojson: features[0].properties.name can't be blank"
  })
}

test "evidence that only looks like a fault keeps its figures" with scenarios {
  touching_hole = ring([(25, 0), (28, 8), (22, 8)])
  with_case(river, () => {
    write_file("c/2023-07-01.hdr", header(river.frame, 63))
    write_file("c/2024-07-01.hdr", header(river.frame, 255))
    write_features("zones", river.zones, crs("urn:ogc:def:crs:EPSG::28352"))
    write_features(
      "permits",
      [permit("CP-1", polygon([box(0, 40, 2), touching_hole, box(100, 120, 2)]))],
      crs("EPSG:28352") + `"exceededTransferLimit":false,`,
    )
    expect run_command("c --csv patches") == CommandResult {
      stdout: """
        zone,patch,category,loss,last_intact,first_cleared,permits,cells,hectares,regrown_cells,west,south,east,north
        River,1,uncertain,first,2023-07-01,2024-07-01,CP-1,1,0.0100,0,500020,7999990,500030,8000000
        River,2,permitted,first,2023-07-01,2024-07-01,CP-1,5,0.0500,0,500010,7999980,500040,8000000

        """,
    }
  })
}
