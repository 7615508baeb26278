// Cases that meet several checks at once.
import server/scenarios { CommandResult, run_command, write_file }
import /src/drafts { header, permit, polygon, write_features, zone }
import /src/main { refusal, with_case }
import ./sketches { box, crs, ridge, ring, river }

test "if the zones and the permits are both at fault, the zones are reported" with scenarios {
  with_case(ridge, () => {
    write_file("c/permits.geojson", "[")
    write_features("zones", [zone(" ", polygon([box(0, 50, 2)]))])
    expect refusal() == "zones.geojson: features[0].properties.name can't be blank"
  })
}

test "evidence that only looks like a fault keeps its figures" with scenarios {
  touching_hole = ring([(25, 0), (28, 8), (22, 8)])
  with_case(river, () => {
    write_file("c/2023-07-01.hdr", header(river.frame, 63))
    write_file("c/2024-07-01.hdr", header(river.frame, 255))
    write_features("zones", river.zones, crs("urn:ogc:def:crs:EPSG::28352"))
    write_features(
      "permits",
      [permit("CP-1", polygon([box(0, 40, 2), touching_hole, box(100, 120, 2)]))],
      crs("EPSG:28352") + `"exceededTransferLimit":false,`,
    )
    expect run_command("c --csv patches") == CommandResult {
      stdout: """
        zone,patch,category,loss,last_intact,first_cleared,permits,cells,hectares,regrown_cells,west,south,east,north
        River,1,uncertain,first,2023-07-01,2024-07-01,CP-1,1,0.0100,0,500020,7999990,500030,8000000
        River,2,permitted,first,2023-07-01,2024-07-01,CP-1,5,0.0500,0,500010,7999980,500040,8000000

        """,
    }
  })
}
