// GeoJSON files that say whether they have all of a server's features.
import server/scenarios { run_command }
import /src/drafts { multi_polygon, permit, polygon, write_features }
import /src/main { refusal, with_case }
import ./sketches { box, crs, flats, river }

test "a partial download gives no figures" with scenarios {
  with_case(river, () => {
    permits = [permit("CP-1", polygon([box(0, 20, 2)]))]
    write_features("permits", permits, `"properties":{"exceededTransferLimit":true},`)
    expect refusal()
      == "permits.geojson: properties.exceededTransferLimit is true, so features are missing. "
        + "Download them all, in pages if need be"
  })
}

test "a download with fewer features than it matched gives no figures" with scenarios {
  two_areas = permit("CP-1", multi_polygon([[box(0, 10, 3)], [box(20, 30, 3)]]))
  with_case(flats, () => {
    write_features("permits", [two_areas], `"numberMatched":2,"numberReturned":1,`)
    expect refusal()
      == "permits.geojson: numberMatched is more than the 1 in this file, so features are missing. "
        + "Download them all, in pages if need be"
  })
}

test "a download with all the features that it matched keeps its figures" with scenarios {
  with_case(flats, () => {
    write_features("zones", flats.zones, `"totalFeatures":1,`)
    write_features(
      "permits",
      [permit("CP-1", polygon([box(0, 20, 3)])), permit("CP-2", polygon([box(20, 40, 3)]))],
      `"numberMatched":2,"numberReturned":1,"totalFeatures":"unknown",` + crs("EPSG:28352"),
    )
    expect run_command("c --csv patches").stdout.lines()[1..] == [
      "Flats,1,unpermitted,first,2023-07-01,2024-07-01,,6,0.0600,0,500040,7999970,500060,8000000",
      `Flats,2,permitted,first,2023-07-01,2024-07-01,"CP-1, CP-2",12,0.1200,0,500000,7999970,500040,8000000`,
    ]
  })
}
