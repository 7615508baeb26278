// The maps that the GeoJSON files declare.
import sim
import server/scenarios { run_command }
import /src/drafts { permit, polygon, write_features }
import /src/main { refusal, with_case }
import ./sketches { box, crs, flats, river }

test "zones and permits on two maps give no figures" with scenarios {
  with_case(river, () => {
    write_features("zones", river.zones, crs("urn:ogc:def:crs:EPSG::28352"))
    write_features("permits", [permit("CP-1", polygon([box(0, 20, 2)]))], crs("EPSG:28353"))
    expect refusal()
      == "permits.geojson: is on the map EPSG:28353, but zones.geojson is on "
        + "urn:ogc:def:crs:EPSG::28352. Export both on the grids' map"
  })
}

// Ways to fill in a file's crs, each with the map that it names, if it names one.
fn declared_maps() -> List<(Text, Int?)> {
  [
    (crs("EPSG:28352"), 1),
    (crs("urn:ogc:def:crs:EPSG::28352"), 1),
    (crs("28352"), 1),
    (crs(`EPSG\u003a28352`), 1),
    (crs("EPSG:28353"), 2),
    (crs("EPSG:8352"), 3),
    (crs("EPSG:28352:"), 4),
    (crs("GDA94 / MGA zone 52"), 5),
    ("", none),
    (`"crs":null,`, none),
    (`"crs":"EPSG:4326",`, none),
    (`"crs":{"name":"EPSG:4326"},`, none),
    (`"crs":{"properties":{"name":4326}},`, none),
    (`"crs":{"type":"link","properties":{"href":"a.prj"}},`, none),
  ]
}

test "a case is refused for its maps exactly if the files name different ones" (_seed: u64)
    with scenarios {
  (zones_crs, zones_map) = copy sim.one_of(declared_maps())
  (permits_crs, permits_map) = copy sim.one_of(declared_maps())
  differ = zones_map is not none and permits_map is not none and zones_map != permits_map

  // The maps are the fault to mend, even if there are no permits, or none on the grids.
  west = if differ { sim.one_of([0, 500]) } else { 0 }
  permits = List.filled(Sim.below(2), permit("CP-1", polygon([box(west, west + 20, 2)])))
  with_case(river, () => {
    write_features("permits", permits)
    before = run_command("c")
    write_features("zones", river.zones, zones_crs)
    write_features("permits", permits, permits_crs)
    if differ {
      expect refusal().starts_with("permits.geojson: is on the map ")
    } else {
      expect run_command("c") == before
    }
  })
}

test "zones that are declared to be in Web Mercator give no figures" with scenarios {
  with_case(flats, () => {
    write_features("zones", flats.zones, crs("urn:ogc:def:crs:EPSG::3857"))
    write_features("permits", [permit("CP-1", polygon([box(0, 20, 3)]))])
    expect refusal()
      == "zones.geojson: is on the map urn:ogc:def:crs:EPSG::3857, which is Web Mercator and "
        + "overstates areas. Reproject the whole case, such as to its UTM zone"
  })
}

test "either file is refused exactly if it names Web Mercator, whatever the other names"
    with scenarios {
  mercators: List<Text> = ["3857", "3785", "900913", "102100", "102113"]
  code = each(mercators + ["28352", "13857", "38570", "3857:1", "3857:"])
  name = each("", "EPSG:", "urn:ogc:def:crs:EPSG:6.18:3:") + code
  with_case(river, () => {
    before = run_command("c")
    for (zones_crs, permits_crs, file) in [
      (crs(name), crs(name), "zones"),
      (crs(name), "", "zones"),
      ("", crs(name), "permits"),
      (crs(name), crs("EPSG:28353"), "zones"),
      (crs("EPSG:28353"), crs(name), "permits"),
    ] {
      write_features("zones", river.zones, zones_crs)
      write_features("permits", [], permits_crs)
      if mercators.has(code) {
        expect refusal().starts_with("{file}.geojson: is on the map {name}, which is Web Mercator")
      } else if (zones_crs + permits_crs).contains("28353") {
        expect refusal().ends_with("Export both on the grids' map")
      } else {
        expect run_command("c") == before
      }
    }
  })
}
