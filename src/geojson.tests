const ring = "[[0,0],[1.5,0,99],[0,2],[0,0]]"
const properties = `{"name":"Ridge","id":17,"from":"1970-01-02","to":"1970-01-31"}`

const feature =
  `{"properties":` + properties + `,"geometry":{"type":"Polygon","coordinates":[` + ring + "]}}"

const sample = `{"type":"FeatureCollection","features":[` + feature + "]}"

const triangle = Polygon {
  rings: [
    [
      Point { east: 0, north: 0 },
      Point { east: 1_500_000, north: 0 },
      Point { east: 0, north: 2_000_000 },
    ],
  ],
}

test "a feature is read as a zone or a permit" {
  expect read_zones(sample) == [Zone { name: "Ridge", parts: [triangle] }]
  expect read_permits(sample)
    == [Permit { id: "17", period: Period { first: 1, last: 30 }, area: triangle }]
  expect read_permits(`{"features":[]}`).is_empty()
}

test "each part of a MultiPolygon is kept" {
  twice = sample.replace(`"Polygon"`, `"MultiPolygon"`).replace("[{ring}]", "[[{ring}],[{ring}]]")
  expect read_zones(twice)[0].parts == [triangle, triangle]
  expect read_permits(twice).map(permit => permit.area) == [triangle, triangle]
}

// Returns the path of the value that's at fault.
fn refusal(from: Str, to: Str) -> Text {
  changed = sample.replace(from, to)
  _ = (read_zones(changed), read_permits(changed)) catch e { return e.path }
  "accepted"
}

test refusal {
  "Polygon", "LineString"        => "features[0].geometry.type"
  ",[0,0]]", ",[0,1]]"           => "features[0].geometry.coordinates[0]"
  "[0,2],", ""                   => "features[0].geometry.coordinates[0]"
  "[{ring}]", "[]"               => "features[0].geometry.coordinates"
  "1.5", "1e9"                   => "features[0].geometry.coordinates[0][1][0]"
  "Ridge", " "                   => "features[0].properties.name"
  feature, "{feature},{feature}" => "features[1].properties.name"
  feature, ""                    => "features"
  "01-31", "02-30"               => "features[0].properties.to"
  "01-31", "01-01"               => "features[0].properties.to"
  `"1970-01-31"`, "null"         => "features[0].properties.to"
  "01-31", "01-02"               => "accepted"
}

test "a permit with two last days is refused" {
  expect read_permits(sample.replace(`"id":17`, `"id":17,"to":"1980-01-01"`)) fails json.Error {
    cause: :duplicate_name,
    ..,
  }
}
