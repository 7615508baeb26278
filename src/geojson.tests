import sim

const ring = "[[0,0],[1.5,0,99],[0,2],[0,0]]"
const properties = `{"name":"Ridge","id":17,"from":"1970-01-02","to":"1970-01-31"}`

const feature =
  `{"properties":` + properties + `,"geometry":{"type":"Polygon","coordinates":[` + ring + "]}}"

const sample = `{"type":"FeatureCollection","features":[` + feature + "]}"

const triangle = Polygon {
  rings: [
    [
      Point { east: 0, north: 0 },
      Point { east: 1_500_000, north: 0 },
      Point { east: 0, north: 2_000_000 },
    ],
  ],
}

test "a feature is read as a zone or a permit" {
  expect read_zones(sample).features == [Zone { name: "Ridge", parts: [triangle] }]
  expect read_permits(sample).features
    == [Permit { id: "17", period: Period { first: 1, last: 30 }, area: triangle }]
  expect read_permits(`{"features":[]}`).features.is_empty()
}

test "each part of a MultiPolygon is kept" {
  twice = sample.replace(`"Polygon"`, `"MultiPolygon"`).replace("[{ring}]", "[[{ring}],[{ring}]]")
  expect read_zones(twice).features[0].parts == [triangle, triangle]
  expect read_permits(twice).features.map(permit => permit.area) == [triangle, triangle]
}

// Returns the path of the value that's at fault.
fn refusal(from: Str, to: Str) -> Text {
  changed = sample.replace(from, to)
  _ = (read_zones(changed), read_permits(changed)) catch e { return e.path }
  "accepted"
}

test refusal {
  "Polygon", "LineString"        => "features[0].geometry.type"
  ",[0,0]]", ",[0,1]]"           => "features[0].geometry.coordinates[0]"
  "[0,2],", ""                   => "features[0].geometry.coordinates[0]"
  "[{ring}]", "[]"               => "features[0].geometry.coordinates"
  "1.5", "1e9"                   => "features[0].geometry.coordinates[0][1][0]"
  "Ridge", " "                   => "features[0].properties.name"
  feature, "{feature},{feature}" => "features[1].properties.name"
  feature, ""                    => "features"
  "01-31", "02-30"               => "features[0].properties.to"
  "01-31", "01-01"               => "features[0].properties.to"
  `"1970-01-31"`, "null"         => "features[0].properties.to"
  "01-31", "01-02"               => "accepted"
}

test "a permit with two last days is refused" {
  expect read_permits(sample.replace(`"id":17`, `"id":17,"to":"1980-01-01"`)) fails json.Error {
    cause: :duplicate_name,
    ..,
  }
}

test "an ordinary file is read the quick way" {
  layout = each(",", " ,\r\n\t")
  multi = sample.replace(`"Polygon"`, `"MultiPolygon"`).replace("[{ring}]", "[[{ring}],[{ring}]]")
  source = each(sample, multi).replace(",", layout)
  expect read_quickly(source, zones_in) == zones_in(json.parse(source))
  expect read_quickly(source, permits_in) == permits_in(json.parse(source))
}

const oddities: List<Str> = `-0 1e2 1E+2 -2.5e-7 0.0000005 499999.9999999999 1e9 1e999 100000000 01 1. "1" null [] [0] [0,0] [[0,0]] {} {"a":1,"a":2} ] [ ,`.split(
  ' '
).list()

// A file's zones and permits, or why each was refused.
fn outcome<T: Owned + Equal>(read: fn() -> T fails json.Error) -> (T?, Text) {
  (read() catch e { return (none, "{e.path} {e.reason}") }, "")
}

test "the quick way accepts and refuses what a full parse does" (_seed: u64) {
  var source = copy sim.one_of([
    sample,
    sample.replace(`"Polygon"`, `"MultiPolygon"`).replace("[{ring}]", "[[{ring}],[{ring}]]"),
  ])
  for _ in 0..1 + Sim.below(2) {
    odd = sim.one_of(oddities)
    (from, to) = sim.one_of<(Text, Text)>([
      ("1.5", odd),
      ("99", odd),
      ("[0,2]", odd),
      (ring, odd),
      ("[0,0]", "[0,{odd}]"),
      ("17", odd),
      ("17", "17,\"note\":{odd}"),
      ("17", "17,\"note\":[{odd}]"),
    ])
    source = source.replace(from, to)
  }

  expect outcome(() => read_zones(source)) == outcome(() => zones_in(json.parse(source)))
  expect outcome(() => read_permits(source)) == outcome(() => permits_in(json.parse(source)))
}

// An object among the feature's properties keeps a file from being read the quick way.
test "either file is refused exactly if its top says that it's partial, however it's read" {
  value = each("true", "false", "null", "1", `"true"`, "[true]")
  mark = `"exceededTransferLimit":` + value
  (from, to, is_at_top) = each<(Text, Text, Bool)>(
    (`"features"`, mark + `,"features"`, true),
    ("}}]", "}}],{mark}", true),
    (`"features"`, `"properties":{` + mark + `},"features"`, true),
    (`"features"`, `"exceededTransferLimit":false,"properties":{` + mark + `},"features"`, true),
    (`"features"`, mark + `,"properties":{"exceededTransferLimit":false},"features"`, true),
    (`"features"`, mark + `,"properties":null,"features"`, true),
    (`"features"`, `"other":{` + mark + `},"features"`, false),
    (`"id"`, mark + `,"id"`, false),
  )
  source = sample.replace(from, to).replace("17", each("17", `17,"note":{}`))
  if is_at_top and value == "true" {
    for reason in [outcome(() => read_zones(source)).1, outcome(() => read_permits(source)).1] {
      expect reason.contains("exceededTransferLimit is true")
    }
  } else {
    expect read_zones(source) == read_zones(sample) and read_permits(source) == read_permits(sample)
  }
}

// Ways to write a value about the size of `number`, each with the number that it is, if it's one.
fn written_totals(number: Int) -> List<(Text, F64?)> {
  [
    ("{number}", F64(number)),
    ("{number}.0", F64(number)),
    ("{10 * number}e-1", F64(number)),
    ("{number}.5", F64(number) + 0.5),
    ("-{number}", -F64(number)),
    ("100000000000000000000", 1e20),
    ("1e999", F64.infinity()),
    ("-1e999", -F64.infinity()),
    ("\"{number}\"", none),
    ("[{number}]", none),
    (`"unknown"`, none),
    ("null", none),
  ]
}

test "either file is refused exactly if a total at its top is more than its features" (_seed: u64) {
  multi = feature.replace(`"Polygon"`, `"MultiPolygon"`).replace("[{ring}]", "[[{ring}],[{ring}]]")
  features = List.filled_by(1 + Sim.below(3), at => {
    sim.one_of([feature, multi]).replace("Ridge", "Ridge {at}")
  })

  whole = sample
    .replace(feature, features.join(","))
    .replace("17", sim.one_of<Str>(["17", `17,"note":{}`, `17,"numberMatched":9`]))
  var source = copy whole, is_partial = false
  for name in ["numberMatched", "totalFeatures", "numberReturned"] {
    (value, number) = copy sim.one_of(written_totals(features.size - 1 + Sim.below(3)))
    member = "\"{name}\":{value}"
    match Sim.below(3) {
      0 => source.insert(1, "{member},")
      1 => source.insert(source.size - 1, ",{member}")
      else => {
        source.insert(1, "\"about {name}\":\{{member}},")
        continue
      }
    }

    if name != "numberReturned" and number is some(total) and total > F64(features.size) {
      is_partial = true
    }
  }

  if is_partial {
    for reason in [outcome(() => read_zones(source)).1, outcome(() => read_permits(source)).1] {
      expect reason.contains("is more than the {features.size} in this file")
    }
  } else {
    expect read_zones(source) == read_zones(whole) and read_permits(source) == read_permits(whole)
  }
}

test "a download of none of the permits isn't taken to mean that there are none" {
  expect read_permits(`{"totalFeatures":0,"features":[]}`).features.is_empty()
  expect read_permits(`{"totalFeatures":1,"features":[]}`) fails json.Error {
    path: "totalFeatures",
    ..,
  }
}
