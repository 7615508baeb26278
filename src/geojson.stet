// Reads zones and permits from GeoJSON, whose coordinates are metres on the same map as the grids.
import json { Node }
import parallel
import time
import ./cases { Permit, Zone }
import ./coordinates
import ./grid { Coordinate, Point }
import ./permits { Period }
import ./polygons { Polygon }

// A file's features, and the name of the map that it says they're on, if it gives one.
pub data Layer<T> { map_name: Text?, features: List<T> }

fn read_coordinate(node: Node) -> Coordinate {
  grid.from_metres(node.float()) else fail node.error("is off the map")
}

fn read_ring(node: Node) -> List<Point> {
  var points = node.list(min_items: 4, f: position => {
    Point { east: read_coordinate(position.item(0)), north: read_coordinate(position.item(1)) }
  })

  if points.pop() != points.first() { fail node.error("must end where it starts") }
  points
}

fn read_polygon(node: Node) -> Polygon { Polygon { rings: node.list(min_items: 1, f: read_ring) } }

// Returns none unless the coordinates were left unparsed, and there's nothing unusual about them.
fn read_parts_quickly(feature: Node) -> List<Polygon>? {
  geometry = feature.at("geometry")
  node = geometry.at("coordinates")
  if node.value() is not :raw { return none }
  raw = node.raw() catch _ { return none }
  match try geometry.at("type").as_text() {
    "Polygon" => [try coordinates.polygon(raw.text())]
    "MultiPolygon" => coordinates.multi_polygon(raw.text())
    else => none
  }
}

fn read_parts(feature: Node) -> List<Polygon> {
  geometry = feature.at("geometry")
  match geometry.at("type").text() {
    "Polygon" => [read_polygon(geometry.at("coordinates"))]
    "MultiPolygon" => geometry.at("coordinates").list(min_items: 1, f: read_polygon)
    else => fail geometry.at("type").error("must be Polygon or MultiPolygon")
  }
}

// Mapping programs often write an id as a number.
fn read_label(node: Node) -> Text {
  if node.as_text() is none and node.as_int() is some(number) { return "{number}" }
  label = node.text()
  if label.is_blank() { fail node.error("can't be blank") }
  label
}

pub fn read_date(node: Node) -> time.Date {
  time.Date.parse(node.text()) else fail node.error("must be a date, such as 2024-03-31")
}

fn is_more_than(node: Node, count: Size) -> Bool {
  node.value() is :number(written)
    and json.Number.of(written) is some(number)
    and number.compare(json.Number.from_int(count)) == 1
}

// An ArcGIS server marks a file that has only some of the features, and a WFS gives their total.
fn check_complete(document: json.Doc) {
  for holder in [document.root(), document.at("properties")] {
    mark = holder.at("exceededTransferLimit")
    if mark.as_bool() == true {
      fail mark.error("is true, so features are missing. Download them all, in pages if need be")
    }
  }

  count = document.at("features").items().count()
  for total in [document.at("numberMatched"), document.at("totalFeatures")] {
    if is_more_than(total, count) {
      fail total.error(
        "is more than the {count} in this file, so features are missing. Download them all, in pages if need be"
      )
    }
  }
}

fn map_name(document: json.Doc) -> Text? {
  try document.at("crs").at("properties").at("name").as_text()
}

// EPSG:28352 and urn:ogc:def:crs:EPSG::28352 are one map, so only a name's end counts.
fn map_code(name: Str) -> Str { name.cut_last(':').1 else name }

pub fn is_same_map(name: Str, other: Str) -> Bool { map_code(name) == map_code(other) }

pub fn is_web_mercator(name: Str) -> Bool {
  map_code(name) is "3857" | "3785" | "900913" | "102100" | "102113"
}

// For each feature, returns what `read_properties` makes of its properties, and its polygons.
fn features_in<T: Owned>(
  document: json.Doc,
  min_features: Size,
  read_properties: fn(Node) -> T fails json.Error,
) -> List<(T, List<Polygon>)> {
  check_complete(document)
  features = document.at("features").list(min_items: min_features, f: feature => feature)

  // This runs on all cores and reports nothing, so that faults are still found in order afterward.
  quickly_read = parallel.map(features, read_parts_quickly)
  var found = List<(T, List<Polygon>)>()
  for at, parts in take quickly_read {
    found.push(
      (read_properties(features[at].at("properties")), parts else read_parts(features[at]))
    )
  }

  found
}

fn zones_in(document: json.Doc) -> Layer<Zone> {
  var names = Set<Text>(), zones = List<Zone>()
  features = features_in(document, 1, properties => {
    name = read_label(properties.at("name"))
    if names.has(name) {
      fail properties.at("name").error("is the name of another zone too")
    }

    names.add(name)
    name
  })

  for (name, parts) in take features { zones.push(Zone { name, parts }) }
  Layer { map_name: map_name(document), features: zones }
}

fn read_period(properties: Node) -> Period {
  (from, to) = (read_date(properties.at("from")), read_date(properties.at("to")))
  if to < from {
    fail properties.at("to").error("is before the permit's first day")
  }

  Period { first: from.day_number(), last: to.day_number() }
}

fn permits_in(document: json.Doc) -> Layer<Permit> {
  var all = List<Permit>()
  features = features_in(document, 0, properties => {
    (read_label(properties.at("id")), read_period(properties))
  })

  for ((id, period), parts) in take features {
    for area in take parts { all.push(Permit { id, period, area }) }
  }

  Layer { map_name: map_name(document), features: all }
}

// An unparsed object hasn't been checked for repeated names.
fn has_unparsed_object(node: Node) -> Bool {
  match node.value() {
    :raw => node.raw().text().has('{')
    :list(items) => items.any(item => has_unparsed_object(item))
    :object(members) => members.list().any(member => has_unparsed_object(member.value))
    else => false
  }
}

// A node for every number takes most of the time and memory, so this stops at a feature's
// coordinates, which are then parsed directly. It returns none if anything is unusual or wrong.
fn read_quickly<T: Owned>(source: [u8], read: fn(json.Doc) -> T fails json.Error) -> T? {
  {
    document = json.parse_with(source, json.Options { max_depth: 4, keep_deeper_raw: true })
    if has_unparsed_object(document.root()) { return none }
    read(document)
  } catch _ {
    return none
  }
}

pub fn read_zones(source: [u8]) -> Layer<Zone> {
  read_quickly(source, zones_in) else zones_in(json.parse(source))
}

pub fn read_permits(source: [u8]) -> Layer<Permit> {
  read_quickly(source, permits_in) else permits_in(json.parse(source))
}
