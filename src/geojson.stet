// Reads zones and permits from GeoJSON, whose coordinates are metres on the same map as the grids.
import json { Node }
import time
import ./cases { Permit, Zone }
import ./grid { Coordinate, Point }
import ./permits { Period }
import ./polygons { Polygon }

fn read_coordinate(node: Node) -> Coordinate {
  grid.from_metres(node.float()) else fail node.error("is off the map")
}

fn read_ring(node: Node) -> List<Point> {
  var points = node.list(min_items: 4, f: position => {
    Point { east: read_coordinate(position.item(0)), north: read_coordinate(position.item(1)) }
  })

  if points.pop() != points.first() { fail node.error("must end where it starts") }
  points
}

fn read_polygon(node: Node) -> Polygon { Polygon { rings: node.list(min_items: 1, f: read_ring) } }

fn read_parts(feature: Node) -> List<Polygon> {
  geometry = feature.at("geometry")
  match geometry.at("type").text() {
    "Polygon" => [read_polygon(geometry.at("coordinates"))]
    "MultiPolygon" => geometry.at("coordinates").list(min_items: 1, f: read_polygon)
    else => fail geometry.at("type").error("must be Polygon or MultiPolygon")
  }
}

// Mapping programs often write an id as a number.
fn read_label(node: Node) -> Text {
  if node.as_text() is none and node.as_int() is some(number) { return "{number}" }
  label = node.text()
  if label.is_blank() { fail node.error("can't be blank") }
  label
}

pub fn read_date(node: Node) -> time.Date {
  time.Date.parse(node.text()) else fail node.error("must be a date, such as 2024-03-31")
}

pub fn read_zones(source: [u8]) -> List<Zone> {
  var names = Set<Text>()
  document = json.parse(source)
  document.at("features").list(min_items: 1, f: feature => {
    label = feature.at("properties").at("name")
    name = read_label(label)
    if names.has(name) { fail label.error("is the name of another zone too") }
    names.add(name)
    Zone { name, parts: read_parts(feature) }
  })
}

pub fn read_permits(source: [u8]) -> List<Permit> {
  var all = List<Permit>()
  document = json.parse(source)
  for feature in document.at("features").items() {
    properties = feature.at("properties")
    id = read_label(properties.at("id"))
    (from, to) = (read_date(properties.at("from")), read_date(properties.at("to")))
    if to < from {
      fail properties.at("to").error("is before the permit's first day")
    }

    period = Period { first: from.day_number(), last: to.day_number() }
    for area in read_parts(feature) { all.push(Permit { id, period, area }) }
  }

  all
}
