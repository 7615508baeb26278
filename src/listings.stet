// Parses case.json, which has a case's settings and lists its surveys.
import json
import time
import ./geojson
import ./history { Needed, max_confirm_sightings }

pub data Listed { date: time.Date, vegetation: Text, cloud: Text }

pub data Listing {
  intact_from: u8,
  confirm_sightings: Needed,
  list_from_cells: Size,
  surveys: List<Listed>,  // Earliest first.
}

const max_list_from_cells = 1_000_000

// A setting is 1 if it's left out. Null isn't taken to mean that.
fn read_setting(document: json.Doc, name: Str, most: Int) -> Int {
  setting = document.root().get(name) else return 1
  if not setting.has_value() {
    fail setting.error("must be a whole number from 1 to {most}")
  }

  setting.int(1, most)
}

pub fn parse(source: [u8]) -> Listing {
  document = json.parse(source)
  document.deny_unknown_names(["intact_from", "confirm_sightings", "list_from_cells", "surveys"])
  var dates = Set<time.Date>()
  surveys = document.at("surveys").list(min_items: 2, f: survey => {
    survey.deny_unknown_names(["date", "vegetation", "cloud"])
    date = geojson.read_date(survey.at("date"))
    if dates.has(date) {
      fail survey.at("date").error("is the date of another survey too")
    }

    dates.add(date)
    Listed { date, vegetation: survey.at("vegetation").text(), cloud: survey.at("cloud").text() }
  })

  intact_from = u8(document.at("intact_from").int(1, 255))
  confirm_sightings = read_setting(document, "confirm_sightings", max_confirm_sightings)
  if confirm_sightings >= surveys.size {
    fail document.at("confirm_sightings")
      .error("must be fewer than the surveys, or no loss could be confirmed")
  }

  Listing {
    intact_from,
    confirm_sightings,
    list_from_cells: read_setting(document, "list_from_cells", max_list_from_cells),
    surveys: surveys.sorted_by(survey => survey.date),
  }
}
