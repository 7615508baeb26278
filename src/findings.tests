import sim
import ./cases { Case, Zone }
import ./layout { Extents }
import ./made_up { any_case, any_surveys }
import ./patches { Cursor, Kind, Patch }
import ./plain { Survey }
import ./regions { Rows }
import ./sightings { Legend }
import ./subjects { Detail, each_zone }
import ./trimming

fn Finding.unpacked(self) -> plain.Finding {
  var patches = List<(Kind, Patch)>(), cursor = Cursor.new()
  while not cursor.is_at_end(@groups) {
    for section in cursor.advance(@groups, 1, 1 + Sim.below(9)).sections {
      for (_, patch) in section.patches { patches.push((section.kind, patch)) }
    }
  }

  plain.Finding { cells: @cells, tallies: @tallies, patches }
}

// The permits are trimmed, as when a case is loaded. The stripes and their bands are cut anywhere.
fn gathered(take case: Case, surveys: [Survey], subjects: [Subject]) -> List<plain.Finding> {
  for edit permit in case.permits { trimming.trim(edit permit.area) }
  extents = Extents.of(case)
  legends = surveys.map(survey => Legend { intact_from: case.intact_from, no_data: survey.no_data })
  var gatherer = Gatherer.new(subjects), first = 0
  while first < case.grid.rows {
    stripe = Rows { first, end: min(first + 1 + Sim.below(7), case.grid.rows) }
    shares = stripes.scan(
      case,
      extents,
      legends,
      subjects,
      stripe,
      1 + Sim.below(7),
      (source, at, edit into) => {
        into.copy_from(match source {
          :vegetation(survey) => surveys[survey].vegetation[at..at + into.size]
          :cloud(survey) => surveys[survey].cloud[at..at + into.size]
        })
      },
    )

    gatherer.add(shares)
    first = stripe.end
  }

  gatherer.finish().map(finding => finding.unpacked())
}

fn scanned(case: Case, surveys: [Survey], detail: Detail = :patches) -> List<plain.Finding> {
  gathered(case, surveys, each_zone(case, detail))
}

fn scanned_together(case: Case, surveys: [Survey]) -> plain.Finding? {
  gathered(case, surveys, each_zone(case, :totals) + [Subject.together]).get(case.zones.size)
}

test "the findings are the plain version's, wherever the rows are divided" (_seed: u64) {
  case = any_case()
  surveys = any_surveys(case)
  expected = plain.findings_of(case, surveys)
  expect scanned(case, surveys) == expected
  expect scanned(case, surveys, :totals) == expected.map(it => plain.Finding { ..it, patches: [] })
}

test "all the zones together get the plain version's figures, and change no zone's" (_seed: u64) {
  case = any_case()
  surveys = any_surveys(case)
  expected = plain.together_of(case, surveys)
  for detail in Detail.all {
    found = gathered(case, surveys, each_zone(case, detail) + [Subject.together])
    expect found == scanned(case, surveys, detail) + [expected]
  }
}

test "ground that's listed as a second zone isn't counted twice" (_seed: u64) {
  var case = any_case()
  surveys = any_surveys(case)
  before = scanned_together(case, surveys)
  zone = copy sim.one_of(case.zones)
  again = Zone { name: "again", parts: zone.parts[..1 + Sim.below(zone.parts.size)] }
  case.zones.insert(Sim.below(case.zones.size + 1), again)
  expect before is not none and scanned_together(case, surveys) == before
}

test "whatever is under the cloud makes no difference" (_seed: u64) {
  case = any_case()
  var surveys = any_surveys(case)
  before = scanned(case, surveys)
  for edit survey in surveys {
    for at, cloud in survey.cloud {
      if cloud != 0 { survey.vegetation[at] = u8(Sim.below(256)) }
    }
  }

  expect scanned(case, surveys) == before
}

test "a cell that moves into or out of a kind of loss is noticed, though the size adds up" {
  (from, to) = (each(0..4), each(0..category_count))
  var finding = Finding {
    subject: :together,
    cells: 45,
    tallies: [Tally { cells: 5 }; tally_count],
    groups: [],
  }

  recount = Recount { unpermitted: 5, uncertain: 5, permitted: 5, unconfirmed: 5 }
  step = each(-1, 1)
  finding.tallies[from].cells -= step
  finding.tallies[to].cells += step
  expect finding.adds_up(recount) == (from == to)
  expect not Finding { ..finding, cells: 46 }.adds_up(recount)
}
