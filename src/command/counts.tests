// Each zone's categories and patches.
import server/scenarios { CommandResult, run_command, write_file }
import /src/drafts { Draft, feature, permit, polygon, write_features, zone }
import /src/made_up
import /src/main { rows_of, with_case }
import /src/plain
import /src/written_out { draft_of }
import ./sketches { box, ridge, sketch }

test "every category is counted and bounded" with scenarios {
  with_case(ridge, () => {
    expect run_command("c --csv zones") == CommandResult {
      stdout: """
        zone,category,cells,hectares,west,south,east,north
        Ridge,unpermitted,3,0.0300,500020,7999980,500050,8000000
        Ridge,uncertain,1,0.0100,500010,7999990,500020,8000000
        Ridge,permitted,1,0.0100,500000,7999990,500010,8000000
        Ridge,unconfirmed,0,0.0000,,,,
        Ridge,hidden_after_intact,1,0.0100,500000,7999980,500010,7999990
        Ridge,hidden_before_cleared,1,0.0100,500010,7999980,500020,7999990
        Ridge,never_seen,1,0.0100,500020,7999980,500030,7999990
        Ridge,intact,1,0.0100,500040,7999990,500050,8000000
        Ridge,already_cleared,1,0.0100,500030,7999980,500040,7999990
        Ridge,total,10,0.1000,,,,
        Ridge,unpermitted_later,0,0.0000,,,,

        """,
    }
  })
}

test "every patch is dated, though the surveys are listed out of order" with scenarios {
  entries = ridge.entries[2..] + ridge.entries[..2]
  with_case(Draft { ..ridge, entries }, () => {
    expect run_command("c --csv patches").stdout.lines()[1..] == [
      "Ridge,1,unpermitted,first,2023-07-01,2024-07-01,,3,0.0300,1,500020,7999980,500050,8000000",
      "Ridge,2,permitted,first,2023-07-01,2024-07-01,P1,1,0.0100,0,500000,7999990,500010,8000000",
      "Ridge,3,uncertain,first,2023-07-01,2025-07-01,P1,1,0.0100,0,500010,7999990,500020,8000000",
    ]
    expect run_command("c").stdout.starts_with("Surveys: 3, from 2023-07-01 to 2025-07-01\n")
  })
}

test "with no permits at all, every loss is unpermitted" with scenarios {
  with_case(ridge, () => {
    write_file("c/permits.geojson", `{"features":[]}`)
    expect run_command("c --csv zones").stdout.contains("Ridge,unpermitted,5,")
  })
}

test "permits cover a loss only if they leave no day out, with one mask for every survey"
    with scenarios {
  with_heights = `{"type":"Polygon","coordinates":[[[500000,7999990,12.5],[500040,7999990,12.5],`
    + "[500040,8e6,12.5],[500000,8e6,12.5],[500000,7999990,12.5]]]}"
  var draft = sketch(["TTTTTTT", "xTxTxTT", "xTxTxTx"])
  for edit entry in draft.entries { entry.cloud = "2023-07-01-cloud.bil" }
  draft.zones = [
    feature(`"name":"River","source":{"sheet":4}`, with_heights),
    zone("Ridge", polygon([box(40, 70)])),
  ]
  draft.permits = [
    permit("CP-1", polygon([box(0, 30)]), "2023-07-01", "2024-02-28"),
    permit("CP-2", polygon([box(0, 10)]), "2024-02-29", "2024-07-01"),
    permit("CP-3", polygon([box(20, 30)]), "2024-03-01", "2024-07-01"),
    permit("CP-4", polygon([box(40, 70)]), "2024-07-02", "9999-12-31"),
  ]
  with_case(draft, () => {
    expect run_command("c --csv patches").stdout.lines()[1..] == [
      `River,1,uncertain,first,2023-07-01,2024-07-01,"CP-1, CP-3",1,0.0100,0,500020,7999990,500030,8000000`,
      `River,2,permitted,first,2023-07-01,2024-07-01,"CP-1, CP-2",1,0.0100,0,500000,7999990,500010,8000000`,
      "Ridge,1,unpermitted,first,2023-07-01,2024-07-01,,1,0.0100,0,500040,7999990,500050,8000000",
      "Ridge,2,uncertain,first,2024-07-01,2025-07-01,CP-4,1,0.0100,0,500060,7999990,500070,8000000",
    ]
  })
}

test "patches that are small in their zone are summed, and the rest keep their numbers"
    with scenarios {
  pictures: List<Str> = [
    "TTTTTTTT TTTTTTTT", "xTxxTxTT TTTTTTTT", "TTxxTTxx TTTTTTTx", "xTxxTTxx TTTTTTTx",
  ]
  with_case(sketch(pictures, `"list_from_cells":2,`, first_year: 2022), () => {
    write_features("zones", [
      zone("River", polygon([box(0, 70, 2)])),
      zone("Ridge", polygon([box(70, 80, 2)])),
    ])
    expect run_command("c --csv patches").stdout.lines()[1..] == [
      "River,2,unpermitted,first,2022-07-01,2023-07-01,,2,0.0200,0,500020,7999990,500040,8000000",
      "River,small,unpermitted,first,,,,3,0.0300,2,500000,7999990,500070,8000000",
      "River,small,unpermitted,repeat,,,,1,0.0100,0,500000,7999990,500010,8000000",
      "Ridge,1,unpermitted,first,2023-07-01,2024-07-01,,2,0.0200,0,500070,7999980,500080,8000000",
    ]
  })
}

test "from the files to the tables, any case gets the plain version's figures" (_seed: u64)
    with scenarios {
  case = made_up.any_acceptable_case()
  surveys = made_up.any_acceptable_surveys(case)
  expected = plain.findings_of(case, surveys)
  with_case(draft_of(case, surveys), () => {
    (zones, patches) = (run_command("c --csv zones"), run_command("c --csv patches"))
    expect zones.exit_code == 0 and patches.exit_code == 0
    expect rows_of(zones.stdout) == written_out.zone_lines(case, expected)
    expect rows_of(patches.stdout) == written_out.patch_lines(case, expected)
  })
}

test "a small zone on cleared ground isn't reported as free of clearing" with scenarios {
  with_case(ridge, () => {
    write_features("zones", [zone("Spring", polygon([box(31, 34, 2)]))])
    result = run_command("c")
    expect not result.stdout.contains("No clearing was seen.")
    expect result.stdout.contains(
      "\nNo cell has its centre in this zone, so nothing was counted.\n"
    )
    expect result.exit_code == 0
    expect result.stderr
      == "clearing: warning: zone Spring has no cell's centre in it, so nothing was counted\n"
  })
}

test "any zone is either examined, or is said not to have been" (_seed: u64) with scenarios {
  case = made_up.any_acceptable_case()
  surveys = made_up.any_acceptable_surveys(case)
  expected = plain.findings_of(case, surveys)
  with_case(draft_of(case, surveys), () => {
    report = run_command("c")
    sections = report.stdout.split_text("\nZone: ").list()[1..]
    expect sections.size == expected.size
    for at, finding in expected {
      has_no_loss = finding.cells > 0 and finding.patches.is_empty()
      expect sections[at].contains("No clearing was seen.")
        == (has_no_loss and case.confirm_sightings == 1)
      expect sections[at].contains("No lasting clearing was seen.")
        == (has_no_loss and case.confirm_sightings > 1)
      expect sections[at].contains("nothing was counted") == (finding.cells == 0)
      expect report.stderr.contains(case.zones[at].name) == (finding.cells == 0)
    }

    for name in ["zones", "patches", "together"] {
      expect run_command("c --csv {name}").stderr == report.stderr
    }
  })
}
