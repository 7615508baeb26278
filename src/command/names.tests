// Zones' names and permits' ids that a terminal or a spreadsheet would treat specially.
import sim
import server/scenarios { CommandResult, run_command }
import /src/drafts { permit, polygon, write_features, zone }
import /src/made_up
import /src/main { with_case }
import /src/written_out { draft_of }
import ./sketches { box, river, sketch }

test "a permit's id can't forge a line of the report" with scenarios {
  with_case(river, () => {
    write_features("permits", [
      permit("A", polygon([box(0, 40, 2)])),
      permit(`B\nZone: C`, polygon([box(50, 60, 2)])),
    ])
    expect run_command("c").stdout.contains(" off the grids: 1 (B\u{fffd}Zone: C)\n")
  })
}

test "a name that a spreadsheet would change is marked, and the rest of its row is quoted"
    with scenarios {
  var draft = sketch(["TTTTTTTT", "xxTxTxxT"], `"list_from_cells":2,`)
  (draft.frame.west, draft.frame.north, draft.frame.cell_width) = (-12.5, 10, 12.5)
  draft.zones = [
    zone("Flats", polygon([[(-12.5, 0), (87.5, 0), (87.5, 10), (-12.5, 10)]])),
    zone("=Ridge", polygon([[(25, 0), (37.5, 0), (37.5, 10), (25, 10)]])),
  ]
  draft.permits = [permit("007", polygon([[(50, 0), (75, 0), (75, 10), (50, 10)]]))]
  with_case(draft, () => {
    expect run_command("c --csv patches").stdout.lines()[1..] == [
      `Flats,1,unpermitted,first,2023-07-01,2024-07-01,,2,0.0250,0,"-12.5","0","12.5","10"`,
      `Flats,3,permitted,first,2023-07-01,2024-07-01,"'007","2","0.0250","0","50","0","75","10"`,
      `Flats,small,unpermitted,first,,,,1,0.0125,0,25,0,37.5,10`,
      `"'=Ridge","small","unpermitted","first","","","","1","0.0125","0","25","0","37.5","10"`,
    ]
  })
}

test "a table with a name such as Yolŋu begins with a byte-order mark" with scenarios {
  with_case(river, () => {
    write_features("zones", [zone(`Yol\u014bu`, polygon([box(0, 40, 2)]))])
    expect run_command("c --csv patches") == CommandResult {
      stdout: """
        \u{feff}zone,patch,category,loss,last_intact,first_cleared,permits,cells,hectares,regrown_cells,west,south,east,north
        Yolŋu,1,unpermitted,first,2023-07-01,2024-07-01,,6,0.0600,0,500010,7999980,500040,8000000

        """,
    }
  })
}

test "the tables with names have a mark exactly if any name or id is outside ASCII" (_seed: u64)
    with scenarios {
  var case = made_up.any_acceptable_case()
  (ending, needs_mark) = sim.one_of<(Str, Bool)>([
    ("~", false),
    ("\u{7f}", false),
    ("\u{80}", true),
    ("é", true),
    ("ŋ", true),
    ("🌳", true),
  ])

  // This may be a permit that's off the grids, or that no table names.
  at = Sim.below(case.zones.size + case.permits.size)
  if at < case.zones.size {
    case.zones[at].name.add(ending)
  } else {
    case.permits[at - case.zones.size].id.add(ending)
  }

  with_case(draft_of(case, made_up.any_acceptable_surveys(case)), () => {
    for name in ["zones", "patches"] {
      table_text = run_command("c --csv {name}").stdout
      expect table_text.starts_with(if needs_mark { "\u{feff}zone," } else { "zone," })
      expect table_text.count("\u{feff}") == Int(needs_mark)
    }

    expect run_command("c --csv together").stdout.starts_with("category,")
    report = run_command("c").stdout
    expect report.starts_with("Surveys: ") and not report.contains("\u{feff}")
  })
}
