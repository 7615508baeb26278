// Losses and regrowth that take several sightings in a row to confirm.
import server/scenarios { CommandResult, run_command }
import /src/drafts { permit, polygon, write_features }
import /src/main { with_case }
import ./sketches { box, sketch }

test "with two sightings needed, dips, green years and cloud each have their category"
    with scenarios {
  pictures: List<Str> = ["TTTTTx?Txx?", "TxxTTxxxTx?", "xT?TxTTTTx?", "xT?T?xx?xx?", "xTxx-xx?xT?"]
  with_case(sketch(pictures, `"confirm_sightings":2,`, first_year: 2019), () => {
    expect run_command("c --csv zones") == CommandResult {
      stdout: """
        zone,category,cells,hectares,west,south,east,north
        River,unpermitted,3,0.0300,500000,7999990,500090,8000000
        River,uncertain,0,0.0000,,,,
        River,permitted,0,0.0000,,,,
        River,unconfirmed,2,0.0200,500030,7999990,500050,8000000
        River,hidden_after_intact,1,0.0100,500070,7999990,500080,8000000
        River,hidden_before_cleared,1,0.0100,500060,7999990,500070,8000000
        River,never_seen,1,0.0100,500100,7999990,500110,8000000
        River,intact,1,0.0100,500010,7999990,500020,8000000
        River,already_cleared,2,0.0200,500050,7999990,500100,8000000
        River,total,11,0.1100,,,,
        River,unpermitted_later,0,0.0000,,,,

        """,
    }

    expect run_command("c --csv patches").stdout.lines()[1..] == [
      "River,1,unpermitted,first,2019-07-01,2020-07-01,,1,0.0100,0,500020,7999990,500030,8000000",
      "River,2,unpermitted,first,2020-07-01,2021-07-01,,1,0.0100,0,500000,7999990,500010,8000000",
      "River,3,unconfirmed,first,2020-07-01,2021-07-01,,1,0.0100,0,500040,7999990,500050,8000000",
      "River,4,unpermitted,first,2021-07-01,2022-07-01,,1,0.0100,0,500080,7999990,500090,8000000",
      "River,5,unconfirmed,first,2022-07-01,2023-07-01,,1,0.0100,0,500030,7999990,500040,8000000",
    ]
  })
}

test "permits are judged between a loss's dates, however late it's confirmed" with scenarios {
  pictures: List<Str> = [
    "TTTTTTTTT", "xTxTxTTTx", "TTxTxTTTx", "TT?TTTTTx", "xT?TxTTTT", "xT?TxTxTT", "xTxTxTxTx",
  ]
  with_case(sketch(pictures, `"confirm_sightings":3,`, first_year: 2019), () => {
    write_features("permits", [
      permit("CP-1", polygon([box(0, 30)]), "2019-07-01", "2020-07-01"),
      permit("CP-2", polygon([box(40, 50)]), "2022-07-01", "2022-12-31"),
      permit("CP-3", polygon([box(60, 70)]), "2023-01-01", "2026-01-01"),
    ])
    expect run_command("c --csv patches").stdout.lines()[1..] == [
      "River,1,unpermitted,first,2019-07-01,2020-07-01,,1,0.0100,0,500080,7999990,500090,8000000",
      "River,2,permitted,first,2019-07-01,2020-07-01,CP-1,1,0.0100,0,500020,7999990,500030,8000000",
      "River,3,unpermitted,first,2022-07-01,2023-07-01,,1,0.0100,0,500000,7999990,500010,8000000",
      "River,4,uncertain,first,2022-07-01,2023-07-01,CP-2,1,0.0100,0,500040,7999990,500050,8000000",
      "River,5,unconfirmed,first,2023-07-01,2024-07-01,CP-3,1,0.0100,0,500060,7999990,500070,8000000",
    ]
  })
}

test "lawful clearing that regrows and is cleared unlawfully is counted once more" with scenarios {
  pictures = "TTTTT xxxxx xxxxx TTTTT TxTTT xxTxx xxTxx TxTxx TxTxx xxTxx xxxxx".split(' ').list()
  with_case(sketch(pictures, `"confirm_sightings":2,`, first_year: 2015), () => {
    write_features("permits", [permit("CP-1", polygon([box(0, 35)]), "2015-01-01", "2016-12-31")])
    expect run_command("c --csv zones").stdout.lines()[1..] == [
      "River,unpermitted,1,0.0100,500040,7999990,500050,8000000",
      "River,uncertain,1,0.0100,500030,7999990,500040,8000000",
      "River,permitted,3,0.0300,500000,7999990,500030,8000000",
      "River,unconfirmed,0,0.0000,,,,",
      "River,hidden_after_intact,0,0.0000,,,,",
      "River,hidden_before_cleared,0,0.0000,,,,",
      "River,never_seen,0,0.0000,,,,",
      "River,intact,0,0.0000,,,,",
      "River,already_cleared,0,0.0000,,,,",
      "River,total,5,0.0500,,,,",
      "River,unpermitted_later,2,0.0200,500000,7999990,500040,8000000",
    ]
    expect run_command("c --csv patches").stdout.lines()[1..] == [
      "River,1,unpermitted,first,2015-07-01,2016-07-01,,1,0.0100,1,500040,7999990,500050,8000000",
      "River,2,uncertain,first,2015-07-01,2016-07-01,CP-1,1,0.0100,1,500030,7999990,500040,8000000",
      "River,3,permitted,first,2015-07-01,2016-07-01,CP-1,3,0.0300,2,500000,7999990,500030,8000000",
      "River,4,unpermitted,repeat,2019-07-01,2020-07-01,,1,0.0100,1,500000,7999990,500010,8000000",
      "River,5,unpermitted,repeat,2019-07-01,2020-07-01,,2,0.0200,0,500030,7999990,500050,8000000",
      "River,6,unpermitted,repeat,2023-07-01,2024-07-01,,1,0.0100,0,500000,7999990,500010,8000000",
      "River,7,unconfirmed,repeat,2024-07-01,2025-07-01,,1,0.0100,0,500020,7999990,500030,8000000",
    ]
  })
}
