// How the report lays out the settings, all the zones together and each zone.
import server/scenarios { CommandResult, run_command }
import /src/drafts { permit, polygon, write_features, zone }
import /src/main { with_case }
import ./sketches { box, sketch }

test "the report states both settings, and where no lasting clearing was seen" with scenarios {
  pictures: List<Str> = [
    "TTTTTT TTTTTT TTTTTx",
    "xTTTTx TTTTTT TTTTTx",
    "xTxxTT TTTxTT TTTTTT",
    "xTxxTT TTTxTT xTTTTx",
  ]
  draft = sketch(pictures, `"confirm_sightings":2,"list_from_cells":3,`, first_year: 2022)
  with_case(draft, () => {
    write_features("zones", [
      zone("River", polygon([box(0, 50, 3)])),
      zone("Ridge", polygon([box(50, 60, 3)])),
    ])
    expect run_command("c") == CommandResult {
      stdout: """
        Surveys: 4, from 2022-07-01 to 2025-07-01
        Cells: 10 m by 10 m
        Intact: a vegetation value of 65 or more
        Sightings in a row that confirm a change: 2
        Fewest cells in a listed patch: 3

        All 2 zones together

        category               cells  hectares    west    south    east    north
        unpermitted                4    0.0400  500000  7999980  500040  8000000
        uncertain                  0    0.0000
        permitted                  0    0.0000
        unconfirmed                1    0.0100  500000  7999970  500010  7999980
        hidden_after_intact        0    0.0000
        hidden_before_cleared      0    0.0000
        never_seen                 0    0.0000
        intact                    12    0.1200  500000  7999970  500060  8000000
        already_cleared            1    0.0100  500050  7999970  500060  7999980
        total                     18    0.1800
        unpermitted_later          0    0.0000

        Zone: River

        category               cells  hectares    west    south    east    north
        unpermitted                4    0.0400  500000  7999980  500040  8000000
        uncertain                  0    0.0000
        permitted                  0    0.0000
        unconfirmed                1    0.0100  500000  7999970  500010  7999980
        hidden_after_intact        0    0.0000
        hidden_before_cleared      0    0.0000
        never_seen                 0    0.0000
        intact                    10    0.1000  500000  7999970  500050  8000000
        already_cleared            0    0.0000
        total                     15    0.1500
        unpermitted_later          0    0.0000

        patch  category     loss   last_intact  first_cleared  permits  cells  hectares  regrown_cells    west    south    east    north
        2      unpermitted  first  2023-07-01   2024-07-01                  3    0.0300              0  500020  7999980  500040  8000000
        small  unpermitted  first                                           1    0.0100              0  500000  7999990  500010  8000000
        small  unconfirmed  first                                           1    0.0100              0  500000  7999970  500010  7999980

        Zone: Ridge

        category               cells  hectares    west    south    east    north
        unpermitted                0    0.0000
        uncertain                  0    0.0000
        permitted                  0    0.0000
        unconfirmed                0    0.0000
        hidden_after_intact        0    0.0000
        hidden_before_cleared      0    0.0000
        never_seen                 0    0.0000
        intact                     2    0.0200  500050  7999980  500060  8000000
        already_cleared            1    0.0100  500050  7999970  500060  7999980
        total                      3    0.0300
        unpermitted_later          0    0.0000

        No lasting clearing was seen.

        unpermitted            cleared, with no permit at any time between the two sightings
        uncertain              cleared, with a permit for only some of that time or part of the cell
        permitted              cleared, with a permit for all of that time
        unconfirmed            cleared when last seen, but too few times in a row to confirm the loss
        hidden_after_intact    seen intact, and hidden from then on
        hidden_before_cleared  hidden at first, then seen cleared, with no confirmed regrowth
        never_seen             hidden in every survey
        intact                 intact in the last survey, with no confirmed loss
        already_cleared        cleared in the first survey, with no confirmed regrowth
        unpermitted_later      counted as permitted or uncertain, but regrew and had an unpermitted loss

        Hidden ground is not counted as clearing. Each cell is counted once, by its first loss.

        """,
    }
  })
}

test "each zone lists its own part of a patch, and one that was always hidden has none"
    with scenarios {
  var draft = sketch(["TTTTT? TTTTT?", "xxxxT? TxxTT?"])
  draft.zones = [
    zone("Claim", polygon([box(0, 30, 2)])),
    zone("Estate", polygon([box(10, 50, 2)])),
    zone("Range", polygon([box(50, 60, 2)])),
  ]
  draft.permits = [permit("Yolŋu-2023/17", polygon([box(20, 40, 2)]))]
  with_case(draft, () => {
    expect run_command("c").stdout.contains("""
      All 3 zones together

      category               cells  hectares    west    south    east    north
      unpermitted                3    0.0300  500000  7999980  500020  8000000
      uncertain                  0    0.0000
      permitted                  3    0.0300  500020  7999980  500040  8000000
      unconfirmed                0    0.0000
      hidden_after_intact        0    0.0000
      hidden_before_cleared      0    0.0000
      never_seen                 2    0.0200  500050  7999980  500060  8000000
      intact                     4    0.0400  500000  7999980  500050  8000000
      already_cleared            0    0.0000
      total                     12    0.1200
      unpermitted_later          0    0.0000

      Zone: Claim

      category               cells  hectares    west    south    east    north
      unpermitted                3    0.0300  500000  7999980  500020  8000000
      uncertain                  0    0.0000
      permitted                  2    0.0200  500020  7999980  500030  8000000
      unconfirmed                0    0.0000
      hidden_after_intact        0    0.0000
      hidden_before_cleared      0    0.0000
      never_seen                 0    0.0000
      intact                     1    0.0100  500000  7999980  500010  7999990
      already_cleared            0    0.0000
      total                      6    0.0600
      unpermitted_later          0    0.0000

      patch  category     loss   last_intact  first_cleared  permits        cells  hectares  regrown_cells    west    south    east    north
      1      unpermitted  first  2023-07-01   2024-07-01                        3    0.0300              0  500000  7999980  500020  8000000
      2      permitted    first  2023-07-01   2024-07-01     Yolŋu-2023/17      2    0.0200              0  500020  7999980  500030  8000000

      Zone: Estate

      category               cells  hectares    west    south    east    north
      unpermitted                2    0.0200  500010  7999980  500020  8000000
      uncertain                  0    0.0000
      permitted                  3    0.0300  500020  7999980  500040  8000000
      unconfirmed                0    0.0000
      hidden_after_intact        0    0.0000
      hidden_before_cleared      0    0.0000
      never_seen                 0    0.0000
      intact                     3    0.0300  500030  7999980  500050  8000000
      already_cleared            0    0.0000
      total                      8    0.0800
      unpermitted_later          0    0.0000

      patch  category     loss   last_intact  first_cleared  permits        cells  hectares  regrown_cells    west    south    east    north
      1      unpermitted  first  2023-07-01   2024-07-01                        2    0.0200              0  500010  7999980  500020  8000000
      2      permitted    first  2023-07-01   2024-07-01     Yolŋu-2023/17      3    0.0300              0  500020  7999980  500040  8000000

      Zone: Range

      category               cells  hectares    west    south    east    north
      unpermitted                0    0.0000
      uncertain                  0    0.0000
      permitted                  0    0.0000
      unconfirmed                0    0.0000
      hidden_after_intact        0    0.0000
      hidden_before_cleared      0    0.0000
      never_seen                 2    0.0200  500050  7999980  500060  8000000
      intact                     0    0.0000
      already_cleared            0    0.0000
      total                      2    0.0200
      unpermitted_later          0    0.0000

      No clearing was seen.
      """)
  })
}
