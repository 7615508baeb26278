Surveys: 3, from 2023-07-01 to 2025-07-01
Cells: 30 m by 30 m
Intact: a vegetation value of 30 or more
Sightings in a row that confirm a change: 1
Fewest cells in a listed patch: 1

All 2 zones together

category               cells  hectares    west    south    east    north
unpermitted               14    1.2600  500180  7999850  500480  8000000
uncertain                  6    0.5400  500090  7999850  500180  7999910
permitted                 10    0.9000  500030  7999940  500180  8000000
unconfirmed                0    0.0000
hidden_after_intact        6    0.5400  500510  7999820  500600  7999880
hidden_before_cleared      2    0.1800  500510  7999940  500540  8000000
never_seen                 2    0.1800  500480  7999940  500510  8000000
intact                    76    6.8400  500000  7999820  500600  8000000
already_cleared            4    0.3600  500000  7999820  500060  7999880
total                    120   10.8000
unpermitted_later          0    0.0000

Zone: River flats

category               cells  hectares    west    south    east    north
unpermitted                6    0.5400  500180  7999940  500270  8000000
uncertain                  6    0.5400  500090  7999850  500180  7999910
permitted                 10    0.9000  500030  7999940  500180  8000000
unconfirmed                0    0.0000
hidden_after_intact        0    0.0000
hidden_before_cleared      0    0.0000
never_seen                 0    0.0000
intact                    34    3.0600  500000  7999820  500300  8000000
already_cleared            4    0.3600  500000  7999820  500060  7999880
total                     60    5.4000
unpermitted_later          0    0.0000

patch  category     loss   last_intact  first_cleared  permits       cells  hectares  regrown_cells    west    south    east    north
1      unpermitted  first  2023-07-01   2024-07-01                       6    0.5400              0  500180  7999940  500270  8000000
2      permitted    first  2023-07-01   2024-07-01     CP-17, CP-42     10    0.9000              0  500030  7999940  500180  8000000
3      uncertain    first  2024-07-01   2025-07-01     CP-42             6    0.5400              0  500090  7999850  500180  7999910

Zone: Stone country

category               cells  hectares    west    south    east    north
unpermitted                8    0.7200  500360  7999850  500480  7999910
uncertain                  0    0.0000
permitted                  0    0.0000
unconfirmed                0    0.0000
hidden_after_intact        6    0.5400  500510  7999820  500600  7999880
hidden_before_cleared      2    0.1800  500510  7999940  500540  8000000
never_seen                 2    0.1800  500480  7999940  500510  8000000
intact                    42    3.7800  500300  7999820  500600  8000000
already_cleared            0    0.0000
total                     60    5.4000
unpermitted_later          0    0.0000

patch  category     loss   last_intact  first_cleared  permits  cells  hectares  regrown_cells    west    south    east    north
1      unpermitted  first  2023-07-01   2025-07-01                  7    0.6300              0  500360  7999850  500480  7999910
2      unpermitted  first  2024-07-01   2025-07-01                  1    0.0900              0  500450  7999850  500480  7999880

unpermitted            cleared, with no permit at any time between the two sightings
uncertain              cleared, with a permit for only some of that time or part of the cell
permitted              cleared, with a permit for all of that time
unconfirmed            cleared when last seen, but too few times in a row to confirm the loss
hidden_after_intact    seen intact, and hidden from then on
hidden_before_cleared  hidden at first, then seen cleared, with no confirmed regrowth
never_seen             hidden in every survey
intact                 intact in the last survey, with no confirmed loss
already_cleared        cleared in the first survey, with no confirmed regrowth
unpermitted_later      counted as permitted or uncertain, but regrew and had an unpermitted loss

Hidden ground is not counted as clearing. Each cell is counted once, by its first loss.
