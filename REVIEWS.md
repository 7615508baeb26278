# Reviews

## 2027-01-07: independent review

### What was tried
- 1,500 generated cases against a new model in exact fractions, on 1, 3 and 4 cores, with grids up
  to 140,000 cells wide, and fractional and negative coordinates. Both tables and the report's
  patches matched. `stet test --for 5m` found nothing.
- About 100 odd inputs: files that were cut short, wrongly encoded, linked or pipes, GeoJSON of the
  wrong shape, and odd ids, dates and paths. Grids were edited, cut, replaced and removed in mid-run.
- 200,000 permits, 50,000 zones, 3,000 surveys, outlines of 2 million points, and dense noise. Each
  took under 4 s. Only 1,826 one-day permits over the same 4 million cells were slow, at 21 s.
- Three slips in a scratch clone: wrong dates and verdicts on patches, patches left out, and a stripe
  left out. `stet prove` passed with all three in, and the tests failed. README.md now says that
  those jobs are only tested.

### Bugs, worst first
All four are fixed. The inputs are changes to the case that example/make.py writes.

1. **A vegetation grid could be named twice.** With 2025-07-01.bil as its own cloud mask, six cells
   of cloud were reported as unpermitted clearing. With 2023's grid named for 2024 too, ten
   permitted cells became uncertain. Such a case can't be right, and is now refused.
2. **A header could be cut short in its NODATA.** With `NODATA 255` cut to `NODATA 25`, four cells
   that the 2023 survey never saw were reported as unpermitted clearing. Damaged evidence should give
   no figures, and this is now refused.
3. **A zone with no cell's centre in it got "No clearing was seen."** The zone was 12 m by 53 m, and
   wholly on cleared ground. There's now a warning, and the report says that nothing was counted.
4. **`./2024-07-01.bil` was refused** as not being inside the case's folder. It's now accepted.

### For the owner to decide
SPEC.md doesn't settle these, so each was tried and left as it is. The owner has since decided them,
and NOTES.md and README.md say what holds now.

These can call lawful clearing unpermitted, or report clearing that never happened:

| Input | What happens | What could be done |
|-|-|-|
| A header that has lost its whole NODATA line | Ground that wasn't seen is read as intact or cleared, with no warning | Require a NODATA for vegetation |
| One survey's grid is a copy of another's | It's accepted, so the dates are wrong | Compare the grids' contents |
| One permit is in degrees, and the rest in metres | Its 22 lawful cells were unpermitted. The warning goes to standard error, and isn't in the report | Put it in the report, or refuse the case |
| A GeoJSON file's `crs` names another map, or it has `exceededTransferLimit`, which marks a partial download | Both are ignored, as are .prj files | Refuse maps that differ, and partial downloads |
| A permit has two overlapping outlines in one Polygon, and not in a MultiPolygon | The overlap is a hole, so its 22 cells were unpermitted, with no warning | Refuse rings that cross |
| Ground reads as bare in one survey, as after a fire | It's a loss. Only the patches' `regrown_cells` shows that it came back | Require a second sighting (NOTES.md, question 4) |

These understate a figure, or get in the way:

| Input | What happens | What could be done |
|-|-|-|
| Ground is cleared under a permit, grows back, and is cleared without one | The totals had all 16 cells as permitted. Only the patches show the second loss | Add a line for repeats to the totals (question 3) |
| Two areas meet inside a cell, even two of one permit | Four cells that were wholly covered were uncertain | Join the areas first |
| A permit follows the cells' borders, and the cell size isn't whole micrometres, as with MODIS | Rounding moves the borders, by up to 5 mm in 10,000 cells. Two unpermitted cells beside the permit were uncertain | Keep more digits, or ignore slivers |
| Everything is in degrees, with cells of 0.01 or more | It's accepted, and 30 cells of 0.05 were 0.0000 hectares | Refuse a grid whose coordinates could all be degrees |
| The only permit is rightly placed, but beside the grids | The case is refused until that permit is removed | Only warn |
| A name such as Yolŋu | The CSV has no byte-order mark, and the csv library says that Excel then garbles such letters | Write one, though some other readers trip on it |

## 2027-01-08: independent review, with lasting clearing and all the zones together

### What was tried
- 3,000 generated cases against a new model in exact fractions, on 1 to 4 cores, with both settings,
  overlapping zones, holes, up to 24 surveys and grids up to 140,000 cells wide. The three CSV tables
  and the report's tables all matched.
- About 140 odd inputs: names, ids, dates and settings, files that were cut short, doubled, linked
  or pipes, a case inside a case, a full disk, grids changed in mid-run, and README.md's gaps.
- 2,500 surveys with 3,600 zones, 90,000 zones, 300 nested zones, 160,000 permits on one patch, dense
  noise, and grids of one row or one column of 4 million cells. Each table took under 3 s.
- Four slips in a scratch clone. `stet prove` passed with the first zone printed as `--csv together`,
  with wrong regrown cells, and with a wrong `total`. It didn't with a zone left out of all the zones
  together.

### Bugs, worst first
Both take unusual input, and have since been fixed.

1. **A part of a permit's outline that has no width makes losses uncertain,** with no warning. Take
   the case that example/make.py writes, with just one permit, from 2020-01-01 to 9999-12-31. Its one
   ring is given below in metres east and south of (500000, 8000000).
   - A spike: (0,0) (180,0) (180,45) (590,45) (180,45) (180,180) (0,180) (0,0). The spike covers no
     ground, so README.md's table gives 14 unpermitted cells and none uncertain, as the program does
     without it. The program gave 11 and 3.
   - A hole that's joined to the outline by a slit: (0,0) (600,0) (600,180) (0,180) (0,45) (300,45)
     (300,60) (330,60) (330,30) (300,30) (300,45) (0,45) (0,0). A single area covers all of each lost
     cell, so all 30 are permitted, as they are if the hole is a second ring. The program gave 22
     permitted and 8 uncertain.
2. **A grid that's overwritten in mid-run still gives figures, if its modification time is kept.**
   The case has 2,000 by 2,000 cells in one zone, all intact on 1990-01-01 and all cleared on
   2017-05-19. From the first date, 360 permits of 30 days follow each other over all of it, so a run
   takes about 2 s. Half a second into `--csv together`, `cp -p` put an all-intact grid with the same
   modification time over the later one. NOTES.md says that this ends the run with no figures, and
   after a plain `cp` it does. The program exited with 0 and gave 1,024,000 permitted cells, and
   768,000 on another try. The old grid has 4,000,000, and the new one has none.

### For the owner to decide
Counts are for the example case, which has 14 unpermitted cells. None of the wrong figures comes with
a warning. These are new:

| Input | What happens |
|-|-|
| The second half of 2025-07-01.bil is zeros, as after a broken download into a file of full size | 42 cells are unpermitted. NOTES.md's rule 7 says that README.md lists such damage, and it didn't. It does now |
| 2024's `vegetation` and `cloud` are swapped in case.json, or 2024 names 2023's mask | Cloud counts as clearing, and 21 cells are unpermitted. README.md now says so |
| Both GeoJSON files declare Web Mercator (EPSG:3857), or a map in feet (EPSG:2227) | It's accepted, and the hectares are worked out as if the units were metres on the ground |
| A zone is under cloud in every survey | Its cells are `never_seen`, but the report also says `No lasting clearing was seen.`, which could be quoted as a finding |
| With `confirm_sightings` 2, a cell dips in two surveys a day apart, and is then intact again | It's a confirmed, unpermitted loss. A row needn't span any length of time |
| A hole's corner lies on a slanting side: (400, 170/3) on the side from (600,0) to (0,170) | The corner rounds to the outside, so the whole case is refused, as NOTES.md says |

These are the limits that README.md already gave, at the owner's request. Each still holds:

| Input | What happens |
|-|-|
| 2024's grid is a copy of 2025's | 20 cells are unpermitted |
| No header has a NODATA, and four bare cells are 255 in 2023 | They count as loss |
| Only the permits declare a map, and it's about 200 m out | All 30 lost cells are unpermitted |
| A permit for the whole grid has a second outline inside the first, in one Polygon | 22 lawful cells are unpermitted |
| A download has one of the two permits, and says so by `numberMatched` and `numberReturned` | 20 cells are unpermitted |
| With `confirm_sightings` 2, a cell is intact, cleared, intact, cleared, cleared | It's unpermitted if only the first clearing had a permit, and permitted if only the second had |
| The same setting, and a cell is cleared, intact, cleared, cleared, cleared | It's `already_cleared`, so forest that dipped in its first sighting has no loss |

## 2027-01-08: independent review, where the last one didn't look
The code was as the last review found it, so its two bugs were still open.

### What was tried
- Long tables of patches: 400 generated cases against a flood fill, each with `list_from_cells` 1, 2
  and 3. They had up to 7,799 rows, a NODATA for each survey, oblong cells, and zones far into wide
  grids. The CSV and the report matched, and no row was lost at the end of a page of 1,000.
- 3,000 cases with names and ids made of quotes, separators, formulas, control characters and other
  scripts. None shifted a column, changed a figure or added a line to the report.
- About 130 odd inputs: command lines, paths, links, ways to write a number, headers from other
  systems, servers' error replies in place of permits, and dates from 0000 to 9999.
- Signals in mid-run, a reader that stalls for a minute, a non-blocking pipe, and limits on files.
  No run exited with 0 and incomplete output.
- A patch of 4.4 billion cells, small zones on grids of 170,000 by 150,000, 800 cloudy surveys with
  10,000 zones, 200 permits over all of a noisy grid, and 725 MB of permits. Each took under 8 s.

### Bugs
There's one, which has since been fixed. It takes very small cells, and the area at stake is tiny.

1. **On a wide grid of small cells, as from a drone, permitted ground is called unpermitted,** with
   no warning. NOTES.md says that cell sizes are rounded, and the first review saw that make a loss
   uncertain. Here it moves the grid by more than a whole cell, which SPEC.md's rule doesn't allow.
   - Every header has NCOLS 60000, NROWS 10, XDIM and YDIM 0.0213456, ULXMAP 500000.0106728 and
     ULYMAP 7999999.9893272. There's no cloud. All is intact on 2023-07-01, and columns 59,000 to
     59,499, counted from 0, are cleared on 2024-07-01.
   - The zone is the grid's own extent: 500000 to 501280.736 east, and 7999999.786544 to 8000000
     north. One permit, from 2020-01-01 to 9999-12-31, covers just those columns: 501259.3904 to
     501270.0632 east, and 7999999 to 8000001 north.
   - So the zone has 600,000 cells, and all 5,000 lost ones are permitted. The program gave a total
     of 599,990, with 4,980 permitted, 10 uncertain and a patch of 10 unpermitted.
   - With the same case drawn for cells of 0.0213454, the zone is refused as running off the grids.
     With 0.021346, all the figures are right.

### For the owner to decide
These are new. Counts are for the example case, which has 14 unpermitted cells. There's no warning
unless the row says so.

| Input | What happens |
|-|-|
| The 2025 grid is on another scale, a tenth of the others' | All 76 intact cells are lost, and 74 cells are unpermitted |
| Every grid is 1 for trees and 0 for bare ground, and `intact_from` is left at 30 | No cell is ever intact, and both zones say `No clearing was seen.` |
| 2024's mask has 1 for clear sky and 0 for cloud | Cloud counts as clearing, and 21 cells are unpermitted |
| 2024's two grids are written from south to north | 24 cells are unpermitted |
| 2023-07-01 is mistyped as 2032-07-01 in case.json | A survey in the future is accepted and taken last, and 1 cell is unpermitted |
| A permit for the whole grid has 1899-12-30, a spreadsheet's empty date, for both its dates | All 30 lost cells are unpermitted |
| That permit has good dates, but its north-east corner has lost a digit: 50060 for 500600 | All 30 lost cells are unpermitted |
| A permit's ring, 5 m inside the grid's edge, is given twice in its Polygon | The two cancel, and 22 permitted cells become unpermitted. If the ring follows the cells' borders, the permit is wrongly said to be off the grids |
| Each geometry has its own `crs`, as PostGIS writes it, with EPSG:28352 for zones and EPSG:20352 for permits | The maps aren't compared. Nor are they told apart in compound names that end in the same height system |
| A grid is a link to a file outside the case | The run exits with 2, and tells the user to edit package.stet or use `Path.any_links` |
| 800 cloudy surveys and 10,000 zones give 1.8 million patches, nearly all of one cell | They take 1.2 GB, where README.md's 3 bytes a patch suggests a few MB more than the 180 MB of `--csv zones` |
