# Reviews

## 2027-01-07: independent review

### What was tried
- 1,500 generated cases against a new model in exact fractions, on 1, 3 and 4 cores, with grids up
  to 140,000 cells wide, and fractional and negative coordinates. Both tables and the report's
  patches matched. `stet test --for 5m` found nothing.
- About 100 odd inputs: files that were cut short, wrongly encoded, linked or pipes, GeoJSON of the
  wrong shape, and odd ids, dates and paths. Grids were edited, cut, replaced and removed in mid-run.
- 200,000 permits, 50,000 zones, 3,000 surveys, outlines of 2 million points, and dense noise. Each
  took under 4 s. Only 1,826 one-day permits over the same 4 million cells were slow, at 21 s.
- Three slips in a scratch clone: wrong dates and verdicts on patches, patches left out, and a stripe
  left out. `stet prove` passed with all three in, and the tests failed. README.md now says that
  those jobs are only tested.

### Bugs, worst first
All four are fixed. The inputs are changes to the case that example/make.py writes.

1. **A vegetation grid could be named twice.** With 2025-07-01.bil as its own cloud mask, six cells
   of cloud were reported as unpermitted clearing. With 2023's grid named for 2024 too, ten
   permitted cells became uncertain. Such a case can't be right, and is now refused.
2. **A header could be cut short in its NODATA.** With `NODATA 255` cut to `NODATA 25`, four cells
   that the 2023 survey never saw were reported as unpermitted clearing. Damaged evidence should give
   no figures, and this is now refused.
3. **A zone with no cell's centre in it got "No clearing was seen."** The zone was 12 m by 53 m, and
   wholly on cleared ground. There's now a warning, and the report says that nothing was counted.
4. **`./2024-07-01.bil` was refused** as not being inside the case's folder. It's now accepted.

### For the owner to decide
SPEC.md doesn't settle these, so each was tried and left as it is. The owner has since decided them,
and NOTES.md and README.md say what holds now.

These can call lawful clearing unpermitted, or report clearing that never happened:

| Input | What happens | What could be done |
|-|-|-|
| A header that has lost its whole NODATA line | Ground that wasn't seen is read as intact or cleared, with no warning | Require a NODATA for vegetation |
| One survey's grid is a copy of another's | It's accepted, so the dates are wrong | Compare the grids' contents |
| One permit is in degrees, and the rest in metres | Its 22 lawful cells were unpermitted. The warning goes to standard error, and isn't in the report | Put it in the report, or refuse the case |
| A GeoJSON file's `crs` names another map, or it has `exceededTransferLimit`, which marks a partial download | Both are ignored, as are .prj files | Refuse maps that differ, and partial downloads |
| A permit has two overlapping outlines in one Polygon, and not in a MultiPolygon | The overlap is a hole, so its 22 cells were unpermitted, with no warning | Refuse rings that cross |
| Ground reads as bare in one survey, as after a fire | It's a loss. Only the patches' `regrown_cells` shows that it came back | Require a second sighting (NOTES.md, question 4) |

These understate a figure, or get in the way:

| Input | What happens | What could be done |
|-|-|-|
| Ground is cleared under a permit, grows back, and is cleared without one | The totals had all 16 cells as permitted. Only the patches show the second loss | Add a line for repeats to the totals (question 3) |
| Two areas meet inside a cell, even two of one permit | Four cells that were wholly covered were uncertain | Join the areas first |
| A permit follows the cells' borders, and the cell size isn't whole micrometres, as with MODIS | Rounding moves the borders, by up to 5 mm in 10,000 cells. Two unpermitted cells beside the permit were uncertain | Keep more digits, or ignore slivers |
| Everything is in degrees, with cells of 0.01 or more | It's accepted, and 30 cells of 0.05 were 0.0000 hectares | Refuse a grid whose coordinates could all be degrees |
| The only permit is rightly placed, but beside the grids | The case is refused until that permit is removed | Only warn |
| A name such as Yolŋu | The CSV has no byte-order mark, and the csv library says that Excel then garbles such letters | Write one, though some other readers trip on it |
