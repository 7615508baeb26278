# Notes

## Open questions
None.

## Rules that must always hold
1. Cloud never counts as clearing, and never confirms anything. Ground is only called cleared if it was seen intact, and later seen cleared, both times without cloud. It's only called unpermitted, uncertain or permitted if it was standing, and `confirm_sightings` sightings in a row then showed it cleared.
2. Loss is called unpermitted only when no permit covered any of that spot at any time between the two observations.
3. Loss is called permitted only when permits covered all of that spot on every day between the two observations.
4. The counts are exactly those that a plain count, one cell at a time, would give. Every cell of a zone is counted once, so the categories add up to its `total`, and its `first` rows, listed or small, add up to its four kinds of loss.
5. The figures for all the zones together count each cell that's in any zone once, and no other cell. Their categories add up to their `total`, and the report and `--csv together` give the same figures.
6. A patch's dates are the last on which each of its cells was seen intact, and the first on which it was then seen cleared.
7. Damaged evidence, and grids that don't line up, are refused. A refusal gives no figures, whichever table is asked for: the run exits with 1, and says what to mend. README.md lists the damage that can't be noticed.
8. If any permit has an area wholly off the grids, the report itself says so.
9. A stretch of a permit's outline that has no width changes no figure.

## Other rules

### case.json
- A number that's out of its range, or isn't written as a whole number, is refused with its name. That includes `null`, `"2"` and `2.0`.
- Surveys may be listed in any order, and may share a cloud mask, but not a date. A vegetation file that's used twice, even as a cloud mask, is noticed through links too.
- A grid's path may start with `./`, or be absolute. It has to be inside the case's folder, with no `..` and no link that leads out.

### Grids
- A grid is refused if its cells are under 0.01 across (it's probably in degrees), its header has a line that isn't understood, or its NODATA isn't a byte. So is a cloud mask with NODATA 0, and a header that stops at a NODATA of 1 to 25 with no line ending, since that may be the start of a longer number.
- How far rounding moves a grid's last cells is the rounding of XDIM, up or down, times NCOLS, and likewise for YDIM and NROWS. A header's lengths are read to about 16 digits.
- If only some vegetation headers have a NODATA, the refusal names the earliest survey's that lacks one. The values may differ, and cloud masks aren't compared.
- In mid-run, a new hard link to a grid or a mask counts as a change to it. Reading it doesn't.

### GeoJSON files
- Several features may share a permit's id, but not a zone's name. A permit has to have both dates, so give one that never ends the date 9999-12-31.
- `exceededTransferLimit` only marks a partial download if it's `true`, at the file's top or in `properties` at its top. `numberMatched` or `totalFeatures` does if it's greater than the count of features, of which a MultiPolygon is one.
- A file's map is the text at `crs.properties.name`, and any other `crs` is ignored. A name with no colon is compared whole. A refusal for different maps gives both names.
- A refusal for Web Mercator names the file and its map, whatever the other file has. It names the zones' if both have one.

### Zones and permits
- A point is in a polygon if it's inside an odd number of its rings. A MultiPolygon is all of its polygons together, and in a permit each of them is an area.
- A hole may touch its polygon's first ring from inside, since a corner on that ring counts as inside it, and a later ring may be wholly apart. Corners are compared exactly, once they're rounded to a micrometre, so a hole that touches partway along a slanting side is refused if its corner rounds to the outside.
- A cell whose centre is exactly on a boundary belongs to the zone east of it, or south of it if the boundary runs due east. So neighbouring zones never share a cell.
- A zone is refused if it goes half a cell or more beyond the grids. Pad them with NODATA to have that ground counted as never seen.
- A zone that has no cell's centre in it gets a warning. Its counts are 0, and the report says that nothing was counted, and not that no clearing was seen. It still counts in the heading of all the zones together.
- A permit whose outline only runs along a cell's border doesn't touch that cell.
- A stretch has no width where one polygon runs exactly back along itself, in one ring or two. Each patch's `permits`, and whether the area is off the grids or seems to be in degrees, are as if it weren't drawn.
- A permit's area that encloses no ground, such as a line, is refused even if it's off the grids.
- A permit's area that's wholly off the grids is taken to be in degrees if every coordinate is from -180 to 180. Heights aren't looked at. Any other that's off the grids gets a warning. If there are permits and all are off the grids, the case is refused, since they're probably on another map.

### The report and the tables
- After its `Intact:` line, the report counts the permits with an area off the grids, if there are any, as in `Permits with an area wholly off the grids: 2 (CP-9, CP-12)`. Each id counts once, in the order of its first such area, and after ten the list ends with `, ...`. The two settings come next. The CSV tables have no such line.
- Hectares are rounded to a square metre in each row, so it's the cell counts that add up exactly.
- A zone whose only losses are small or unconfirmed still gets its table of patches. Only one with no loss at all says `No clearing was seen.`, or `No lasting clearing was seen.` if `confirm_sightings` is over 1.
- Patches are numbered within each zone by the date first seen cleared, the date last seen intact, first losses before repeats, category, and then from north to south.
- The report repeats the patches' heading every 1,000 rows, of which a `small` row is one.
- In CSV, a name that a spreadsheet would run or convert gets a leading apostrophe.
