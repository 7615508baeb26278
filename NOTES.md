# Notes

## Open questions
None.

## Rules that must always hold
1. Cloud never counts as clearing, and never confirms anything. Ground is only called cleared if it was seen intact, and later seen cleared, both times without cloud. It's only called unpermitted, uncertain or permitted if it was standing, and `confirm_sightings` sightings in a row then showed it cleared.
2. Loss is called unpermitted only when no permit covered any of that spot at any time between the two observations.
3. Loss is called permitted only when permits covered all of that spot on every day between the two observations.
4. Every cell of a zone is counted once, so the categories add up to the zone's size. Its `first` rows, listed or small, add up to its four kinds of loss.
5. The counts are exactly those that a plain count, one cell at a time, would give.
6. A patch's dates are the last on which each of its cells was seen intact, and the first on which it was then seen cleared.
7. We get no figures from evidence that is damaged, or from grids that don't line up. README.md lists the damage that can't be noticed.
8. If any permit has an area wholly off the grids, the report itself says so.
9. Evidence that's refused gives no figures, whichever table is asked for. The run exits with 1, and says what to mend.
10. A case with neither `confirm_sightings` nor `list_from_cells` gets the figures that it got before there were such settings, about as quickly.
11. The figures for all the zones together count each cell that's in any zone once, however many zones it's in, and no other cell. Their nine categories add up to their `total`, and the report and `--csv together` give the same figures.
12. A stretch of a permit's outline that has no width changes no figure.

## Other rules
- `confirm_sightings` is from 1 to 8 and fewer than the surveys, and `list_from_cells` is from 1 to 1,000,000. Each is 1 if it's left out. Any other value is refused with the setting's name, even `null`, `"2"` or `2.0`, as it is for `intact_from`.
- A cell's first sighting makes it standing or bare, and it then only changes when `confirm_sightings` sightings in a row show the opposite. Hidden surveys neither lengthen a row nor break it.
- The two observations of a loss are its row's first sighting and the intact one just before, however late the confirmation comes.
- A standing cell that was cleared when last seen has an unconfirmed loss. That's its category unless it has a confirmed loss, whatever the permits say. Its patch is a `repeat` only after a confirmed loss, and has no regrown cells.
- `unpermitted_later` counts, once each, the permitted and uncertain cells with a later confirmed loss that was unpermitted. It isn't part of the total.
- A patch with fewer than `list_from_cells` cells in its zone is summed into a `small` row, and the others keep their numbers. A zone whose only losses are small or unconfirmed still gets its table of patches. Only one with no loss at all says `No clearing was seen.`, or `No lasting clearing was seen.` if `confirm_sightings` is over 1.
- Uncertain loss is confirmed clearing that a permit may or may not have covered. Ground that cloud hid isn't loss of any kind, and has categories of its own.
- A loss is uncertain if permits covered only some of the days between the two observations, or only part of the cell. The days of both observations count, as do a permit's first and last days.
- Zones may overlap. Each is counted by itself, so where they share cells, the figures for all the zones together are less than the sum of the zones' own. A patch that crosses a boundary is listed in each zone, with that zone's cells.
- All the zones together have a zone's eleven rows and no patches. The report gives them before the first zone if the case has two or more, and its heading counts even the zones with no cells. `--csv together` gives them for any case.
- A cell whose centre is exactly on a boundary belongs to the zone east of it, or south of it if the boundary runs due east. So neighbouring zones never share a cell.
- A point is in a polygon if it's inside an odd number of its rings. A MultiPolygon is all of its polygons together.
- A polygon of a zone or a permit is refused if a later ring has one corner outside the first ring, and another inside or on it. A hole may touch the outline from inside, and a ring may be wholly apart. Corners are compared exactly, once they're rounded to a micrometre, so a hole that touches partway along a slanting side is refused if its corner rounds to the outside.
- A permit whose outline only runs along a cell's border doesn't touch that cell. A cell that two adjoining permits cover half each is uncertain.
- Where one polygon of a permit runs exactly back along itself, in one ring or two, so that both sides are inside or both outside, that stretch is no boundary. The figures, each patch's `permits`, and whether the area is off the grids or seems to be in degrees are as if it weren't drawn. A sliver with any width after rounding counts, as does a seam between two polygons. Zones, and the check on a later ring's corners, go by the rings as they're drawn.
- A permit is refused if any of its areas encloses no ground, even one that's off the grids. That's a line, or a ring given twice.
- Permits that follow each other with no day between count as unbroken cover.
- Several features may share a permit's id, but not a zone's name. A permit has to have both dates, so give one that never ends the date 9999-12-31.
- Surveys may be listed in any order, but no two may share a date or a vegetation file, and a vegetation file can't be a cloud mask too. That holds through links, but a copy counts as another file. Surveys may share a cloud mask.
- A grid's path may start with `./`, or be absolute. It has to be inside the case's folder, with no `..` and no link that leads out.
- Coordinates and cell sizes are rounded to a micrometre. Hectares are rounded to a square metre in each row, so it's the cell counts that add up exactly.
- A header is refused if the rounding of XDIM, up or down, times NCOLS is more than a hundredth of XDIM, and likewise for YDIM and NROWS. A header's lengths are read to about 16 digits.
- A zone is refused if it goes half a cell or more beyond the grids. Pad them with NODATA to have that ground counted as never seen.
- A zone that has no cell's centre in it gets a warning. Its counts are 0, and the report says that nothing was counted, and not that no clearing was seen.
- A permit's area that's wholly off the grids is refused if every coordinate is from -180 to 180, since it's probably in degrees. Heights aren't looked at, and each polygon of a MultiPolygon is an area. Any other that's off the grids gets a warning. If there are permits and all are off the grids, the case is refused, since they're probably on another map.
- After its `Intact:` line, the report counts the permits with an area off the grids, if there are any, as in `Permits with an area wholly off the grids: 2 (CP-9, CP-12)`. Each id counts once, in the order of its first such area, and after ten the list ends with `, ...`. The CSV tables have no such line. The two settings come next, even if they were left out.
- Either GeoJSON file is refused if it has `"exceededTransferLimit": true` at its top, or in `properties` at its top, which marks a partial download. Any other value is ignored.
- Either is also refused if `numberMatched` or `totalFeatures` at its top is a number greater than its count of features, of which a MultiPolygon is one. Any other value is ignored, even `"2"`, and so is `numberReturned`.
- If both GeoJSON files have text at `crs.properties.name`, the parts after the last colon have to be the same, or the whole text where there's no colon. Otherwise the case is refused, with both names. Any other `crs` is ignored.
- A case is refused as Web Mercator if that part is 3857, 3785, 900913, 102100 or 102113 in either file, whatever the other has. The file and its map are named, and it's the zones' if both have one.
- A grid is refused if its cells are under 0.01 across (it's probably in degrees), its header has a line that isn't understood, its NODATA isn't a byte, or its size isn't what the header says. So is a cloud mask with NODATA 0, and a header that stops at a NODATA of 1 to 25 with no line ending, since that may be the start of a longer number.
- A case is refused if some vegetation headers have a NODATA and others don't, and the earliest survey's header that lacks one is named. The values may differ, and cloud masks aren't compared.
- A grid or a cloud mask that changes while it's being read ends the run with 2 and no figures, even if its size and modification time are kept. Any change that the system records for the file counts, so new permissions or a new hard link do too. Reading it doesn't.
- Patches are numbered within each zone by the date first seen cleared, the date last seen intact, first losses before repeats, category, and then from north to south.
- The report repeats the patches' heading every 1,000 rows, of which a `small` row is one. In CSV, a name that a spreadsheet would run or convert gets a leading apostrophe.
- `--csv zones` and `--csv patches` begin with the UTF-8 byte-order mark if any zone's name or permit's id has a character outside ASCII, even one that's in neither table. Otherwise they have none, and the report and `--csv together` never have.
