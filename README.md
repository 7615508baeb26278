# Land Clearing Evidence Tables

`clearing` is a command for a land council's lawyers, who need defensible figures for the clearing on
their community's land. You give it a folder of dated vegetation grids and cloud masks, the agreed
boundaries (called zones), and the permits. It prints how much of each zone was cleared with a permit,
how much without one, and how much is uncertain. It also lists each cleared patch, with the last date
it was seen intact and the first date it was seen cleared.

Ground that cloud hid is never counted as clearing. It's counted separately, as is loss that isn't
confirmed yet. The command only reads the folder that you give it.

## Try it

Run these from the top of the project. They build the command, write a small, made-up case, and print
its report.

    stet build -o tmp/clearing
    python3 example/make.py tmp/demo
    tmp/clearing tmp/demo

The whole report is in example/report.txt. This is its part on the first of the two zones:

    Zone: River flats

    category               cells  hectares    west    south    east    north
    unpermitted                6    0.5400  500180  7999940  500270  8000000
    uncertain                  6    0.5400  500090  7999850  500180  7999910
    permitted                 10    0.9000  500030  7999940  500180  8000000
    unconfirmed                0    0.0000
    hidden_after_intact        0    0.0000
    hidden_before_cleared      0    0.0000
    never_seen                 0    0.0000
    intact                    34    3.0600  500000  7999820  500300  8000000
    already_cleared            4    0.3600  500000  7999820  500060  7999880
    total                     60    5.4000
    unpermitted_later          0    0.0000

    patch  category     loss   last_intact  first_cleared  permits       cells  hectares  regrown_cells    west    south    east    north
    1      unpermitted  first  2023-07-01   2024-07-01                       6    0.5400              0  500180  7999940  500270  8000000
    2      permitted    first  2023-07-01   2024-07-01     CP-17, CP-42     10    0.9000              0  500030  7999940  500180  8000000
    3      uncertain    first  2024-07-01   2025-07-01     CP-42             6    0.5400              0  500090  7999850  500180  7999910

So patch 1 is 0.54 hectares that was intact on 1 July 2023 and cleared by 1 July 2024, and no permit
covered any of it in that time.

To get one table for a spreadsheet in place of the report, add `--csv`:

    tmp/clearing tmp/demo --csv zones > tmp/zones.csv      # each zone's totals
    tmp/clearing tmp/demo --csv patches > tmp/patches.csv  # the patches
    tmp/clearing tmp/demo --csv together > tmp/all.csv     # the totals for all the zones together

The command exits with 1 if it refuses the evidence, 2 for a wrong command line or a file that can't
be read, and 3 if its output was lost. It can't notice every mistake in the evidence, so read
[What the checks can't catch](#what-the-checks-cant-catch) before you rely on its figures.

## What the tables say

A **survey** is one date's vegetation grid and cloud mask. In a survey, a cell is **hidden** if its
cloud mask isn't 0, or its vegetation is the value that the grid's header gives as NODATA. Otherwise
it's **intact** if its vegetation is `intact_from` or more, and **cleared** if it's less. You set
`intact_from` in [the case's folder](#what-goes-in-the-folder), along with `confirm_sightings` and
`list_from_cells`, which are each 1 unless you change them.

A **sighting** is a survey in which the cell isn't hidden. Its first sighting makes a cell
**standing** if it's intact, and **bare** if it's cleared. It then only changes when
`confirm_sightings` sightings in a row show the opposite. Hidden surveys neither lengthen a row nor
break it.

A change from standing to bare is a **confirmed loss**. Its dates are that row's first sighting and
the intact one just before, and permits are judged between those, however late the confirmation
comes. A standing cell that was cleared when last seen has an **unconfirmed loss**, dated the same
way. Too few cleared sightings and then an intact one are no loss at all.

Each cell whose centre is in a zone is counted in one category. That's one of the first three if it
has a confirmed loss, and goes by the first that it had.

| Category | The cell was |
|-|-|
| unpermitted | lost, and no permit covered any part of it on any day from one of the loss's dates to the other |
| permitted | lost, and on every one of those days a single area of some permit covered all of it |
| uncertain | any other confirmed loss: permits covered only some of those days, or each area only part of it |
| unconfirmed | standing, but cleared when it was last seen, whatever the permits say |
| hidden_after_intact | standing, intact when it was last seen, and hidden in the last survey |
| hidden_before_cleared | bare, and hidden in the first survey |
| never_seen | hidden in every survey |
| intact | standing, and intact in the last survey |
| already_cleared | bare, and cleared in the first survey |

Both of a loss's dates count, as do a permit's first and last days. So permits that follow each other
with no day between give unbroken cover, but a cell that two adjoining permits each cover half of is
uncertain.

After each zone's `total` comes `unpermitted_later`, which isn't part of it. It counts, once each,
the permitted and uncertain cells that regrew and then had a confirmed loss that was unpermitted.

**All the zones together** have the same eleven rows, and no patches. The report gives them before
the first zone if there are two or more, and `--csv together` prints them for any case. A cell is
counted once however many zones it's in, and ground that's in no zone is left out. So where zones
overlap, these figures are less than the sum of the zones' own. Hectares are worked out from each
row's own cells, so even without an overlap they can differ a little from that sum.

A **patch** is lost cells of one zone that touch at a side or a corner, and share their category,
their two dates, and whether the `loss` was their `first` or a `repeat` after a confirmed one.
Unconfirmed losses are listed too. `permits` names those that covered any of the patch between its
dates, and `regrown_cells` is how many of its cells later became standing again. `west`, `south`,
`east` and `north` are the edges of the smallest box around a patch or a category. Clearing that
crosses a boundary is listed in each zone, with that zone's cells.

A patch with fewer than `list_from_cells` cells in its zone isn't listed, and the others keep their
numbers. After them, a `small` row sums those that were left out of each `loss` and category. The
`first` rows, listed or small, add up to the zone's four kinds of loss.

The tables are in UTF-8. If any zone's name or permit's id has a character outside ASCII, even one
that's in neither table, `--csv zones` and `--csv patches` begin with a byte-order mark, which Excel
needs. The report and `--csv together` never do.

## What goes in the folder

| File | What it holds |
|-|-|
| case.json | The threshold, any settings, and two or more surveys, as below |
| NAME.bil and NAME.hdr | A vegetation grid or a cloud mask, in ESRI's BIL format (EHdr in GDAL), with one unsigned byte for each cell |
| zones.geojson | The boundaries: Polygon or MultiPolygon features, each with a `name` |
| permits.geojson | The permits: the same, each with an `id` and its first and last days, `from` and `to`. `features` may be empty |

    {
      "intact_from": 30,
      "surveys": [
        {"date": "2023-07-01", "vegetation": "2023-07-01.bil", "cloud": "2023-07-01-cloud.bil"},
        {"date": "2024-07-01", "vegetation": "2024-07-01.bil", "cloud": "2024-07-01-cloud.bil"}
      ]
    }

`intact_from` is the lowest vegetation value that counts as intact, from 1 to 255. In a cloud mask, 0
is clear sky and any other value hides the cell. Mark cloud shadow and smoke in the mask too.

A case may give two more whole numbers beside `intact_from`. Each is 1 if it's left out, and the
report states both.

| Setting | Range | What it sets |
|-|-|-|
| `confirm_sightings` | 1 to 8, and fewer than the surveys | How many sightings in a row confirm a change. Use 2 or more to tell lasting clearing from a passing dip |
| `list_from_cells` | 1 to 1,000,000 | The fewest cells in a listed patch. Smaller ones stay in the totals |

All the grids have to line up exactly, and cover every zone. The grids, zones and permits all have
to be in metres on one map, such as a UTM zone, and not in degrees. Nothing is reprojected and .prj
files aren't read. Areas are areas on that map, so don't use Web Mercator, which is refused if either
GeoJSON file declares it.

## What's proved, and what isn't

The proofs hold for every input, in any run that gets as far as its figures. They all have the same
limits:
- They take the evidence as it was read, with lengths rounded to a micrometre, and permits trimmed of
  stretches with no width. Cloud is whatever the masks mark, and a permit covers whatever its rings
  enclose, less any holes. So they're no defence against anything under "What the checks can't catch".
- The grids are counted in stripes of rows. Dividing the rows, counting a stripe and adding it to the
  totals are each proved. That every stripe of a zone goes through those steps is only tested.
- They end at each category's count of cells and its box. The hectares, the printed tables and the
  whole table of patches are only tested.

The rules that they go by are in src/rules.stet and src/stories.stet, and the main claims are on
`scan` in src/stripes.stet.

**Proved**
- **The counts are those of a plain count, one cell at a time.** Every cell of a zone is counted
  once, in the category that its sightings and the permits give it, and once in `unpermitted_later`
  if it belongs there. No other cell is counted. Each box is the smallest around its cells.
- **Shared ground is counted once.** The same holds for all the zones together, whose cells are just
  those that are in at least one zone. Counting them doesn't change any zone's counts.
- **Cloud never counts as clearing, or confirms it.** A cell is counted as unpermitted, uncertain or
  permitted exactly when it was standing, and `confirm_sightings` sightings in a row then showed it
  cleared.
- **Regrowth has to be confirmed.** Ground that was cleared when it was first seen has no loss
  unless that many sightings in a row showed it intact.
- **With `confirm_sightings` at 1,** a cell is lost exactly when one survey saw it intact and a later
  one saw it cleared, and no loss is unconfirmed.
- **An unpermitted loss had no permit between its two dates.** None covered any point inside the
  cell, on any of those days. A permitted loss had a permit for every such point on every one of
  those days. "The limits of confirming" says how those dates can miss the day of the real clearing.
- **Permits are judged between two real sightings.** The cell was intact on the earlier date, cleared
  on the later one, and hidden in any survey between them.
- **Grids are only accepted** if their headers line up, their sizes match them, no vegetation file is
  used twice, and the vegetation headers all have a NODATA or all lack one.

**Checked on every run,** before anything is printed. A run that fails a check exits with 101.
All the zones together are checked like a zone, whenever they're to be printed.
- Each zone's categories add up to its `total`. Both come from the stripes, so this wouldn't notice a
  stripe that was left out.
- Its four kinds of loss match a second count. That's the sum of its first-loss patches, before the
  small ones are summed, or where there are no patches to print, a recount that goes loss by loss
  (src/recounts.stet). Both counts start from the same lost cells and the same judge, so it's the
  proofs that vouch for those.
- Trimming gains or loses no ground. An area that's redrawn has to have the same boundary as before,
  and it's proved that it then encloses the same points (src/trimming.stet).

**Only tested**
- **Reading the evidence.** That takes in parsing the files and the settings, choosing each survey's
  files and NODATA, and noticing that a grid has changed.
- **The other refusals.** Those are of permits in degrees or with no ground, partial downloads,
  different maps, Web Mercator, cell sizes that round badly and overlapping rings. It's also only
  tested that sound evidence isn't refused, and that the report counts every permit with an area off
  the grids.
- **Running the scan.** src/examination.stet chooses the rows, hands every stripe to the cores and
  passes their results on.
- **The patches.** Only tests show that no loss is left out of them, that each has the right dates,
  category, size, box, permits, regrown cells and number, and that the small ones are summed rightly.
- **That a cell which is taken to be partly in a permit really is.** That needs every stretch with no
  width to be trimmed. One that was missed could make a loss uncertain that should have been
  permitted or unpermitted, but couldn't accuse anyone.
- **The output.** That takes in working out hectares and map coordinates, writing the tables, and
  giving the same figures in the report and in `--csv together`.

On generated cases, the command's three CSV tables have to match a plain, cell-by-cell version
(src/plain.tests), and so do the findings wherever the rows are divided. The patches' rows have to
match a plain version too (src/plain_tables.tests), and the quick reading of GeoJSON has to match a
full parse. The refusals of a lost NODATA, of degrees and of overlapping rings have to match plain
versions on generated cases, as do the report's list of permits and the byte-order mark. So do the
refusals of a download's total, a rounded cell size and an area with no ground. Adding spikes and
slits to generated permits mustn't change the output. The rest is tested on examples. All the test
data is made up.

## The limits of confirming

- **A first sighting is taken on trust.** An old paddock that happens to be green when it's first
  seen is standing, and can then have a confirmed loss. Forest that dips in its first sighting is
  bare, and can't be lost until a row of intact sightings has made it standing.
- **A fire scar that lasts `confirm_sightings` sightings counts** as a confirmed loss. The grids
  don't say why the vegetation went.
- **A green sighting before confirmation moves a loss's dates later.** The row starts again after
  it, so clearing that was done under a permit can be dated after the permit ended, and be called
  unpermitted. It can move unlawful clearing into a later permit too.
- **Sightings only a day apart can confirm a loss.** A row needn't span any length of time.

## What the checks can't catch

Evidence that's plainly damaged is refused, with no figures and a message that says what to mend.
That includes a NODATA in only some of the vegetation headers, a permit in degrees, a download
that's marked as partial, zones and permits that declare different maps or Web Mercator, a cell size
that rounding would change too much, a permit's area that encloses no ground, and a ring with corners
on both sides of its polygon's first ring. NOTES.md has the exact rules. A permit with any other area
that's wholly off the grids is accepted, and the report says so near its top.

These still pass for sound, and can give wrong figures. Most can turn lawful clearing, or none, into
unpermitted clearing. Check them yourself.

- **A copied grid.** The grids' contents aren't compared, so a copy of one survey's grid is taken
  for another survey.
- **A damaged grid of the right size.** Zeros that a broken download left are read as cleared ground,
  unless the NODATA is 0, and in a mask they're read as clear sky.
- **The wrong cloud mask.** If a survey names another survey's mask, or its two files are swapped,
  its cloud can count as clearing.
- **Values that mean something else.** Nothing notices a survey on another scale than the rest, an
  `intact_from` that no cell reaches, an inverted mask with 0 for cloud, or grids that are written
  from south to north.
- **A mistyped date or corner.** Nothing notices a wrong date that's still a date, such as 2032 for
  2023, or a permit's corner that has lost a digit.
- **A NODATA lost from every header.** The case then looks like one that never had any, and ground
  that wasn't seen is read as intact or cleared.
- **A wrong map that isn't declared.** Maps are only compared if both GeoJSON files name one in
  a `crs` at their top, and not if they're declared on each geometry. Only the part after the last
  colon is compared, so compound names that end alike aren't told apart. The grids' own map is never
  checked.
- **A map in feet, or another that distorts areas.** Its units are taken for metres on the ground, even
  if it's declared, so the hectares are wrong. Web Mercator is only known by a `crs` at a file's top
  whose name ends with the code 3857, 3785, 900913, 102100 or 102113, and not by a name in words or a
  `crs` on each geometry.
- **A grid that rounding moves a little.** Cell sizes are rounded to a micrometre, and a header is only
  refused if that moves its last cells by over a hundredth of a cell. A boundary that's nearer than
  that to a cell's border or centre can fall on the wrong side. A size with six decimals or fewer
  isn't changed.
- **Other overlaps of rings.** Only the corners of later rings are compared, and only with the first
  ring. So two outlines that cross like a plus sign are accepted, as are one that's wholly inside or
  around the other, later rings that overlap each other, and a ring that crosses itself. Ground
  that's inside two rings is read as a hole. Put separate outlines in a MultiPolygon.
- **A spike or a slit with any width.** One with none changes no figure. But a micrometre after
  rounding is enough to make its cells uncertain, as when a corner on a slanting way back is rounded
  off the line. So is a seam between separate polygons. Zones, and the check on a later ring's
  corners, go by the rings as they're drawn, so a spike can still get a case refused.
- **A ring that's given twice.** The two cancel, and that's only refused if a permit's polygon has no
  ground left. So a doubled outline with one hole leaves only the hole permitted.
- **A partial download that isn't marked** by `exceededTransferLimit`, or by a number in
  `numberMatched` or `totalFeatures` at the file's top. A total of `"unknown"` or `"2"` is ignored, as
  are `numberReturned` and a link to a next page. Nor does a total show that a search was too narrow.
- **A change in mid-run that the system doesn't record.** A run ends with 2 if a grid or a mask gets a
  new size, modification time or change time, as it does from `cp -p` or even `chmod`. That can miss
  `cp -p` on a FAT disk or a network share, a write through a memory mapping, and one that was under
  way as the run began, or in the same tick of the disk's clock. So finish copying a case first.

One line of the report can mislead even on sound evidence. A zone that was hidden in every survey
still gets `No clearing was seen.`, or `No lasting clearing was seen.`, so look at its `never_seen`
row before you quote that.

## Speed

These are for a whole tile over six years: 24 surveys of 10,980 by 10,980 cells (5.8 GB, in the disk
cache), with 41 zones and 1,000 permits. They're on four cores, with the output written to a file.

| | 6,500 patches | 2.2 million patches, from specks of noise |
|-|-|-|
| The report, or `--csv patches` | 0.13 s and 24 MB | 0.25 s and 39 MB |
| `--csv zones` | 0.13 s and 22 MB | 0.15 s and 22 MB |
| The report, with `confirm_sightings` 2 and `list_from_cells` 5 | 0.13 s and 24 MB | 0.15 s and 25 MB, for 6,100 rows |

Counting all the zones together adds up to about 5% to the report's times, and `--csv together` takes
up to about 15% longer than `--csv zones`. With thousands of thin zones that don't touch, it can
double the time and the memory.

Looking for stretches with no width takes about 0.1 s for a permit's outline of 2 million corners,
and redrawing it takes about 1 s and 200 MB more if it has any.

Much of that time is the system copying the grids out of its cache. They're read a band at a time,
and only as far across as the zones reach. Each core keeps its band of every survey, at about 35 KB
a survey. The patches are kept in memory, in about 3 bytes for one of a single cell, and 100 or more
for any other. With hundreds of cloudy surveys and thousands of zones, a patch takes far more than
3 bytes. A case with 800 such surveys and 10,000 zones had 1.8 million patches, nearly all of one
cell, and took 1.2 GB, where `--csv zones` took 180 MB.

The recount for `--csv zones` costs little on the whole tile, but adds half to the time of a case
that's dense noise and lies wholly inside a permit.

To repeat the whole tile's timings:

    python3 bench/make.py tmp/noisy 1000
    python3 bench/make.py tmp/clean 0
    python3 bench/time.py tmp/clearing tmp/noisy tmp/clean

## Where things are

A run goes through these files in src/, in this order.

| Step | Where to start reading |
|-|-|
| Load the case, or refuse it | evidence.stet has the checks in order. case_files.stet reads the files, listings.stet, headers.stet and geojson.stet parse them, and rasters.stet and shapes.stet judge them. |
| Choose what to count | main.stet lists the subjects (subjects.stet). Each is a zone, or all the zones together. |
| Count | examination.stet gives each core a stripe of rows (stripes.stet), which scanners.stet counts a band at a time. findings.stet adds the stripes up. |
| Print | tables.stet writes the output, and report_pages.stet and csv_pages.stet lay out its patches. |

Each module's tests are beside it. The tests of the whole command are in src/command/, by topic, and
the scripts in test/ try the built program. To run all the checks:

    stet prove --thorough
    stet test --thorough --scripts
