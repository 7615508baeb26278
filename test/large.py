#!/usr/bin/env python3
"""Runs the built program on grids as wide as a Sentinel-2 tile, which it reads in many bands on
several cores, and compares every figure with what the pattern must give. The number of rows may be
given as an argument."""
import csv
import io
import json
import os
import subprocess
import sys

COLUMNS, ROWS = 10_980, int(sys.argv[1]) if len(sys.argv) > 1 else 1_500
assert ROWS % 3 == 0
DATES = ["2020-06-01", "2021-06-01", "2022-06-01"]

# Each stripe of 30 columns has these histories, from west to east: T is trees, x is bare ground and
# ? is cloud. The last is in every third row only, and the rest of its column is trees throughout.
STRIPE = ["Txx"] * 5 + ["T?x"] * 3 + ["TT?"] * 4 + ["???"] * 2 + ["?xx", "xxx"] + ["TTT"] * 12
SPECKS = ["TTx", "TTT"]
STRIPES = COLUMNS // 30


def write_grid(name, survey, values):
    def row(histories):
        return bytes(values[history[survey]] for history in histories) * STRIPES

    with open(f"{name}.bil", "wb") as file:
        three_rows = row(STRIPE + SPECKS) + 2 * row(STRIPE + ["TTT", "TTT"])
        for _ in range(ROWS // 3):
            file.write(three_rows)
    with open(f"{name}.hdr", "w") as file:
        file.write(f"NCOLS {COLUMNS}\nNROWS {ROWS}\nXDIM 10\nYDIM 10\n")
        file.write(f"ULXMAP 5\nULYMAP {ROWS * 10 - 5}\n")


def box(properties, left, right):
    west, east = left * 10, right * 10
    ring = [[west, 0], [east, 0], [east, ROWS * 10], [west, ROWS * 10], [west, 0]]
    return {"properties": properties, "geometry": {"type": "Polygon", "coordinates": [ring]}}


def write_features(name, features):
    with open(name, "w") as file:
        json.dump({"features": features}, file)


def table(name):
    out = subprocess.check_output([os.environ["PROGRAM"], ".", "--csv", name], text=True)
    return list(csv.DictReader(io.StringIO(out)))


for survey in range(3):
    write_grid(f"v{survey}", survey, {"T": 1, "x": 0, "?": 0})
    write_grid(f"c{survey}", survey, {"T": 0, "x": 0, "?": 1})
surveys = [{"date": d, "vegetation": f"v{n}.bil", "cloud": f"c{n}.bil"} for n, d in enumerate(DATES)]
with open("case.json", "w") as file:
    json.dump({"intact_from": 1, "surveys": surveys}, file)
write_features("zones.geojson", [box({"name": "All"}, 0, COLUMNS)])

# The permit covers the first 100 stripes, and ends on the day of the second survey.
write_features("permits.geojson", [box({"id": "P", "from": DATES[0], "to": DATES[1]}, 0, 100 * 30)])

specks = ROWS // 3
totals = {
    "unpermitted": (STRIPES - 100) * (8 * ROWS + specks),
    "uncertain": 100 * (3 * ROWS + specks),
    "permitted": 100 * 5 * ROWS,
    "unconfirmed": 0,
    "hidden_after_intact": STRIPES * 4 * ROWS,
    "hidden_before_cleared": STRIPES * ROWS,
    "never_seen": STRIPES * 2 * ROWS,
    "intact": STRIPES * (14 * ROWS - specks),
    "already_cleared": STRIPES * ROWS,
    "total": COLUMNS * ROWS,
    "unpermitted_later": 0,
}
assert {row["category"]: int(row["cells"]) for row in table("zones")} == totals

expected = []
for stripe in range(STRIPES):
    early, late = ("permitted", "uncertain") if stripe < 100 else ("unpermitted", "unpermitted")
    west, top = stripe * 300, ROWS * 10
    expected.append((early, DATES[0], DATES[1], 5 * ROWS, west, 0, west + 50, top))
    expected.append((late, DATES[0], DATES[2], 3 * ROWS, west + 50, 0, west + 80, top))
    for north in range(top, 0, -30):
        expected.append((late, DATES[1], DATES[2], 1, west + 280, north - 10, west + 290, north))

patches = table("patches")
found = [
    (row["category"], row["last_intact"], row["first_cleared"])
    + tuple(int(row[name]) for name in ["cells", "west", "south", "east", "north"])
    for row in patches
]
assert sorted(found) == sorted(expected)
assert [int(row["patch"]) for row in patches] == list(range(1, len(expected) + 1))

# The report lists the same patches.
report = subprocess.check_output([os.environ["PROGRAM"], "."], text=True)
listed = [line.split() for line in report.splitlines() if line[:1].isdigit()]
assert listed == [[cell for cell in row.values() if cell][1:] for row in patches]

# With two sightings needed, only "Txx" is confirmed. The specks are too small to list.
with open("case.json", "w") as file:
    json.dump({"intact_from": 1, "confirm_sightings": 2, "list_from_cells": 2, "surveys": surveys}, file)
assert {row["category"]: int(row["cells"]) for row in table("zones")} == totals | {
    "unpermitted": (STRIPES - 100) * 5 * ROWS,
    "uncertain": 0,
    "unconfirmed": STRIPES * (3 * ROWS + specks),
}

*listed, small = table("patches")
assert [(row["category"], row["first_cleared"], row["permits"], int(row["cells"])) for row in listed] == (
    [("unpermitted", DATES[1], "", 5 * ROWS)] * (STRIPES - 100)
    + [("permitted", DATES[1], "P", 5 * ROWS)] * 100
    + [("unconfirmed", DATES[2], "P", 3 * ROWS)] * 100
    + [("unconfirmed", DATES[2], "", 3 * ROWS)] * (STRIPES - 100)
)
assert ",".join(small.values()) == (
    f"All,small,unconfirmed,first,,,,{STRIPES * specks},{STRIPES * specks / 100:.4f},0,"
    f"280,20,{COLUMNS * 10 - 10},{ROWS * 10}"
)

# Forty zones that overlap, and cover the grids between them, have the one zone's figures together.
whole = [{name: cell for name, cell in row.items() if name != "zone"} for row in table("zones")]
write_features("zones.geojson", [box({"name": f"Z{n}"}, 275 * n, min(275 * n + 700, COLUMNS)) for n in range(40)])
assert table("together") == whole

report = subprocess.check_output([os.environ["PROGRAM"], "."], text=True)
heading, rows = report.split("\n\n")[1:3]
assert heading == "All 40 zones together"
assert [line.split() for line in rows.splitlines()[1:]] == [[cell for cell in row.values() if cell] for row in whole]
