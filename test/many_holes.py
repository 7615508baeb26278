#!/usr/bin/env python3
"""Runs the built program on a zone of 50,000 slanting strips with three holes in each. Checking its
rings takes a fraction of a second, and minutes if each corner is compared with every strip."""
import json
import os
import subprocess

STRIPS, LENGTH, SLANT = 50_000, 400_000, 500_000

for name, value in [("before", 1), ("after", 0), ("clear", 0)]:
    with open(f"{name}.bil", "wb") as file:
        file.write(bytes([value]) * 4)
    with open(f"{name}.hdr", "w") as file:
        file.write("NCOLS 2\nNROWS 2\nXDIM 500000\nYDIM 500000\nULXMAP 250000\nULYMAP 700000\n")
surveys = [
    {"date": "2020-06-01", "vegetation": "before.bil", "cloud": "clear.bil"},
    {"date": "2021-06-01", "vegetation": "after.bil", "cloud": "clear.bil"},
]
with open("case.json", "w") as file:
    json.dump({"intact_from": 1, "surveys": surveys}, file)
with open("permits.geojson", "w") as file:
    json.dump({"features": []}, file)

# Each strip is 4 m wide, and they're joined along the south.
outline, holes = [[0, -10]], []
for west in range(0, 8 * STRIPS, 8):
    outline += [[west, 0], [west + SLANT, LENGTH], [west + SLANT + 4, LENGTH], [west + 4, 0]]
    for quarter in 1, 2, 3:
        x, y = west + quarter * SLANT // 4, quarter * LENGTH // 4
        holes.append([[x + 1, y], [x + 3, y], [x + 7, y + 4]])
outline.append([8 * STRIPS, -10])


def run():
    rings = [ring + ring[:1] for ring in [outline, *holes]]
    zone = {"properties": {"name": "Strips"}, "geometry": {"type": "Polygon", "coordinates": rings}}
    with open("zones.geojson", "w") as file:
        file.write(json.dumps({"features": [zone]}))
    return subprocess.run([os.environ["PROGRAM"], "."], capture_output=True, text=True, timeout=30)


accepted = run()
assert (accepted.returncode, accepted.stderr) == (0, ""), accepted.stderr

# One corner of the last hole is moved to just beyond its strip.
holes[-1][1][0] += 1.000001
refused = run()
assert (refused.returncode, refused.stdout) == (1, "")
assert "Strips has a ring that's partly outside" in refused.stderr
