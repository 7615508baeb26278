"""Writes a small, made-up case to try the program on: python3 example/make.py FOLDER"""
import json
import os
import sys

WEST, NORTH, SIDE = 500_000, 8_000_000, 30

# T is trees, . is bare ground and ~ is cloud. The permits cover the six western columns.
SURVEYS = {
    "2023-07-01": """
        TTTTTTTTTTTTTTTT~~TT
        TTTTTTTTTTTTTTTT~~TT
        TTTTTTTTTTTTTTTTTTTT
        TTTTTTTTTTTTTTTTTTTT
        ..TTTTTTTTTTTTTTTTTT
        ..TTTTTTTTTTTTTTTTTT""",
    "2024-07-01": """
        T........TTTTTTT~.TT
        T........TTTTTTT~.TT
        TTTTTTTTTTT~~~~TTTTT
        TTTTTTTTTT~~~~~~TTTT
        ..TTTTTTTTT~~~~TTTTT
        ..TTTTTTTTTTTTTTTTTT""",
    "2025-07-01": """
        T........TTTTTTT~.TT
        T........TTTTTTT~.TT
        TTTTTTTTTTTTTTTTTTTT
        TTT...TTTTTT....TTTT
        ..T...TTTTTT....T~~~
        ..TTTTTTTTTTTTTTT~~~""",
}


def columns(first, end, **properties):
    west, east, south = WEST + first * SIDE, WEST + end * SIDE, NORTH - 6 * SIDE
    ring = [[west, south], [east, south], [east, NORTH], [west, NORTH], [west, south]]
    geometry = {"type": "Polygon", "coordinates": [ring]}
    return {"type": "Feature", "properties": properties, "geometry": geometry}


def write_json(name, value):
    with open(name, "w") as file:
        json.dump(value, file, indent=2)


def write_grid(name, rows, values):
    with open(f"{name}.bil", "wb") as file:
        file.write(bytes(values[mark] for row in rows for mark in row))
    with open(f"{name}.hdr", "w") as file:
        file.write(f"NCOLS {len(rows[0])}\nNROWS {len(rows)}\nXDIM {SIDE}\nYDIM {SIDE}\n")
        file.write(f"ULXMAP {WEST + SIDE / 2}\nULYMAP {NORTH - SIDE / 2}\n")


if len(sys.argv) != 2:
    sys.exit(__doc__)
os.makedirs(sys.argv[1], exist_ok=True)
os.chdir(sys.argv[1])

for date, picture in SURVEYS.items():
    # Cloud reads as bare ground in the vegetation grid, and only the mask tells them apart.
    write_grid(date, picture.split(), {"T": 85, ".": 5, "~": 0})
    write_grid(f"{date}-cloud", picture.split(), {"T": 0, ".": 0, "~": 1})

surveys = [{"date": d, "vegetation": f"{d}.bil", "cloud": f"{d}-cloud.bil"} for d in SURVEYS]
write_json("case.json", {"intact_from": 30, "surveys": surveys})

zones = [columns(0, 10, name="River flats"), columns(10, 20, name="Stone country")]
write_json("zones.geojson", {"type": "FeatureCollection", "features": zones})

permits = [
    columns(0, 6, **{"id": "CP-17", "from": "2023-01-01", "to": "2023-12-31"}),
    columns(0, 6, **{"id": "CP-42", "from": "2024-01-01", "to": "2024-12-31"}),
]
write_json("permits.geojson", {"type": "FeatureCollection", "features": permits})
