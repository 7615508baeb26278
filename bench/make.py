"""Writes a made-up case for a whole satellite tile over six years, to time the program on.

    python3 bench/make.py FOLDER SPECKS [SIDE]

In each survey, one cell in SPECKS dips under the threshold for that survey alone, or none if it's
0. The rest of the case is the same for any SPECKS. SIDE is the tile's width in cells, and the
default makes 5.8 GB of files."""
import datetime
import json
import math
import os
import random
import sys

if len(sys.argv) not in (3, 4):
    sys.exit(__doc__)
SPECKS = int(sys.argv[2])
SIDE = int(sys.argv[3]) if len(sys.argv) > 3 else 10_980
WEST, NORTH, METRES = 499_980, 8_100_000, 10
DATES = [datetime.date(2019 + n // 4, 2 + n % 4 * 3, 15) for n in range(24)]
SHARE = (SIDE / 10_980) ** 2  # A smaller tile has fewer permits and clearings.
os.makedirs(sys.argv[1], exist_ok=True)
os.chdir(sys.argv[1])
rng = random.Random(1)


def outline(x, y, radius, points, roughness):
    """A wavy ring around a point, in cells."""
    waves = [(k, rng.uniform(0, 2 * math.pi)) for k in (3, 7, 19, 61, 257, 1021) if 4 * k < points]
    ring = []
    for n in range(points):
        angle = 2 * math.pi * n / points
        r = radius * (1 + roughness * sum(math.sin(k * angle + p) / k**0.7 for k, p in waves))
        ring.append((x + r * math.cos(angle), y + r * math.sin(angle)))
    return ring


def write_features(name, features):
    def feature(properties, ring):
        ring = [[round(WEST + x * METRES, 2), round(NORTH - y * METRES, 2)] for x, y in ring]
        geometry = {"type": "Polygon", "coordinates": [ring + ring[:1]]}
        return {"type": "Feature", "properties": properties, "geometry": geometry}

    with open(name, "w") as file:
        json.dump({"type": "FeatureCollection", "features": [feature(*f) for f in features]}, file)


def blob(x, y, radius):
    """The rows of a ragged ellipse, as positions in a grid's file."""
    stretch = rng.uniform(0.7, 1.4)
    height = radius / stretch
    for row in range(max(0, math.ceil(y - height)), min(SIDE, math.ceil(y + height))):
        half = radius * stretch * math.sqrt(max(0, 1 - ((row - y) / height) ** 2))
        start = max(0, round(x - half + rng.uniform(-1.5, 1.5)))
        end = min(SIDE, round(x + half + rng.uniform(-1.5, 1.5)))
        if start < end:
            yield row * SIDE + start, row * SIDE + end


def paint(cells, rows, value):
    for start, end in rows:
        cells[start:end] = bytes([value]) * (end - start)


def anywhere(margin=0):
    return rng.uniform(margin, SIDE - margin), rng.uniform(margin, SIDE - margin)


zones = [({"name": "Claim area"}, outline(SIDE / 2, SIDE / 2, 0.4606 * SIDE, 20_000, 0.08))]
for n in range(40):
    angle, distance = rng.uniform(0, 2 * math.pi), 0.42 * SIDE * math.sqrt(rng.random())
    x, y = SIDE / 2 + distance * math.cos(angle), SIDE / 2 + distance * math.sin(angle)
    zones.append(({"name": f"Estate {n + 1}"}, outline(x, y, 0.056 * SIDE, 2_000, 0.3)))
write_features("zones.geojson", zones)

permits, places = [], []
for n in range(math.ceil(1_000 * SHARE)):
    first = DATES[0] + datetime.timedelta(days=rng.randrange(-365, 5 * 365))
    period = {"from": str(first), "to": str(first + datetime.timedelta(days=729))}
    places.append(anywhere())
    permits.append(({"id": f"CP-{n + 1}", **period}, outline(*places[-1], rng.uniform(15, 90), 50, 0.3)))
write_features("permits.geojson", permits)

clearings = [[] for _ in DATES]
for n in range(math.ceil(5_000 * SHARE)):
    hectares = rng.uniform(100, 500) if rng.random() < 0.03 else rng.uniform(1, 8)
    x, y = rng.choice(places) if n % 5 == 0 else anywhere()
    rows = blob(x + rng.uniform(-20, 20), y + rng.uniform(-20, 20), math.sqrt(hectares * 100 / math.pi))
    clearings[rng.randrange(1, len(DATES))].append(list(rows))


def write_grid(name, cells, no_data):
    with open(f"{name}.bil", "wb") as file:
        file.write(cells)
    with open(f"{name}.hdr", "w") as file:
        file.write(f"NCOLS {SIDE}\nNROWS {SIDE}\nXDIM {METRES}\nYDIM {METRES}\n{no_data}")
        file.write(f"ULXMAP {WEST + METRES / 2}\nULYMAP {NORTH - METRES / 2}\n")


ground = bytearray(rng.randbytes(SIDE * SIDE).translate(bytes(60 + n % 40 for n in range(256))))
speck_rng = random.Random(2)
for date, cleared in zip(DATES, clearings):
    for rows in cleared:
        paint(ground, rows, 8)
    vegetation, cloud = bytearray(ground), bytearray(SIDE * SIDE)
    for _ in range(SIDE * SIDE // SPECKS if SPECKS else 0):
        vegetation[speck_rng.randrange(SIDE * SIDE)] = 20

    hidden, wanted = 0, rng.uniform(0.02, 0.4) * SIDE * SIDE
    while hidden < wanted:
        rows = list(blob(*anywhere(), rng.uniform(0.005, 0.06) * SIDE))
        hidden += sum(cloud.count(0, start, end) for start, end in rows)
        paint(cloud, rows, 1)
        paint(vegetation, rows, 3)
    write_grid(str(date), vegetation, "NODATA 255\n")
    write_grid(f"{date}-cloud", cloud, "")

surveys = [{"date": str(d), "vegetation": f"{d}.bil", "cloud": f"{d}-cloud.bil"} for d in DATES]
with open("case.json", "w") as file:
    json.dump({"intact_from": 30, "surveys": surveys}, file)
