#!/usr/bin/env python3
"""Runs the built program on the example, with one permit whose outline has 200,000 spikes. Trimming
it takes a fraction of a second, and far longer if each side is compared with every other."""
import json
import os
import subprocess
import sys

subprocess.run([sys.executable, os.path.dirname(__file__) + "/../example/make.py", "."], check=True)


def report(corners):
    ring = [[500_000 + east, 8_000_000 - south] for east, south in corners + corners[:1]]
    properties = {"id": "P", "from": "2020-01-01", "to": "9999-12-31"}
    permit = {"properties": properties, "geometry": {"type": "Polygon", "coordinates": [ring]}}
    with open("permits.geojson", "w") as file:
        file.write(json.dumps({"features": [permit]}))
    return subprocess.check_output([os.environ["PROGRAM"], "."], timeout=30)


# Half of the spikes share a line. The others each have their own slant, and a corner on the way back.
spikes = [(180, 45)]
for n in range(100_000):
    spikes += [(590 + n, 45), (180, 45), (580, 45 + n / 500), (380, 45 + n / 1000), (180, 45)]

north, south = [(0, 0), (180, 0)], [(180, 180), (0, 180)]
assert report(north + spikes + south) == report(north + south)
