#!/usr/bin/env python3
"""Has another program read or overwrite a grid on a real disk, while the built program is running."""
import json
import os
import subprocess
import sys
import time

subprocess.run([sys.executable, os.path.dirname(__file__) + "/../example/make.py", "."], check=True)
subprocess.run("touch -r case.json *.bil", shell=True, check=True)

# The warnings about these fill a pipe, which holds the run between checking and reading the grids.
with open("permits.geojson") as file:
    permits = json.load(file)
far = {"type": "Polygon", "coordinates": [[[900, 0], [990, 0], [900, 90], [900, 0]]]}
for n in range(20_000):
    properties = {"id": f"Far{n}", "from": "2020-01-01", "to": "2020-01-01"}
    permits["features"].append({"properties": properties, "geometry": far})
with open("permits.geojson", "w") as file:
    json.dump(permits, file)


def run_during(command):
    with subprocess.Popen([os.environ["PROGRAM"], "."], stdout=subprocess.PIPE, stderr=subprocess.PIPE) as run:
        assert b"Far0" in run.stderr.readline()
        time.sleep(0.05)  # The disk's clock has to tick.
        subprocess.run(command, shell=True, check=True)
        report, _ = run.communicate(timeout=30)
    return run.returncode, report != b""


assert run_during("cat *.bil > /dev/null") == (0, True)
assert run_during("cp -p 2023-07-01.bil 2025-07-01.bil") == (2, False)
assert run_during("cp -p 2023-07-01-cloud.bil 2024-07-01-cloud.bil") == (2, False)
