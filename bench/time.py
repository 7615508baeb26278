"""Times each of the four outputs, written to a file, on each case, and prints the best of five.

    python3 bench/time.py PROGRAM FOLDER..."""
import subprocess
import sys
import tempfile
import time

if len(sys.argv) < 3:
    sys.exit(__doc__)


def seconds(command):
    with tempfile.TemporaryFile() as out:
        start = time.perf_counter()
        subprocess.run(command, stdout=out, check=True)
        return time.perf_counter() - start


total = 0
for folder in sys.argv[2:]:
    for options in [], ["--csv", "zones"], ["--csv", "patches"], ["--csv", "together"]:
        best = min(seconds([sys.argv[1], folder, *options]) for _ in range(5))
        total += best
        print(f"{best:6.3f} s  {folder} {' '.join(options)}")
print(f"{total:6.3f} s  in all")
