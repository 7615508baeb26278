#!/bin/sh
# Runs the built program, $PROGRAM, on the example. It starts in an empty folder.
set -eu
here=$(dirname "$0")

# Runs the program, saves what it prints in the files out and err, and checks its exit code.
expect_exit() {
  expected=$1
  shift
  code=0
  "$PROGRAM" "$@" > out 2> err || code=$?
  [ "$code" = "$expected" ] || { echo "$*: exit code $code, not $expected: $(cat err)"; exit 1; }
}

python3 "$here/../example/make.py" demo
expect_exit 0 demo
diff "$here/../example/report.txt" out

# A case may have more grids than the program may keep open.
(ulimit -n 20; expect_exit 0 demo)
diff "$here/../example/report.txt" out

expect_exit 0 --help
grep -q usage out
grep -q 'csv together' out

expect_exit 2 missing
grep -q 'no such file or folder' err

# Output that's lost mustn't look like success.
if [ -e /dev/full ]; then
  code=0
  "$PROGRAM" demo > /dev/full 2> err || code=$?
  [ "$code" = 3 ] || { echo "a full disk gave exit code $code"; exit 1; }
fi

# A link doesn't make one survey's vegetation into another's.
cp -R demo linked
ln -sf 2023-07-01.bil linked/2024-07-01.bil
expect_exit 1 linked
grep -q 'is the vegetation of 2023-07-01' err

printf x >> demo/2024-07-01.bil
expect_exit 1 demo
grep -q 'has 121 bytes' err
[ ! -s out ]
