#!/bin/sh
# Tests the exit codes of the built program, $PROGRAM. It runs in an empty folder.
set -eu

"$PROGRAM" --help | grep -q usage

code=0
"$PROGRAM" missing > out 2> err || code=$?
[ "$code" = 2 ]
[ ! -s out ]
grep -q 'no such file or folder' err
