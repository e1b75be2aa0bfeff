#!/bin/sh
# Runs README.md's example with the built program, $PROGRAM, in an empty folder.
set -eu

"$PROGRAM" encode - log < "$(dirname "$0")/../examples/facilities.txt"
{
  "$PROGRAM" replay log site --until 2 --workers 4
  "$PROGRAM" read site 1:0 1:1
  "$PROGRAM" replay log site
  "$PROGRAM" status site
} > out

diff - out <<END
replayed to commit 2
commit 2
1:0 boiler.lift.
1:1 pump.
replayed to commit 3
commit 3
restart point: commit 3, byte 294 of the log
page size: 8192
file 1: 2 pages
file 2: 0 pages
END

# The log mustn't overwrite its script, even if that comes by standard input.
echo commit > script
if "$PROGRAM" encode - script < script 2> error; then exit 1; fi
echo "standby: the log would overwrite its script" | diff - error
echo commit | diff - script
