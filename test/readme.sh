#!/bin/sh
# Runs README.md's example with the built program, $PROGRAM, in an empty folder.
set -eu

"$PROGRAM" encode "$(dirname "$0")/../examples/facilities.txt" log
{
  "$PROGRAM" replay log site --until 2 --workers 4
  "$PROGRAM" read site 1:0 1:1
  "$PROGRAM" replay log site
  "$PROGRAM" status site
  "$PROGRAM" encode "$(dirname "$0")/../examples/facilities.txt" segments --segment-commits 1
  "$PROGRAM" backup site spare
  "$PROGRAM" trim segments site spare
} > out

diff - out <<END
replayed to commit 2
commit 2
1:0 boiler.lift.
1:1 pump.
replayed to commit 3
commit 3
restart point: commit 3, byte 294 of the log
page size: 8192
file 1: 2 pages
file 2: 0 pages
backed up commit 3
removed 2 segments
the log starts at commit 3
END
