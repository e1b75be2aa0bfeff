#!/bin/sh
# Runs README.md's example with the built program, $PROGRAM, in an empty folder.
set -eu

"$PROGRAM" encode - log < "$(dirname "$0")/../examples/facilities.txt"
{
  "$PROGRAM" replay log site --until 2 --workers 4
  "$PROGRAM" read site 1:0 1:1
  "$PROGRAM" replay log site
  "$PROGRAM" status site
  "$PROGRAM" encode "$(dirname "$0")/../examples/facilities.txt" segments --segment-commits 1
  "$PROGRAM" backup site spare
  "$PROGRAM" trim segments site spare
} > out

diff - out <<END
replayed to commit 2
commit 2
1:0 boiler.lift.
1:1 pump.
replayed to commit 3
commit 3
restart point: commit 3, byte 294 of the log
page size: 8192
file 1: 2 pages
file 2: 0 pages
backed up commit 3
removed 2 segments
the log starts at commit 3
END

# The log mustn't overwrite its script, even if that comes by standard input.
echo commit > script
if "$PROGRAM" encode - script < script 2> error; then exit 1; fi
echo "standby: the log would overwrite its script" | diff - error
echo commit | diff - script

# By default, a record may add 131,072 pages to its file, and no more.
"$PROGRAM" encode - far.log --page-size 512 <<END
write 1:0 0 good
commit
write 1:131072 0 edge
commit
write 2:0 0 half
truncate 1 1
write 1:131073 0 far
commit
END
{
  "$PROGRAM" replay far.log far 2>&1 || echo "exit $?"
  "$PROGRAM" read far 1:0 1:131072 2:0
  ls far/pages
  "$PROGRAM" replay far.log far --max-growth 131073
} > out

diff - out <<END
standby: commit 3 is refused: page 1:131073 would grow its file by more than --max-growth 131072
exit 1
commit 2
1:0 good
1:131072 edge
2:0 (past the end)
1
replayed to commit 3
END

# Replay mustn't change a backup that was restored with hard links.
"$PROGRAM" encode - linked.log <<END
write 1:0 0 a1
commit
insert 1:0 0 a2
commit
END
"$PROGRAM" replay linked.log first --until 1 > /dev/null
"$PROGRAM" backup first kept > /dev/null
cp -al kept linked
{
  "$PROGRAM" replay linked.log linked 2>&1 || echo "exit $?"
  ls -A linked
  "$PROGRAM" read kept 1:0
  "$PROGRAM" backup linked unlinked
  "$PROGRAM" replay linked.log unlinked
} > out

diff - out <<END
standby: the standby's file linked/pages/1 has another hard link, which replay would change too
exit 1
pages
restart
commit 1
1:0 a1
backed up commit 1
replayed to commit 2
END
