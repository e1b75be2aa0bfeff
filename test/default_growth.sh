#!/bin/sh
# By default, a record may add 131,072 pages to its file, and no more.
set -eu

"$PROGRAM" encode - far.log --page-size 512 <<END
write 1:0 0 good
commit
write 1:131072 0 edge
commit
write 2:0 0 half
truncate 1 1
write 1:131073 0 far
commit
END
{
  "$PROGRAM" replay far.log far 2>&1 || echo "exit $?"
  "$PROGRAM" read far 1:0 1:131072 2:0
  ls far/pages
  "$PROGRAM" replay far.log far --max-growth 131073
} > out

diff - out <<END
standby: commit 3 is refused: page 1:131073 would grow its file by more than --max-growth 131072
exit 1
commit 2
1:0 good
1:131072 edge
2:0 (past the end)
1
replayed to commit 3
END
