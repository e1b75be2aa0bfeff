#!/bin/sh
# Replay mustn't change a backup that was restored with hard links.
set -eu

"$PROGRAM" encode - linked.log <<END
write 1:0 0 a1
commit
insert 1:0 0 a2
commit
END
"$PROGRAM" replay linked.log first --until 1 > /dev/null
"$PROGRAM" backup first kept > /dev/null
cp -al kept linked
{
  "$PROGRAM" replay linked.log linked 2>&1 || echo "exit $?"
  ls -A linked
  "$PROGRAM" read kept 1:0
  "$PROGRAM" backup linked unlinked
  "$PROGRAM" replay linked.log unlinked
} > out

diff - out <<END
standby: the standby's file linked/pages/1 has another hard link, which replay would change too
exit 1
pages
restart
commit 1
1:0 a1
backed up commit 1
replayed to commit 2
END
