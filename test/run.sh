#!/bin/sh
# Tries the built program, $PROGRAM, in an empty folder.
set -eu

printf 'write 1:0 0 pump\ncommit\n' | "$PROGRAM" encode - log
test "$(head -c 8 log)" = STANDBY1
