#!/bin/sh
# Encodes a script that standard input is redirected from, which the log mustn't overwrite.
set -eu

example="$(dirname "$0")/../examples/facilities.txt"
"$PROGRAM" encode "$example" named.log
"$PROGRAM" encode - redirected.log < "$example"
cmp named.log redirected.log

echo commit > script
if "$PROGRAM" encode - script < script 2> error; then exit 1; fi
echo "standby: the log would overwrite its script" | diff - error
echo commit | diff - script
