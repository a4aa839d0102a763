#!/bin/sh
# Runs the built program, $PROGRAM, in an empty folder.
set -e

"$PROGRAM" watch --town 1 > out
grep -q 'ELECTION DAY' out
