#!/bin/sh
# Runs the built program, $PROGRAM, in an empty folder.
set -e

"$PROGRAM" --town 1 > out
grep -q '3 GEESE' out
