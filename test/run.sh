#!/bin/sh
# Runs the built program, $PROGRAM, in an empty folder.
set -e

"$PROGRAM" --town 1 > out
test "$(grep -c trusts out)" = 25
