#!/bin/sh
# Tries the built program, $PROGRAM. It runs in an empty folder.
set -eu

printf '0 1 2\n3 1\n' > trace
test "$("$PROGRAM" trace)" = "4 ticks, 2 pages"
