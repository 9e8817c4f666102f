#!/bin/sh
# Tests the output and exit codes of the built program, $PROGRAM. It runs in an empty folder.
set -eu

printf 'name,latitude,longitude,families\nDelray,42.30,-83.1,30\n' > homes.csv
printf 'name,latitude,longitude,capacity,pinned\nChurch,42.31,-83.1,25,\n' > hosts.csv
"$PROGRAM" homes.csv hosts.csv --stops 1 --max-trip 1 > out
grep -q 'Delray  *25  0.70  Church' out
grep -q 'Delray  *5  the stops within the limit are full' out

code=0
"$PROGRAM" homes.csv missing.csv --stops 1 --max-trip 1 2> err || code=$?
[ "$code" = 2 ]
grep -q 'missing.csv: no such file or folder' err

code=0
"$PROGRAM" homes.csv hosts.csv --stops 1 --max-trip 1 > /dev/full 2> err || code=$?
[ "$code" = 3 ]
grep -q 'the output is incomplete' err

"$PROGRAM" --help > out
grep -q -- '--max-trip MILES' out
grep -q -- '--skip HOST' out
