#!/bin/sh
# Runs a year of readings, one a minute, in which every other one is an error. The log is named
# twice, as if two exports overlapped.
set -eu
. "$(dirname "$0")/calendar.sh"

cat > plan <<END
gap limit: 2m
error values: 85C, -127C
planting: Pea
sown: 2026-01-01
base: 10C
END

minutes_of 2026 | awk '
  BEGIN { print "time,temperature (C)"; split("20 85 20 -127", values) }
  { print $0 "," values[(NR - 1) % 4 + 1] }
  END { print "2027-01-01 00:00,20" }
' > log

"$PROGRAM" plan log log > out
diff - out <<END
Readings through 2027-01-01 00:00 UTC
Error values left out: 262800 from unnamed

Pea, sown 2026-01-01
  warmth  3650.0 C-days above 10C
  chill   0.0 chill-hours below 45F
  light   not measured
END
