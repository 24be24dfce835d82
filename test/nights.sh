#!/bin/sh
# Runs a year of light readings, one a minute, from a meter that sleeps from 18:00 to 06:00.
set -eu
. "$(dirname "$0")/calendar.sh"

cat > plan <<END
zone: Europe/London
gap limit: 1m
planting: Lettuce
sown: 2026-01-02
base: 10C
milestone Cut: 4000 mol
END

minutes_of 2026 | awk '
  BEGIN { print "time,temperature,light" }
  "06:00" <= $2 && $2 <= "18:00" { print $0 ",,250umol" }
  END { print "2027-01-01 00:00,5C," }
' > log

"$PROGRAM" plan log --daily > out
grep -F '3931.2 mol, 10.8 a day' out
grep -F 'Cut around 2027-01-07 (uncertain: after a gap)' out
grep -F '68.8 mol to go, at 10.8 a day over 168.0 recent hours' out
test "$(grep -c '^  2026-.* 10\.8\*$' out)" = 364
