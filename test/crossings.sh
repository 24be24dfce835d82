#!/bin/sh
# Runs a year of readings, one a minute, in which every line crosses both thresholds.
set -eu
. "$(dirname "$0")/calendar.sh"

cat > plan <<END
gap limit: 1m
planting: Pea
sown: 2026-01-01
base: 10C
chill below: 10C
milestone Halfway: 3650 chill-hours
END

# The temperature goes between 5C and 11C, so each day has 20 chill-hours and a twelfth of a C-day.
minutes_of 2026 | awk '
  BEGIN { print "time,temperature" }
  { print $0 "," (NR % 2 ? "5C" : "51.8F") }
  END { print "2027-01-01 00:00,5C" }
' > log

"$PROGRAM" plan log --daily > out
grep -F '30.4 C-days above 10C' out
grep -F '7300.0 chill-hours below 10C' out
grep -x '  reached  Halfway on 2026-07-02' out
test "$(grep -c '^  2026-.* 0\.1  *20\.0  *-$' out)" = 365
