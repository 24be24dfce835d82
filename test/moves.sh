#!/bin/sh
# Runs a year of two sensors' readings, one a minute, for a tray that's put out from 06:00 to 18:00
# each day. The same moves are planned for the next year.
set -eu
. "$(dirname "$0")/calendar.sh"

cat > plan <<END
gap limit: 1m
planting: Lemon
sown: 2026-01-01
base: 10C
sensor: bench
milestone Leaves: 500 C-days
milestone Flowers: 3650 C-days
END

for date in $(dates_of 2026) $(dates_of 2027); do
  echo "moved: $date 06:00 to frame"
  echo "moved: $date 18:00 to bench"
done >> plan

# Each day has 5 C-days on the bench and 12 chill-hours in the frame.
minutes_of 2026 | awk '
  BEGIN { print "time,sensor,temperature" }
  { print $0 ",bench,20C"; print $0 ",frame,4C" }
  END { print "2027-01-01 00:00,bench,20C" }
' > log

"$PROGRAM" plan log --daily > out
grep -qF '1825.0 C-days above 10C (bench, frame, bench, ' out
grep -qF '4380.0 chill-hours below 45F (bench, frame, bench, ' out
grep -x '  moved    to bench on 2026-12-31, at 1822.5 C-days' out
grep -x '  reached  Leaves on 2026-04-10' out
grep -x '  next     Flowers around 2027-12-31' out
test "$(grep -c '^  moved ' out)" = 730
test "$(grep -c '^  planned ' out)" = 730
test "$(grep -c '^  *then ' out)" = 730
test "$(grep -c '^  2026-.* 5\.0  *12\.0  *-$' out)" = 365
