#!/bin/sh
# Runs a year of two sensors' readings, one a minute, for a tray that's put out from 06:00 to 18:00
# each day. The same moves are planned for the next year.
set -eu

cat > plan <<END
gap limit: 1m
planting: Lemon
sown: 2026-01-01
base: 10C
sensor: bench
milestone Leaves: 500 C-days
milestone Flowers: 3650 C-days
END

# Each day has 5 C-days on the bench and 12 chill-hours in the frame.
awk 'BEGIN {
  print "time,sensor,temperature"
  split("31 28 31 30 31 30 31 31 30 31 30 31", days_in)
  for (year = 2026; year <= 2027; year++)
    for (month = 1; month <= 12; month++)
      for (day = 1; day <= days_in[month]; day++) {
        date = sprintf("%d-%02d-%02d", year, month, day)
        printf "moved: %s 06:00 to frame\nmoved: %s 18:00 to bench\n", date, date >> "plan"
        for (minute = 0; year == 2026 && minute < 1440; minute++) {
          at = sprintf("%s %02d:%02d", date, minute / 60, minute % 60)
          printf "%s,bench,20C\n%s,frame,4C\n", at, at
        }
      }
  print "2027-01-01 00:00,bench,20C"
}' > log

"$PROGRAM" plan log --daily > out
grep -qF '1825.0 C-days above 10C (bench, frame, bench, ' out
grep -qF '4380.0 chill-hours below 45F (bench, frame, bench, ' out
grep -x '  moved    to bench on 2026-12-31, at 1822.5 C-days' out
grep -x '  reached  Leaves on 2026-04-10' out
grep -x '  next     Flowers around 2027-12-31' out
test "$(grep -c '^  moved ' out)" = 730
test "$(grep -c '^  planned ' out)" = 730
test "$(grep -c '^  *then ' out)" = 730
test "$(grep -c '^  2026-.* 5\.0  *12\.0  *-$' out)" = 365
