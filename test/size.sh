#!/bin/sh
# Runs a year of readings, one a minute, in which every line crosses both thresholds.
set -eu

cat > plan <<END
gap limit: 1m
planting: Pea
sown: 2026-01-01
base: 10C
chill below: 10C
milestone Halfway: 3650 chill-hours
END

# The temperature goes between 5C and 11C, so each day has 20 chill-hours and a twelfth of a C-day.
awk 'BEGIN {
  print "time,temperature"
  split("31 28 31 30 31 30 31 31 30 31 30 31", days_in)
  for (month = 1; month <= 12; month++)
    for (day = 1; day <= days_in[month]; day++)
      for (minute = 0; minute < 1440; minute++)
        printf "2026-%02d-%02d %02d:%02d,%s\n",
          month, day, minute / 60, minute % 60, minute % 2 ? "51.8F" : "5C"
  print "2027-01-01 00:00,5C"
}' > log

"$PROGRAM" plan log --daily > out
grep -F '30.4 C-days above 10C' out
grep -F '7300.0 chill-hours below 10C' out
grep -x '  reached  Halfway on 2026-07-02' out
test "$(grep -c '^  2026-.* 0\.1  *20\.0  *-$' out)" = 365
