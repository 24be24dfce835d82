#!/bin/sh
# Runs a year of light readings, one a minute, from a meter that sleeps from 18:00 to 06:00.
set -eu

cat > plan <<END
zone: Europe/London
gap limit: 1m
planting: Lettuce
sown: 2026-01-02
base: 10C
milestone Cut: 4000 mol
END

awk 'BEGIN {
  print "time,temperature,light"
  split("31 28 31 30 31 30 31 31 30 31 30 31", days_in)
  for (month = 1; month <= 12; month++)
    for (day = 1; day <= days_in[month]; day++)
      for (minute = 360; minute <= 1080; minute++)
        printf "2026-%02d-%02d %02d:%02d,,250umol\n", month, day, minute / 60, minute % 60
  print "2027-01-01 00:00,5C,"
}' > log

"$PROGRAM" plan log --daily > out
grep -F '3931.2 mol, 10.8 a day' out
grep -F 'Cut around 2027-01-07 (uncertain: after a gap)' out
grep -F '68.8 mol to go, at 10.8 a day over 168.0 recent hours' out
test "$(grep -c '^  2026-.* 10\.8\*$' out)" = 364
