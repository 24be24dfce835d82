#!/bin/sh
# Runs a year of readings, one a minute, in which every other one is an error. The log is named
# twice, as if two exports overlapped.
set -eu

cat > plan <<END
gap limit: 2m
error values: 85C, -127C
planting: Pea
sown: 2026-01-01
base: 10C
END

awk 'BEGIN {
  print "time,temperature (C)"
  split("31 28 31 30 31 30 31 31 30 31 30 31", days_in)
  split("20 85 20 -127", values)
  for (month = 1; month <= 12; month++)
    for (day = 1; day <= days_in[month]; day++)
      for (minute = 0; minute < 1440; minute++)
        printf "2026-%02d-%02d %02d:%02d,%s\n",
          month, day, minute / 60, minute % 60, values[minute % 4 + 1]
  print "2027-01-01 00:00,20"
}' > log

"$PROGRAM" plan log log > out
diff - out <<END
Readings through 2027-01-01 00:00 UTC
Error values left out: 262800 from unnamed

Pea, sown 2026-01-01
  warmth  3650.0 C-days above 10C
  chill   0.0 chill-hours below 45F
  light   not measured
END
