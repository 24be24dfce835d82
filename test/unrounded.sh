#!/bin/sh
# Plans two moves a day for a year, after a week of unrounded readings that hover at the base each
# night. Every crossing has its own denominator, so each pace is a fraction with thousands of digits.
set -eu

# This generator gives the same noise in every awk.
awk 'function noise() { seed = seed * 16807 % 2147483647; return seed / 2147483647 }
BEGIN {
  seed = 1
  print "time,sensor,temperature (C)"
  for (minute = 0; minute < 7 * 1440; minute++) {
    at = sprintf("2025-12-%02d %02d:%02d:%09.6f",
      25 + minute / 1440, minute / 60 % 24, minute % 60, noise())
    sun = -8 * cos(minute / 1440 * 6.283185)
    for (sensor = 0; sensor < 2; sensor++)
      printf "%s,shelf %d,%.12f\n", at, sensor, 9.75 + (sun > 0 ? sun : 0) + noise() / 2
  }
}' > log

awk 'BEGIN {
  print "gap limit: 3h"
  split("31 28 31 30 31 30 31 31 30 31 30 31", days_in)
  for (planting = 0; planting < 4; planting++) {
    print "planting: Lemon\nsown: 2025-12-25\nbase: 10C\nsensor: shelf 0\nmilestone Ripe: 900 C-days"
    for (month = 1; month <= 12; month++)
      for (day = 1; day <= days_in[month]; day++)
        for (hour = 8; hour <= 18; hour += 10)
          printf "moved: 2026-%02d-%02d %02d:00 to shelf %d\n", month, day, hour, ++moves % 2
  }
}' > plan

# The limit is in seconds of the processor's time, so a busy machine doesn't use it up.
(ulimit -t 15 && "$PROGRAM" plan log > out)
test "$(grep -c '^  planned ' out)" = 2920
test "$(grep -c '^  next     Ripe around 2026-12-09$' out)" = 4
test "$(grep -c '^  *882.1 C-days to go, at 2.6 a day ' out)" = 4
test "$(grep -c '^  *then ' out)" = 2744
