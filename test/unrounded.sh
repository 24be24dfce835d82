#!/bin/sh
# Plans a year of moves, after a week of unrounded readings that hover at the thresholds each night.
# Every crossing has its own denominator, so each pace is a fraction with thousands of digits.
set -eu
. "$(dirname "$0")/calendar.sh"

# Usage: report SENSORS PLANTINGS HOURS_OF_EACH_DAY'S_MOVES QUOTAS
report() {
  # This generator gives the same noise in every awk.
  awk -v sensors="$1" '
  function noise() { seed = seed * 16807 % 2147483647; return seed / 2147483647 }
  BEGIN {
    seed = 1
    print "time,sensor,temperature (C)"
    for (minute = 0; minute < 7 * 1440; minute++) {
      at = sprintf("2025-12-%02d %02d:%02d:%09.6f",
        25 + minute / 1440, minute / 60 % 24, minute % 60, noise())
      sun = -8 * cos(minute / 1440 * 6.283185)
      for (sensor = 0; sensor < sensors; sensor++)
        printf "%s,shelf %d,%.12f\n", at, sensor, 9.75 + (sun > 0 ? sun : 0) + noise() / 2
    }
  }' > log

  echo 'gap limit: 3h' > plan
  moves=0
  for _ in $(seq "$2"); do
    printf 'planting: Lemon\nsown: 2025-12-25\nbase: 10C\nchill below: 10C\nsensor: shelf 0\n'
    echo "milestone Ripe: $4"
    for date in $(dates_of 2026); do
      for hour in $3; do
        moves=$((moves + 1))
        printf 'moved: %s %02d:00 to shelf %d\n' "$date" "$hour" $((moves % $1))
      done
    done
  done >> plan

  # The limit is in seconds of the processor's time, so a busy machine doesn't use it up.
  (ulimit -t 15 && "$PROGRAM" plan log > out)
}

has_lines() { test "$(grep -c "^  *$2" out)" = "$1"; }

report 2 4 '8 18' '900 C-days'
has_lines 2920 'planned '
has_lines 4 'next     Ripe around 2026-12-09$'
has_lines 4 '882.1 C-days to go, at 2.6 a day '
has_lines 2744 'then '

# Each of two quotas comes to every stay, with more moves, and then with more places.
report 2 1 '1 4 7 10 13 16 19 22' '5000 C-days, 9000 chill-hours'
has_lines 1 'next     Ripe: over a year away'
has_lines 5840 'then '

report 10 1 '8 18' '5000 C-days, 9000 chill-hours'
has_lines 1 'next     Ripe: over a year away'
has_lines 1460 'then '
