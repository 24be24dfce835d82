#!/bin/sh
# Tests the output and exit codes of the built program, $PROGRAM. It runs in an empty folder.
set -eu

printf 'gap limit: 1d\nplanting: Pea\nsown: 2026-03-01\nbase: 5C\n' > plan
printf 'time,temperature\n2026-03-01 00:00,10C\n2026-03-02 00:00,20C\n' > celsius
printf 'time,temperature\n2026-03-01 00:00,50F\n2026-03-02 00:00,68F\n' > fahrenheit

"$PROGRAM" plan celsius > out
grep -F '10.0 C-days above 5C' out
"$PROGRAM" plan - < fahrenheit | diff out -

code=0
"$PROGRAM" plan missing 2> err || code=$?
test "$code" = 2
grep -F 'no such file or folder' err
