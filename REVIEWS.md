# Reviews

## 2027-01-08, at d5e69fb
I found one bug, which is about speed, and no figure, date or mark that breaks the written rules.

### What I tried
- 3,000 drawn greenhouses against my own exact model, with errors, gaps, nights, made and planned moves, mixed scales, shuffled and overlapping files, and six zones. Totals, gaps, error counts, milestone dates, estimates and marks all matched.
- 12,000 glitching logs of the night that the clocks go back, cut into two or three files, with and without offsets. The error value that was written never mattered. Without offsets, each was right or refused, unless it never showed the clocks going back, which README.md warns of.
- Odd times, limits, error lists, headings, quotes and line endings, the years 0 and 9999, a file given twice, a link, pipes, its own output as input, and a full disk.
- A year of noisy readings every 10 seconds (3 s), and one of readings every minute with 20 plantings (3 to 13 s).

### Bug: many planned moves take minutes on a week of unrounded readings
The input is a 1 MB log from a greenhouse that's heated to the base at night, by a logger that writes its floats in full. The plants go out and in each day of the coming year, as in test/moves.sh.

```python
import datetime as D, math, random
random.seed(1)
start = D.datetime(2026, 1, 1)
with open("log.csv", "w") as f:
    print("time,sensor,temperature (C)", file=f)
    for m in range(7 * 1440):
        at = start + D.timedelta(minutes=m, seconds=random.random())
        sun = max(0, -8 * math.cos(m / 1440 * 2 * math.pi))
        for sensor in "bench", "frame":
            print(f"{at},{sensor},{10 + sun + random.gauss(0, 0.15)}", file=f)
with open("plan.txt", "w") as f:
    print("gap limit: 3h", file=f)
    for _ in range(4):
        print("planting: Lemon\nsown: 2026-01-01\nbase: 10C\nsensor: bench", file=f)
        print("milestone Ripe: 900 C-days", file=f)
        for k in range(365):
            day = start.date() + D.timedelta(8 + k)
            print(f"moved: {day} 08:00 to frame\nmoved: {day} 18:00 to bench", file=f)
```

- **Right:** `warmth plan.txt log.csv` should answer in a second or two. With the temperatures cut to two decimals it takes 0.7 s, and gives the same date. README.md allows moves "as often as you like", and NOTES.md allows 24 decimals.
- **Seen:** it took 138 s to print "Ripe around 2026-12-17". One planting takes 0.02 s with no planned moves, 0.2 s with 14 days of them, 4 s with 90, 14 s with 180 and 42 s with 365. So a fortnight of hardening off isn't hurt.

### For the owner to decide
Each of these is as README.md or NOTES.md describes, or is left open by them, but could hurt a grower. The worst come first.

1. **A glitch can still cost warmth.** In an hourly log at 20C with `gap limit: 90m`, one listed 85C takes the total from 20.0 to 19.2 C-days. It moves a 9.5 C-day milestone to the next day, marked as uncertain. The ticket says that a glitch costs nothing, and the spec that a gap adds nothing. This is the open question in NOTES.md.
2. **A column that's named a little differently is ignored without a word.** Under `time,sensor id,temperature`, a probe at 20C and one at 0C that log a minute apart become one zigzag. A day gave 2.5 C-days and 8.7 chill-hours, where the first probe had 10.0 and none. Beside a `light` column, `temperature °C` is "not measured".
3. **A probe that has only errors hands its planting to another.** If the plan names no sensor, and the bench writes only 85C, the planting silently follows the frame, which only the brackets show. If the plan names the bench, the whole report is refused with "no temperature readings from 'bench'", and no word of its errors.
4. **A long gap limit hides lost time, and lights up the night.** With `24h`, a first reading 23 hours after the sowing loses those hours, and a milestone comes a day late with no mark. A meter that logs 100umol from 06:00 to 18:00 gives 21.6 mol in three days and not 13.0, also with no mark. With `2d`, a lagging sensor's estimate was dated the day before the report's end.
5. **An error can upset the hour that the clocks repeat.** In London on 2026-10-25, `01:00,85C` and then a retry of `01:00,20C` puts the retry an hour later. A log that goes on through both hours is refused, and one that stops at 01:30 gets a false gap. The ticket says that an error doesn't conflict with a reading for the same time. An hourly log with `01:00:15` and then `01:00:21` has both put in the first hour, without a warning.
6. **Error values have to match very closely, and be possible.** `-196.600006F`, which is -127C as a 32-bit float, isn't caught, and added 1.8 chill-hours. `-999C` can't be listed, so a probe that writes it still needs its rows deleted by hand.
7. **Some damage reads as data.** Under `temperature (C)`, a last row that's cut from `20` to `2`, with no newline, counts as 2C. Ditto marks (`"`) in the notes of two rows make one CSV cell, so the second row's reading is lost. One row dated 2062 becomes the report's end, and takes the estimate away.
8. **Daytime paces run high.** A thermometer that's silent from 18:00 to 06:00 is given 10.0 C-days a day while its total gains 5. A sleeping light meter's first day shows 4.3 mol, but "8.6 a day", until midnight.
9. **A log of bare dates is refused where the clocks skip midnight,** as for `2026-09-06` in America/Santiago.
