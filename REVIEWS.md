# Reviews

## 2027-01-08, at d5e69fb
I found one bug, which is about speed, and no figure, date or mark that breaks the written rules.

### What I tried
- 3,000 drawn greenhouses against my own exact model, with errors, gaps, nights, made and planned moves, mixed scales, shuffled and overlapping files, and six zones. Totals, gaps, error counts, milestone dates, estimates and marks all matched.
- 12,000 glitching logs of the night that the clocks go back, cut into two or three files, with and without offsets. The error value that was written never mattered. Without offsets, each was right or refused, unless it never showed the clocks going back, which README.md warns of.
- Odd times, limits, error lists, headings, quotes and line endings, the years 0 and 9999, a file given twice, a link, pipes, its own output as input, and a full disk.
- A year of noisy readings every 10 seconds (3 s), and one of readings every minute with 20 plantings (3 to 13 s).

### Bug: many planned moves take minutes on a week of unrounded readings
The input is a 1 MB log from a greenhouse that's heated to the base at night, by a logger that writes its floats in full. The plants go out and in each day of the coming year, as in test/moves.sh.

```python
import datetime as D, math, random
random.seed(1)
start = D.datetime(2026, 1, 1)
with open("log.csv", "w") as f:
    print("time,sensor,temperature (C)", file=f)
    for m in range(7 * 1440):
        at = start + D.timedelta(minutes=m, seconds=random.random())
        sun = max(0, -8 * math.cos(m / 1440 * 2 * math.pi))
        for sensor in "bench", "frame":
            print(f"{at},{sensor},{10 + sun + random.gauss(0, 0.15)}", file=f)
with open("plan.txt", "w") as f:
    print("gap limit: 3h", file=f)
    for _ in range(4):
        print("planting: Lemon\nsown: 2026-01-01\nbase: 10C\nsensor: bench", file=f)
        print("milestone Ripe: 900 C-days", file=f)
        for k in range(365):
            day = start.date() + D.timedelta(8 + k)
            print(f"moved: {day} 08:00 to frame\nmoved: {day} 18:00 to bench", file=f)
```

- **Right:** `warmth plan.txt log.csv` should answer in a second or two. With the temperatures cut to two decimals it takes 0.7 s, and gives the same date. README.md allows moves "as often as you like", and NOTES.md allows 24 decimals.
- **Seen:** it took 138 s to print "Ripe around 2026-12-17". One planting takes 0.02 s with no planned moves, 0.2 s with 14 days of them, 4 s with 90, 14 s with 180 and 42 s with 365. So a fortnight of hardening off isn't hurt.

### For the owner to decide
Each of these is as README.md or NOTES.md describes, or is left open by them, but could hurt a grower. The worst come first.

1. **A glitch can still cost warmth.** In an hourly log at 20C with `gap limit: 90m`, one listed 85C takes the total from 20.0 to 19.2 C-days. It moves a 9.5 C-day milestone to the next day, marked as uncertain. The ticket says that a glitch costs nothing, and the spec that a gap adds nothing. This is the open question in NOTES.md.
2. **A column that's named a little differently is ignored without a word.** Under `time,sensor id,temperature`, a probe at 20C and one at 0C that log a minute apart become one zigzag. A day gave 2.5 C-days and 8.7 chill-hours, where the first probe had 10.0 and none. Beside a `light` column, `temperature °C` is "not measured".
3. **A probe that has only errors hands its planting to another.** If the plan names no sensor, and the bench writes only 85C, the planting silently follows the frame, which only the brackets show. If the plan names the bench, the whole report is refused with "no temperature readings from 'bench'", and no word of its errors.
4. **A long gap limit hides lost time, and lights up the night.** With `24h`, a first reading 23 hours after the sowing loses those hours, and a milestone comes a day late with no mark. A meter that logs 100umol from 06:00 to 18:00 gives 21.6 mol in three days and not 13.0, also with no mark. With `2d`, a lagging sensor's estimate was dated the day before the report's end.
5. **An error can upset the hour that the clocks repeat.** In London on 2026-10-25, `01:00,85C` and then a retry of `01:00,20C` puts the retry an hour later. A log that goes on through both hours is refused, and one that stops at 01:30 gets a false gap. The ticket says that an error doesn't conflict with a reading for the same time. An hourly log with `01:00:15` and then `01:00:21` has both put in the first hour, without a warning.
6. **Error values have to match very closely, and be possible.** `-196.600006F`, which is -127C as a 32-bit float, isn't caught, and added 1.8 chill-hours. `-999C` can't be listed, so a probe that writes it still needs its rows deleted by hand.
7. **Some damage reads as data.** Under `temperature (C)`, a last row that's cut from `20` to `2`, with no newline, counts as 2C. Ditto marks (`"`) in the notes of two rows make one CSV cell, so the second row's reading is lost. One row dated 2062 becomes the report's end, and takes the estimate away.
8. **Daytime paces run high.** A thermometer that's silent from 18:00 to 06:00 is given 10.0 C-days a day while its total gains 5. A sleeping light meter's first day shows 4.3 mol, but "8.6 a day", until midnight.
9. **A log of bare dates is refused where the clocks skip midnight,** as for `2026-09-06` in America/Santiago.

## 2027-01-08, at 01dd4c1
A second review, of the same code, that looks where the first didn't. I found two bugs. Each gives a wrong answer with exit 0, though only in a narrow case.

### What I tried
- Offsets on only some rows of the repeated hour. That includes 4,000 drawn nights in two to four files, where I added an offset only when the program asked for one. All were right but one, which was refused for a conflict that it didn't have (bug 1).
- Estimates beside milestones that are reached, when temperature and light end at different times.
- 10,000 plans and logs spoiled with wide characters, escapes and stray separators. None panicked, or printed an escape.
- Text that resembles a time, a zone or a number, line numbers after blank lines and cells of two lines, and `-` given twice.
- A year of unrounded readings every minute, with 730 moves that are already made, or ten milestones, or `--daily`, or 365 recent days (1.1 s at most). A year in 8,760 files took under a second.

### Bug 1: adding the offset that's asked for makes overlapping readings count twice
```text
zone: Europe/London
gap limit: 1h
planting: Pea
sown: 2026-10-25 00:30
base: 10C
milestone Chilled: 1 chill-hours
```

a.csv and b.csv are the same export:

```text
time,temperature
2026-10-25 01:10,5C
2026-10-25 01:40,4C
```

`warmth plan.txt a.csv b.csv` says that a.csv:2 "needs an offset such as +01:00". Change that row's time to `2026-10-25 01:10+01:00`, and run it again.

- **Right:** 0.5 chill-hours and no milestone, as a.csv gives alone, or else a request for an offset in b.csv. NOTES.md says that a repeated reading counts once, and that a file doesn't carry on from an earlier one if its first row repeats a reading.
- **Seen:** b.csv's rows are put an hour later. The report runs through 01:40 GMT, with 1.5 chill-hours and "reached Chilled on 2026-10-25", which has no mark.

Offsets in one file can lose time too. With the same plan and 5C in every row, give a.csv the times `00:30`, `01:15+01:00` and `01:00+00:00` of that date, and b.csv `01:45` and `02:30`.

- **Right:** 3.0 chill-hours and no gap, since b.csv carries on from a file that stopped in that hour. The program gives that if the offsets are left out, or if the five rows are in one file.
- **Seen:** 1.5 chill-hours, and a gap of 1.5 hours that never happened, which marks later dates as uncertain.

### Bug 2: the next milestone is estimated before the one that it follows
```text
gap limit: 36h
planting: Pea
sown: 2026-03-01 08:00
base: 10C
milestone Sprouted: 35 mol
milestone Leaves: 32 C-days
```

```text
time,sensor,temperature,light
2026-03-01 08:00,bench,20C,100umol
2026-03-02 08:00,bench,20C,100umol
2026-03-03 08:00,bench,20C,100umol
2026-03-04 08:00,bench,20C,100umol
2026-03-05 12:00,bench,,100umol
```

- **Right:** "Leaves around 2026-03-05". Leaves needs Sprouted's 35 mol too, and that wasn't met until the 5th. NOTES.md lets an estimate be before the report's end, but says that the slowest quota decides, and that a milestone is never reached before those above it.
- **Seen:** "reached Sprouted on 2026-03-05", and under it "next Leaves around 2026-03-04".

One milestone of `35 mol, 32 C-days` gets the 4th too, and so does a last temperature that's a listed error value. It also happens in an hourly log with `gap limit: 3h`, where light stops at 22:00 and temperature goes on to 01:00.

### For the owner to decide
These are besides the nine above, worst first.

1. **One sensor's rows don't settle another's repeated hour.** In one London log that's oldest first, the bench writes 01:10, 01:50 and 01:10, and then the frame writes 01:30. The frame's row is put in the first hour. With its other rows at 00:50 and 03:10, and a limit of 2h, it gets a false gap of 2.7 hours. NOTES.md says that each sensor goes by its own rows, but README.md only warns of a log that never shows the clocks going back, and this one does.
2. **Ten minutes of readings can set a planned place's pace.** A new probe in the frame wrote 30C at 11:50 and 12:00. The estimate ran on at "20.0 a day" for three weeks, with no mark. A planned stay's line doesn't show its recent hours, as the present one's does.
3. **A range of hours is read as an offset.** `moved: 2026-03-02 08:00-18:00 to frame` is accepted, as a move for good at 02:00 UTC on the 3rd. In a log, `2026-03-01 14-10` is the midnight that starts the 2nd.
4. **Some numbers that loggers write refuse the whole report.** They are `-0.1umol` from a meter in the dark, `.5`, and a float such as `3.05e-05`. Under `temperature (C)`, that last one is said to need "C or F after the number".
