# Greenhouse Warmth Totals

`warmth` draws straight lines between your sensors' readings, and totals each planting's warmth, chill and light from the day that it was sown. It dates the milestones reached, and estimates the next from recent days.

    stet build -o tmp/warmth
    tmp/warmth example/plan.txt example/readings.csv

```text
Readings through 2026-03-13 17:49 GMT

Tomato, sown 2026-03-01
  warmth   52.7 C-days above 10C
  chill    44.0 chill-hours below 45F
  light    177.2 mol, 14.9 a day
  gaps     1 in temperature, 20.0 hours in all, starting 2026-03-08 14:27
  gaps     1 in light, 20.0 hours in all, starting 2026-03-08 14:27
  reached  Sprouted on 2026-03-13 (uncertain: after a gap)
  next     True leaves around 2026-04-03 (uncertain: after a gap)
           97.3 C-days to go, at 4.7 a day over 148.0 recent hours

Columbine, sown 2026-03-02
  warmth   99.3 C-days above 40F
  chill    48.9 chill-hours below 8C
  light    162.7 mol, 15.4 a day
  gaps     1 in temperature, 20.0 hours in all, starting 2026-03-08 14:27
  gaps     1 in light, 20.0 hours in all, starting 2026-03-08 14:27
  reached  Seed swollen on 2026-03-05
  next     Sprouted around 2026-04-07 (uncertain: after a gap)
           101.2 chill-hours to go, at 4.1 a day over 148.0 recent hours
           20.8 C-days to go, at 9.6 a day over 148.0 recent hours
```

Name as many files of readings as you like, or `-` for standard input. `--daily` adds a table of each day, and `--fahrenheit` shows warmth in F-days. The exit code is 1 for a mistake in a file, 2 for a wrong command line or a file that can't be read, and 3 if output was lost.

## The plan

```text
# Settings come first, and then each planting.
zone: Europe/London
gap limit: 3h
error values: 85C, -127C

planting: Columbine
  sown: 2026-03-01
  base: 40F
  sensor: frame
  milestone Seed swollen: 30 C-days
  milestone Sprouted: 150 chill-hours, 120 C-days
```

| Line | Meaning | If left out |
|-|-|-|
| `gap limit` | A longer wait between readings adds nothing, and makes later dates uncertain | required |
| `zone` | The time zone of your days, and of times with no offset | UTC |
| `recent days` | How many days an estimate takes its pace from | 7 |
| `error values` | Temperatures that a probe writes when it glitches, each written as for `base` | every reading counts |
| `sown` | A date, or a date and time | required |
| `base` | Warmth is the time above this temperature, multiplied by the excess | required |
| `chill below` | Chill is the time below this temperature | 45F |
| `sensor` | Whose temperatures to follow at first | the only one |
| `light sensor` | Whose light to follow at first | `sensor` if it has light, or else the only one |
| `moved` | `TIME to SENSOR`, or `TIME to SENSOR, light SENSOR`, as often as you like | it stays where it was sown |
| `milestone NAME` | Quotas since sowing, in `C-days`, `F-days`, `chill-hours` or `mol` (of light per m²) | no milestones |

`sown` and `moved` take one time, and not a range of hours. Since `08:00-18:00` looks like a time with an offset, a minus offset is refused unless your `zone` has that offset at that moment. `Z` and plus offsets are always allowed. To put a planting out for the day, write two moves.

List milestones in order. One is reached when its quotas, and those of the milestones above it, are all met. Its estimate is the latest date among those quotas: one that's met counts with the day when it was, and the others run on at their recent pace.

## Moving a planting

```text
planting: Tomato
  sown: 2026-03-01
  base: 10C
  sensor: propagator
  moved: 2026-03-29 to bench
  moved: 2026-04-20 14:30 to frame, light roof
  milestone Flowering: 500 C-days
```

With readings through 10 April, and no light meter on the bench:

```text
Tomato, sown 2026-03-01
  warmth   408.0 C-days above 10C (propagator, bench)
  chill    0.0 chill-hours below 45F (propagator, bench)
  light    518.4 mol, 13.0 a day (propagator)
  moved    to bench on 2026-03-29, at 336.0 C-days
  planned  to frame on 2026-04-20
  next     Flowering around 2026-04-27
           92.0 C-days to go, at 6.0 a day over 168.0 recent hours
           then 4.0 a day from 2026-04-20 (frame)
```

From a move on, temperature comes from the sensor that it names. Light comes from the one after `light`, or else the new sensor if that has light readings, or else the same meter as before. A move has to be later than the sowing and the move above it, and the sensors that it names need readings of their kind, even if it's still to come.

A *stay* is an unbroken time with one sensor, and a total's brackets list its stays so far. Temperature and light each have their own, so a move that keeps the meter doesn't end its stay.

- A stay counts its sensor's own lines, cut at the move. No line joins two sensors.
- A sensor's gaps and nights are judged whole, but only the part inside a stay counts. Gaps in different stays are counted separately.
- The wait for a sensor's first reading is measured from the stay's start, and the wait after its last to the stay's end.

A move that's later than the report's end is *planned*, and only changes the estimate. Each unmet quota runs on at the present sensor's pace, and then at that of each planned stay that begins before it's met. A pace of zero waits for the next stay. There's no estimate if the quota comes to a sensor with no recent readings, makes no progress in its last stay, or would take over 365 days in all.

**A planned place's pace is its recent one, and no forecast.** A frame that's cold this week is taken to be just as cold in May, and a propagator that's switched off to stay off.

## The readings

```text
time,sensor,temperature,light
2026-03-01 00:00,frame,4.5C,
2026-03-01 02:40,frame,38.3F,
2026-03-01T09:15:00+01:00,roof,,12000lux
```

A CSV file needs a `time` column, and `temperature` or `light` or both. Other columns than these and `sensor` are ignored, and an empty cell is no reading. Temperatures are in `C` or `F`, and light is in `umol` (µmol/m²/s), `lux` or `klux`. A heading such as `temperature (F)` gives the unit of bare numbers. Lux is converted as sunlight, at 54 lux to 1 µmol/m²/s, so use `umol` under lamps.

A heading that begins with `sensor`, `temp` or `light`, in any case, is refused if the file has no proper column of that kind. So `sensor id` and `temperature °C` have to be renamed, but beside `sensor`, `sensor battery` is ignored.

**A column of sensors with any other name, such as `probe`, is still ignored, and that merges them into one.** Call it `sensor`.

Rows may be in any order, and files may overlap. The exception is the hour that's repeated when the clocks go back. Times in it need an offset, or else their rows have to be oldest first. If a file begins in that hour, name it after the one that it follows, and you may be asked for an offset on its first row. That's so even if the other files have offsets, so two copies of an export may each need one.

Without an offset, that hour has four limits. An offset avoids them all.

- A row that repeats the last is taken as an hour later, as an hourly logger would write it. So a logger that writes a row twice can have the rest of that hour moved, or be refused.
- A log that never shows the clocks going back is taken to be in the first of the two hours.
- Each sensor goes by its own rows. One whose rows never show the clocks going back is in the first hour, even if another's in the same file do.
- A retry with the same time as an error value is taken as an hour later.

## A probe that glitches

With `error values: 85C, -127C` at the top of the plan, a temperature reading with either value is an error, from any sensor and however it's written: `85.0C`, `185F`, or a bare `85` under `temperature (C)`. Every other reading counts, however wild. Each error is left out, and the line runs straight from that sensor's good reading before it to its good reading after.

**The gap limit still applies to that line.** If the two good readings are further apart than your limit, the wait is a gap, which adds nothing and marks later dates. So an hourly log needs a limit of 2h to ride out one glitch, and 3h for two in a row.

- An error's row is still checked, and any light in it still counts.
- An error doesn't set the report's end, or conflict with another reading for the same sensor and time.
- A sensor that has only errors has no temperature readings.

If there were any errors, the report counts them, once for each sensor and time. That covers the whole of the logs, whether or not a planting was there.

```text
Readings through 2026-03-03 00:00 UTC
Error values left out: 2 from bench, 1 from frame
```

## A light meter that sleeps at night

A log can't show that a silence was dark, so one simple rule decides. A gap in the light readings is a night when all of these hold:

- It runs from a light reading to that sensor's next, or from its last to the report's end. (For the "a day" beside a total, that's the end of the stay.) The wait for its first reading is never a night.
- It lasts 18 hours or less of real time.
- A midnight of the plan's zone (the start of a day) falls inside it, or on either end.

The whole gap is judged, even where the sowing, a move or the start of the recent days cuts it.

A night counts as dark time in both means of light: the "a day" beside the total, and the pace of an estimate, whose "recent hours" include it. Only the part that's inside the mean's own period counts, and if nothing in that period was measured, nights alone give no mean. All other unmeasured time stays out of the means, and so does every gap in temperature.

A night is still a gap in every other way. It adds no light, is counted on the `gaps` line, gets its `*` in `--daily`, and marks later dates as uncertain.

The rule has limits:

- Lamps that shine during such a night are missed.
- A thermometer that's silent every night still gives a daytime pace.
- A silence that's within your `gap limit` isn't a gap, and gets a straight line like any other. Keep the limit shorter than your nights.
- If the report ends between dusk and midnight, that evening's silence isn't a night yet, so the means run high until it is.

## What's proved and what's tested

The proofs cover the sums and decisions between reading your files and printing the report. These steps are only tested, and every rule below relies on them:

- Reading the plan and the logs: numbers, units, times, names, and refusing a bad line with its number. That includes the hour that the clocks repeat, and the size of a C-day, a chill-hour and a mol.
- Handing your gap limit, your error values and the report's end to the proved code.
- Printing the answers: rounding them, turning a time into a date in your zone, and choosing the rows and marks to show.

| Proved for every input | Only tested |
|-|-|
| A temperature has the same value in Celsius and in Fahrenheit, and so does a quota in C-days and in F-days. | |
| No line is drawn to or from an error value. | That every other reading is kept, the count of errors, and that the report is the same whichever value a probe wrote. |
| Sorting a sensor's good readings loses none and adds none. A repeat counts once, and the readings are refused exactly when two differ for the same time. | |
| A line that crosses your threshold is split at the exact crossing. One that stays on one side counts in full. | |
| A total is the exact sum of the lines inside the planting's stays. Nothing before the sowing counts, and no moment counts twice. | The daily means, the brackets and the warmth at each move. |
| A gap adds nothing, and there are never more hours of chill than have passed. | |
| At each moment, a planting uses the sensors that its plan and its moves choose. Warmth is judged by its base, and chill by its own threshold. | |
| A choice of sensors is only refused if one that's named has no readings of that kind, or if several could be meant. | Refusing a move that's out of order. |
| A move that keeps a sensor doesn't end the stay with it. A planned move changes no total and no gap. | That the printed figures and dates then stay the same. |
| A milestone is reached exactly when its last quota is met, to the millisecond, and never before one that's listed above it. | |
| A milestone is uncertain exactly when the readings that it needs had a gap during the planting's stays, before it was reached. An estimate is uncertain exactly when they've had one so far. | The count of gaps, and the `*` of `--daily`. |
| Only a gap is ever taken for a night. So a night adds nothing to a total, and makes later dates uncertain. | Which gaps are nights, and counting them in the means. |
| Before rounding, the days of `--daily` add up to the planting's totals. | That they're cut at your midnights. |
| What's left of a quota is the quota less the total. No estimate is before the sowing, or before a quota of its own or of a milestone above it was met. | The paces, which planned stays are used, and the estimated date itself. |

**A date with no mark can still have lost time.** Only a wait that's longer than your limit is a gap. If a stay begins before its sensor's first reading, or ends after its last, a shorter wait there adds nothing and marks nothing.

The proofs don't rule out a crash or a slow run. Sums are checked for overflow as the program runs, and damaged files are tested.

Besides the examples, the tests draw whole greenhouses at random. Each has three sensors that may glitch, two plantings that move between them, and two overlapping files in mixed scales. It's in one of five time zones, three of whose clocks change.

- Each planting's report has to match a slow model (src/model.tests) line for line. It has to be the same however the readings are written down, and whichever error values were written.
- A meter that sleeps at night has to give the same figures as one that logs zero.
- Moves that keep both sensors may only add their own rows. Planned moves may also change the estimate.

The tests also draw nights when the clocks go back, and cut each into every pair of files that covers it. Offsets in one file mustn't change how another is read, and a second copy of a file has to change nothing or be refused.

Scripts run a year of readings, of a failing probe, and of two moves a day, through the built program. One sets a time limit on a year of planned moves after unrounded readings.
