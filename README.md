# Greenhouse Warmth Totals

Plants go by the weather that they've had, more than by the calendar. `warmth` is a command that reads the logs of your greenhouse's sensors, and adds up what each planting has had since you sowed it. It tells you when the planting reached each *milestone* that you set, such as sprouting, and estimates the next one from recent days.

It adds up three things:

- **Warmth** is what makes a plant develop. A crop hardly grows below its *base* temperature, so warmth is the time spent above the base, multiplied by the excess. With a base of 10C, a whole day at 15C gives 5 Celsius degree-days, or *C-days*. That's the same as 9 Fahrenheit degree-days, or *F-days*.
- **Chill** is the cold that some seeds and bulbs need before they'll sprout or flower. Each hour below a threshold is one *chill-hour*. The threshold is 45F, unless you choose another.
- **Light** is what a plant makes its food from. It's counted in *mol*, which is short for moles of light on a square meter. An hour of full summer sun gives about 7 mol.

Your sensors may log at uneven times, in Celsius or Fahrenheit. The program draws a straight line from each reading to the next, and adds up along those lines. A wait between readings that's longer than a limit of your choice is a *gap*. A gap adds nothing, and the dates after it are marked as uncertain.

## A first report

You give the program a plan, which lists your plantings, and one or more files of readings. This plan is example/plan.txt:

```text
zone: Europe/London
gap limit: 6h

planting: Tomato
  sown: 2026-03-01
  base: 10C
  milestone Sprouted: 50 C-days
  milestone True leaves: 270 F-days
  milestone Flowering: 550 C-days, 700 mol

planting: Columbine
  sown: 2026-03-02 09:00
  base: 40F
  chill below: 8C
  milestone Seed swollen: 30 C-days
  milestone Sprouted: 150 chill-hours, 120 C-days
```

Each amount after a milestone's name is a *quota*, which counts from the sowing. So this tomato should sprout once it has had 50 C-days.

The readings in example/readings.csv cover thirteen days, and begin like this. On 8 March the sensor falls silent for 20 hours, and it comes back in Fahrenheit.

```text
time,temperature,light (klux)
2026-03-01 00:00,5.2C,0.0
2026-03-01 02:56,5.3C,0.0
2026-03-01 07:28,10.8C,5.6
2026-03-01 11:40,19.3C,25.5
2026-03-01 14:25,20.0C,25.5
2026-03-01 18:05,17.1C,0.0
```

From the project's top folder, build the program and run it:

    stet build -o tmp/warmth
    tmp/warmth example/plan.txt example/readings.csv

```text
Readings through 2026-03-13 17:49 GMT

Tomato, sown 2026-03-01
  warmth   52.7 C-days above 10C
  chill    44.0 chill-hours below 45F
  light    177.2 mol, 14.9 a day
  gaps     1 in temperature, 20.0 hours in all, starting 2026-03-08 14:27
  gaps     1 in light, 20.0 hours in all, starting 2026-03-08 14:27
  reached  Sprouted on 2026-03-13 (uncertain: after a gap)
  next     True leaves around 2026-04-03 (uncertain: after a gap)
           97.3 C-days to go, at 4.7 a day over 148.0 recent hours

Columbine, sown 2026-03-02
  warmth   99.3 C-days above 40F
  chill    48.9 chill-hours below 8C
  light    162.7 mol, 15.4 a day
  gaps     1 in temperature, 20.0 hours in all, starting 2026-03-08 14:27
  gaps     1 in light, 20.0 hours in all, starting 2026-03-08 14:27
  reached  Seed swollen on 2026-03-05
  next     Sprouted around 2026-04-07 (uncertain: after a gap)
           101.2 chill-hours to go, at 4.1 a day over 148.0 recent hours
           20.8 C-days to go, at 9.6 a day over 148.0 recent hours
```

The first line is the *report's end*, which is the time of the newest reading from any sensor. The program never looks at today's date.

The tomato had its 50 C-days on 13 March. That date is uncertain, because the 20 silent hours added nothing. At its *pace*, which is the daily mean of the recent days, it should have true leaves around 3 April.

**A date with no mark can still have lost time.** Only a wait that's longer than your limit is a gap. If a planting is with a sensor before that sensor's first reading, or after its last, a shorter wait there adds nothing and marks nothing.

## Running it

    warmth PLAN READINGS... [--daily] [--fahrenheit]

Name as many files of readings as you like, or `-` for standard input. `--daily` adds a table of each day, in which a `*` marks a day that lost time to a gap. `--fahrenheit` shows warmth in F-days.

The exit code is 1 for a mistake in a file, 2 for a wrong command line or a file that can't be read, and 3 if output was lost.

## The plan

Each line of a plan is `key: value`, or else a comment that begins with `#`. The settings come first:

| Setting | What it means | If you leave it out |
|-|-|-|
| `gap limit: 3h` | A longer wait between readings adds nothing, and makes later dates uncertain. | The plan is refused. |
| `zone: Europe/London` | Your days, and times with no offset, are in this time zone. | It's UTC. |
| `recent days: 10` | An estimate takes its pace from this many days. | It's 7. |
| `error values: 85C, -127C` | A probe writes these temperatures when it glitches. Each is written as for `base`. | Every reading counts. |

Then each planting begins with `planting: NAME`, and has these lines:

| Line | What it means | If you leave it out |
|-|-|-|
| `sown: 2026-03-01` | The totals count from this date, or date and time. | The plan is refused. |
| `base: 40F` | Warmth is the time above this temperature, multiplied by the excess. | The plan is refused. |
| `chill below: 8C` | Chill is the time below this temperature. | It's 45F. |
| `milestone NAME: 150 chill-hours, 120 C-days` | The milestone needs these quotas since the sowing, in `C-days`, `F-days`, `chill-hours` or `mol`. | There are no milestones. |
| `sensor: frame` | The planting follows this sensor's temperatures at first. | It follows the only sensor that has any. |
| `light sensor: roof` | The planting follows this sensor's light at first. | It follows `sensor` if that has light, or else the only one that does. |
| `moved: TIME to SENSOR` | The planting follows this sensor from then on. Add `, light SENSOR` to name its light meter too. You can move it as often as you like. | It stays where it was sown. |

List milestones in order. One is reached when its quotas, and those of the milestones above it, are all met. Warmth counts from the sowing even before a quota of cold is met, but the milestone still waits for the cold.

A milestone's estimate is the latest date among all of those quotas. One that's met counts with the day when it was, and the others run on at their recent pace.

## The readings

A file may hold several sensors' readings, and each sensor gets its own line. At any time, a planting follows one sensor for temperature and one for light.

```text
time,sensor,temperature,light
2026-03-01 00:00,frame,4.5C,
2026-03-01 02:40,frame,38.3F,
2026-03-01T09:15:00+01:00,roof,,12000lux
```

A CSV file needs a `time` column, and `temperature` or `light` or both. Other columns than these and `sensor` are ignored, and an empty cell is no reading. Temperatures are in `C` or `F`, and light is in `umol` (µmol/m²/s), `lux` or `klux`. A heading such as `temperature (F)` gives the unit of bare numbers. Lux is converted as sunlight, at 54 lux to 1 µmol/m²/s, so use `umol` under lamps.

Rows may be in any order, and files may overlap, except in [the hour when the clocks go back](#when-the-clocks-go-back). A repeated reading counts once. Two that differ, for the same sensor and time, are refused, unless one is an error value.

A heading that begins with `sensor`, `temp` or `light`, in any case, is refused if the file has no proper column of that kind. So `sensor id` and `temperature °C` have to be renamed, but beside `sensor`, `sensor battery` is ignored.

**A column of sensors with any other name, such as `probe`, is still ignored, and that merges them into one.** Call it `sensor`.

## Moving a planting

Give a planting a `moved` line each time that it goes to a place with another sensor:

```text
planting: Tomato
  sown: 2026-03-01
  base: 10C
  sensor: propagator
  moved: 2026-03-29 to bench
  moved: 2026-04-20 14:30 to frame, light roof
  milestone Flowering: 500 C-days
```

With readings through 10 April, and no light meter on the bench, its report might be this:

```text
Tomato, sown 2026-03-01
  warmth   408.0 C-days above 10C (propagator, bench)
  chill    0.0 chill-hours below 45F (propagator, bench)
  light    518.4 mol, 13.0 a day (propagator)
  moved    to bench on 2026-03-29, at 336.0 C-days
  planned  to frame on 2026-04-20
  next     Flowering around 2026-04-27
           92.0 C-days to go, at 6.0 a day over 168.0 recent hours
           then 4.0 a day from 2026-04-20 (frame)
```

From a move on, temperature comes from the sensor that it names. Light comes from the one after `light`, or else the new sensor if that has light readings, or else the same meter as before. A move has to be later than the sowing and the move above it, and the sensors that it names need readings of their kind, even if it's still to come.

`sown` and `moved` take one time, and not a range of hours. Since `08:00-18:00` looks like a time with an offset, a minus offset is refused unless your `zone` has that offset at that moment. `Z` and plus offsets are always allowed. To put a planting out for the day, write two moves.

A *stay* is an unbroken time with one sensor, and a total's brackets list its stays so far. Temperature and light each have their own, so a move that keeps the meter doesn't end its stay.

- A stay counts its sensor's own lines, cut at the move. No line joins two sensors.
- A sensor's gaps and nights are judged whole, but only the part inside a stay counts. Gaps in different stays are counted separately.
- The wait for a sensor's first reading is measured from the stay's start, and the wait after its last to the stay's end.

### Planned moves

A move that's later than the report's end is *planned*, and only changes the estimate. Each unmet quota runs on at the present sensor's pace, and then at that of each planned stay that begins before it's met. A pace of zero waits for the next stay. There's no estimate if the quota comes to a sensor with no recent readings, makes no progress in its last stay, or would take over 365 days in all.

**A planned place's pace is its recent one, and no forecast.** A frame that's cold this week is taken to be just as cold in May, and a propagator that's switched off to stay off.

## A probe that glitches

With `error values: 85C, -127C` at the top of the plan, a temperature reading with either value is an error, from any sensor and however it's written: `85.0C`, `185F`, or a bare `85` under `temperature (C)`. Every other reading counts, however wild. Each error is left out, and the line runs straight from that sensor's good reading before it to its good reading after.

**The gap limit still applies to that line.** If the two good readings are further apart than your limit, the wait is a gap, which adds nothing and marks later dates. So an hourly log needs a limit of 2h to ride out one glitch, and 3h for two in a row.

- An error's row is still checked, and any light in it still counts.
- An error doesn't set the report's end, or conflict with another reading for the same sensor and time.
- A sensor that has only errors has no temperature readings.

If there were any errors, the report counts them, once for each sensor and time. That covers the whole of the logs, whether or not a planting was there.

```text
Readings through 2026-03-03 00:00 UTC
Error values left out: 2 from bench, 1 from frame
```

## A light meter that sleeps at night

A log can't show that a silence was dark, so one simple rule decides. A gap in the light readings is a night when all of these hold:

- It runs from a light reading to that sensor's next, or from its last to the report's end. (For the "a day" beside a total, that's the end of the stay.) The wait for its first reading is never a night.
- It lasts 18 hours or less of real time.
- A midnight of the plan's zone (the start of a day) falls inside it, or on either end.

The whole gap is judged, even where the sowing, a move or the start of the recent days cuts it.

A night counts as dark time in both means of light: the "a day" beside the total, and the pace of an estimate, whose "recent hours" include it. Only the part that's inside the mean's own period counts, and if nothing in that period was measured, nights alone give no mean. All other unmeasured time stays out of the means, and so does every gap in temperature.

A night is still a gap in every other way. It adds no light, is counted on the `gaps` line, gets its `*` in `--daily`, and marks later dates as uncertain.

The rule has limits:

- Lamps that shine during such a night are missed.
- A thermometer that's silent every night still gives a daytime pace.
- A silence that's within your `gap limit` isn't a gap, and gets a straight line like any other. Keep the limit shorter than your nights.
- If the report ends between dusk and midnight, that evening's silence isn't a night yet, so the means run high until it is.

## When the clocks go back

When the clocks go back, they show one hour twice. Times in that hour need an offset, as in `2026-10-25 01:30+01:00`, or else their rows have to be oldest first. If a file begins in that hour, name it after the one that it follows, and you may be asked for an offset on its first row. That's so even if the other files have offsets, so two copies of an export may each need one.

Without an offset, that hour has four limits. An offset avoids them all.

- A row that repeats the last is taken as an hour later, as an hourly logger would write it. So a logger that writes a row twice can have the rest of that hour moved, or be refused.
- A log that never shows the clocks going back is taken to be in the first of the two hours.
- Each sensor goes by its own rows. One whose rows never show the clocks going back is in the first hour, even if another's in the same file do.
- A retry with the same time as an error value is taken as an hour later.

## What's proved and what's tested

The proofs cover the sums and decisions between reading your files and printing the report. They don't rule out a crash or a slow run. Sums are checked for overflow as the program runs, and damaged files are tested.

### Proved for every input

These hold for the readings:

- A temperature has the same value in Celsius and in Fahrenheit, and so does a quota in C-days and in F-days.
- No line is drawn to or from an error value.
- Sorting a sensor's good readings loses none and adds none. It keeps a repeat once, and refuses them exactly when two differ for the same time.

These hold for sensors and moves:

- At each moment, a planting uses the sensors that its plan and its moves choose.
- A choice of sensors is only refused if one that's named has no readings of that kind, or if several could be meant.
- A move that keeps a sensor doesn't end the stay with it.
- A planned move changes no total and no gap.

These hold for the totals:

- A total is the exact sum of the lines inside the planting's stays. Nothing before the sowing counts, and no moment counts twice.
- Warmth is judged by the planting's base, and chill by its own threshold.
- A line that crosses your threshold is split at the exact crossing. One that stays on the side that counts is counted in full.
- A gap adds nothing.
- There are never more hours of chill than have passed.
- Only a gap is ever taken for a night. So a night adds nothing to a total, and makes later dates that need light uncertain.
- Before rounding, the days of `--daily` add up to the planting's totals.

These hold for milestones and estimates:

- A milestone is reached exactly when its last quota is met, to the millisecond, and never before one that's listed above it.
- A milestone is uncertain exactly when the readings that it needs had a gap during the planting's stays, before it was reached. An estimate is uncertain exactly when they've had one so far.
- What's left of a quota is the quota less the total.
- No estimate is before the sowing, or before a quota of its own or of a milestone above it was met.

### Only tested

Every rule above relies on three steps that are only tested:

- The program reads the numbers, units, times and names in the plan and the logs, and refuses a bad line with its number. That includes the hour that the clocks repeat, a move that's out of order, and the size of a C-day, a chill-hour and a mol.
- It hands your gap limit, your error values and the report's end to the proved code.
- It prints the answers, which means rounding them, turning each time into a date in your zone, and choosing the rows and marks to show.

These are only tested too:

- An estimate has the right paces, uses the right planned stays, and comes to the right date.
- The daily means are right, and so is the choice of which gaps count in them as nights.
- The sensors in a total's brackets, the warmth at each move, and the counts of gaps and of errors are right.
- The days of `--daily` are cut at your midnights, and the right ones get a `*`.
- Every reading that isn't an error is kept, and the report is the same whichever error value a probe wrote.
- A move that keeps both sensors only adds its own row to the printed report. A planned move may also change the estimate, but nothing else.

### How it's tested

Besides worked examples, the tests draw whole greenhouses at random. Each has three sensors that may glitch, two plantings that move between them, and two overlapping files in mixed scales. It's in one of five time zones, three of whose clocks change. Each planting's report has to match a slow model line for line, and to be the same however the readings are written down. A meter that sleeps at night has to give the same figures as one that logs zero.

The tests also draw nights when the clocks go back, and cut each into every pair of files that covers it. Offsets in one file mustn't change how another is read, and a second copy of a file has to change nothing or be refused.

Scripts run a year of readings, of a failing probe, and of two moves a day, through the built program. One sets a time limit on a year of planned moves after unrounded readings.

## Finding your way in the code

src/main.stet is the command, and a run goes through the other modules of src/ in this order:

1. `plan` reads the plan, and the modules in logs/, starting from `collector`, turn the CSV files into `readings`. Both use `units`.
2. `sensors` chooses each planting's `stays`.
3. `growth` totals them, along each `line` of a sensor's `series`, as an exact `fraction`. Its means also use `nights`.
4. `milestones` dates what's been reached, and `estimate` forecasts the next along each quota's `route`.
5. `report`, `daily` and `style` write the answer.

A module's tests are beside it. Those that run the whole command are in src/end_to_end/, with a file for each topic, and the slow model is model.tests there. The scripts are in test/. The spec functions and the slow models repeat the code on purpose, so keep them apart from what they check.

To check a change, run `stet prove --thorough`, and then `stet test --thorough --scripts`.
