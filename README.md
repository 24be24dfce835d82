# Greenhouse Warmth Totals

`warmth` draws straight lines between your sensors' readings, and totals each planting's warmth, chill and light from the day that it was sown. It dates the milestones reached, and estimates the next from recent days.

    stet build -o tmp/warmth
    tmp/warmth example/plan.txt example/readings.csv

```text
Readings through 2026-03-13 17:49 GMT

Tomato, sown 2026-03-01
  warmth   52.7 C-days above 10C
  chill    44.0 chill-hours below 45F
  light    177.2 mol, 14.9 a day
  gaps     1 in temperature, 20.0 hours in all, starting 2026-03-08 14:27
  gaps     1 in light, 20.0 hours in all, starting 2026-03-08 14:27
  reached  Sprouted on 2026-03-13 (uncertain: after a gap)
  next     True leaves around 2026-04-03 (uncertain: after a gap)
           97.3 C-days to go, at 4.7 a day over 148.0 recent hours

Columbine, sown 2026-03-02
  warmth   99.3 C-days above 40F
  chill    48.9 chill-hours below 8C
  light    162.7 mol, 15.4 a day
  gaps     1 in temperature, 20.0 hours in all, starting 2026-03-08 14:27
  gaps     1 in light, 20.0 hours in all, starting 2026-03-08 14:27
  reached  Seed swollen on 2026-03-05
  next     Sprouted around 2026-04-07 (uncertain: after a gap)
           101.2 chill-hours to go, at 4.1 a day over 148.0 recent hours
           20.8 C-days to go, at 9.6 a day over 148.0 recent hours
```

Name as many files of readings as you like, or `-` for standard input. `--daily` adds a table of each day, and `--fahrenheit` shows warmth in F-days. The exit code is 1 for a mistake in a file, 2 for a wrong command line or a file that can't be read, and 3 if output was lost.

## The plan

```text
# Settings come first, and then each planting.
zone: Europe/London
gap limit: 3h

planting: Columbine
  sown: 2026-03-01
  base: 40F
  sensor: frame
  milestone Seed swollen: 30 C-days
  milestone Sprouted: 150 chill-hours, 120 C-days
```

| Line | Meaning | If left out |
|-|-|-|
| `gap limit` | A longer wait between readings adds nothing, and makes later dates uncertain | required |
| `zone` | The time zone of your days, and of times with no offset | UTC |
| `recent days` | How many days an estimate takes its pace from | 7 |
| `sown` | A date, or a date and time | required |
| `base` | Warmth is the time above this temperature, multiplied by the excess | required |
| `chill below` | Chill is the time below this temperature | 45F |
| `sensor` | Whose temperatures to follow | the only one |
| `light sensor` | Whose light to follow | `sensor` if it has light, or else the only one |
| `milestone NAME` | Quotas since sowing, in `C-days`, `F-days`, `chill-hours` or `mol` (of light per m²) | no milestones |

List milestones in order. One is reached when its quotas, and those of the milestones above it, are all met.

## The readings

```text
time,sensor,temperature,light
2026-03-01 00:00,frame,4.5C,
2026-03-01 02:40,frame,38.3F,
2026-03-01T09:15:00+01:00,roof,,12000lux
```

A CSV file needs a `time` column, and `temperature` or `light` or both. Other columns than these and `sensor` are ignored, and an empty cell is no reading. Temperatures are in `C` or `F`, and light is in `umol` (µmol/m²/s), `lux` or `klux`. A heading such as `temperature (F)` gives the unit of bare numbers. Lux is converted as sunlight, at 54 lux to 1 µmol/m²/s, so use `umol` under lamps. Rows may be in any order, and files may overlap.

## What's proved and what's tested

Proved for every input:
- A number of degrees Celsius and the same temperature in Fahrenheit become the same value. Reading the number and its unit from text is only tested.
- On any piece of one line, warmth and chill are split at the exact crossing, and a piece that stays on one side counts in full.
- No piece of line is drawn across a gap, and any other line is cut to exactly the time asked for, such as from the sowing on.
- A milestone or an estimate is flagged as uncertain exactly when the readings that it needs have a gap between the sowing and then. Choosing those readings and printing the flag are only tested.

Only tested: adding the pieces up as exact fractions and finding when a quota was met (both against slow models), the estimates' dates, calendar days, reading the files and the report's text. That each sensor's readings end up in order is checked on every run.
