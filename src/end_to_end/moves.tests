// Moves between sensors, and the stays that they make.
import server/scenarios { CommandResult }
import ../main { refused, warmth }
import ./samples { pea, plan_of, three_sensors }

const two_places = """
  time,sensor,temperature,light
  2026-03-01 00:00,bench,12C,
  2026-03-01 00:00,propagator,22C,
  2026-03-02 00:00,bench,12C,
  2026-03-02 00:00,propagator,22C,
  2026-03-03 00:00,bench,16C,
  2026-03-03 00:00,propagator,26C,
  2026-03-04 00:00,bench,16C,
  """

test "a move cuts each sensor's line, and gets a row with the warmth until then" with scenarios {
  plan_text = """
    gap limit: 24h
    planting: Tomato
      sown: 2026-03-01
      base: 10C
      sensor: propagator
      moved: 2026-03-02 12:00 to Bench
      milestone Sprouted: 22 C-days
      milestone Leaves: 45 C-days
    """

  expect warmth(plan_text, two_places, "plan log --daily") == CommandResult {
    stdout: """
      Readings through 2026-03-04 00:00 UTC

      Tomato, sown 2026-03-01
        warmth   27.0 C-days above 10C (propagator, bench)
        chill    0.0 chill-hours below 45F (propagator, bench)
        light    not measured
        moved    to bench on 2026-03-02, at 18.5 C-days
        reached  Sprouted on 2026-03-03
        next     Leaves around 2026-03-08
                 18.0 C-days to go, at 4.0 a day over 72.0 recent hours

        day         C-days   chill-hours   mol
        2026-03-01    12.0           0.0     -
        2026-03-02     9.0           0.0     -
        2026-03-03     6.0           0.0     -

      """,
  }
}

test "only the gaps inside a stay count against a planting" with scenarios {
  plan_text = """
    gap limit: 12h
    planting: Pepper
      sown: 2026-03-01
      base: 10C
      sensor: propagator
      moved: 2026-03-02 to bench
      milestone Sprouted: 15 C-days
    planting: Leek
      sown: 2026-03-02
      base: 10C
      sensor: bench
      moved: 2026-03-03 to frame
      moved: 2026-03-03 12:00 to bench
      milestone Swollen: 5 C-days
      milestone Sprouted: 7 C-days
    """
  log = """
    time,sensor,temperature,light
    2026-03-01 00:00,bench,15C,
    2026-03-01 00:00,frame,54.5F,
    2026-03-01 00:00,propagator,20C,
    2026-03-01 12:00,frame,54.5F,
    2026-03-01 12:00,propagator,20C,
    2026-03-01 20:00,propagator,20C,
    2026-03-02 00:00,bench,15C,
    2026-03-02 00:00,frame,54.5F,
    2026-03-02 12:00,bench,15C,
    2026-03-02 12:00,frame,54.5F,
    2026-03-03 00:00,bench,15C,
    2026-03-03 06:00,frame,54.5F,
    2026-03-03 12:00,bench,15C,
    2026-03-03 12:00,frame,54.5F,
    2026-03-04 00:00,bench,15C,
    2026-03-04 00:00,frame,54.5F,
    """

  expect warmth(plan_text, log, "plan log --daily --fahrenheit") == CommandResult {
    stdout: """
      Readings through 2026-03-04 00:00 UTC

      Pepper, sown 2026-03-01
        warmth   33.0 F-days above 10C (propagator, bench)
        chill    0.0 chill-hours below 45F (propagator, bench)
        light    not measured
        moved    to bench on 2026-03-02, at 15.0 F-days
        reached  Sprouted on 2026-03-03

        day         F-days   chill-hours   mol
        2026-03-01    15.0           0.0     -
        2026-03-02     9.0           0.0     -
        2026-03-03     9.0           0.0     -

      Leek, sown 2026-03-02
        warmth   14.6 F-days above 10C (bench, frame, bench)
        chill    0.0 chill-hours below 45F (bench, frame, bench)
        light    not measured
        moved    to frame on 2026-03-03, at 9.0 F-days
        moved    to bench on 2026-03-03, at 10.1 F-days
        gaps     1 in temperature, 6.0 hours in all, starting 2026-03-03 00:00
        reached  Swollen on 2026-03-02
        reached  Sprouted on 2026-03-03 (uncertain: after a gap)

        day         F-days   chill-hours   mol
        2026-03-02     9.0           0.0     -
        2026-03-03     5.6*          0.0*    -
        * A gap took part of this day.

      """,
  }
}

test "a move takes the light that it names, or else its sensor's, or else keeps its meter"
    with scenarios {
  (destination, light) = each(
    ("bench, light roof", "21.6 mol, 43.2 a day (roof)"),
    ("bench", "13.0 mol, 25.9 a day (roof, bench)"),
    ("frame", "21.6 mol, 43.2 a day (roof)"),
  )
  plan_text = "{pea}sensor: bench\nlight sensor: roof\nmoved: 2026-03-01 06:00 to {destination}"
  expect warmth(plan_text, three_sensors).stdout.contains("{light}\n")
}

test "light has its own stays, and only their part of a night counts" with scenarios {
  plan_text = """
    gap limit: 12h
    recent days: 2
    planting: Lettuce
      sown: 2026-03-01
      base: 10C
      sensor: shelf
      moved: 2026-03-02 08:00 to bench, light roof
      moved: 2026-03-03 to frame
      milestone Green: 10 mol
      milestone Cut: 100 mol
    planting: Basil
      sown: 2026-03-01 08:00
      base: 10C
      sensor: bench
      light sensor: roof
      moved: 2026-03-01 20:00 to shelf
      milestone Green: 20 mol
    """
  log = """
    time,sensor,temperature,light
    2026-03-01 00:00,bench,15C,
    2026-03-01 00:00,frame,12C,
    2026-03-01 00:00,shelf,20C,100umol
    2026-03-01 08:00,roof,,500umol
    2026-03-01 12:00,bench,15C,
    2026-03-01 12:00,frame,12C,
    2026-03-01 12:00,shelf,20C,100umol
    2026-03-01 16:00,roof,,500umol
    2026-03-02 00:00,bench,15C,
    2026-03-02 00:00,frame,12C,
    2026-03-02 00:00,shelf,20C,100umol
    2026-03-02 08:00,roof,,500umol
    2026-03-02 12:00,bench,15C,
    2026-03-02 12:00,frame,12C,
    2026-03-02 12:00,shelf,20C,100umol
    2026-03-02 16:00,roof,,500umol
    2026-03-03 00:00,bench,15C,
    2026-03-03 00:00,frame,12C,
    2026-03-03 00:00,shelf,20C,100umol
    2026-03-03 08:00,roof,,500umol
    2026-03-03 12:00,bench,15C,
    2026-03-03 12:00,frame,12C,
    2026-03-03 12:00,shelf,20C,100umol
    2026-03-03 16:00,roof,,500umol
    2026-03-04 00:00,bench,15C,
    2026-03-04 00:00,frame,12C,
    2026-03-04 00:00,shelf,20C,100umol
    """

  expect warmth(plan_text, log) == CommandResult {
    stdout: """
      Readings through 2026-03-04 00:00 UTC

      Lettuce, sown 2026-03-01
        warmth   18.7 C-days above 10C (shelf, bench, frame)
        chill    0.0 chill-hours below 45F (shelf, bench, frame)
        light    40.3 mol, 15.1 a day (shelf, roof)
        moved    to bench on 2026-03-02, at 13.3 C-days
        moved    to frame on 2026-03-03, at 16.7 C-days
        gaps     1 in light, 16.0 hours in all, starting 2026-03-02 16:00
        reached  Green on 2026-03-02
        next     Cut around 2026-03-07 (uncertain: after a gap)
                 59.7 mol to go, at 14.4 a day over 48.0 recent hours

      Basil, sown 2026-03-01
        warmth   24.2 C-days above 10C (bench, shelf)
        chill    0.0 chill-hours below 45F (bench, shelf)
        light    33.1 mol, 12.4 a day (roof, shelf)
        moved    to shelf on 2026-03-01, at 2.5 C-days
        gaps     1 in light, 4.0 hours in all, starting 2026-03-01 16:00
        reached  Green on 2026-03-02 (uncertain: after a gap)

      """,
  }
}

test "the unnamed sensor is only listed beside another" with scenarios {
  (day, ending) = each(("02", "10C (unnamed, bench)\n"), ("09", "10C\n"))
  plan_text = plan_of("Tomato", "sensor: unnamed\nmoved: 2026-03-{day} to bench")
  expect warmth(plan_text, two_places.replace("propagator", "")).stdout.contains(ending)
}

test "a move has its date in the plan's zone, and 0.0 if no warmth was measured" with scenarios {
  tomato = plan_of("Tomato", "sensor: propagator\n", sown: "2026-02-01")
  plan_text = "zone: Asia/Tokyo\n{tomato}moved: 2026-02-10T20:00Z to bench"
  expect warmth(plan_text, two_places).stdout.contains("to bench on 2026-02-11, at 0.0 C-days\n")
}

test "a move may have its own zone's minus offset, and a log any offset" with scenarios {
  plan_text = "zone: America/New_York\n"
    + plan_of("Pea", "sensor: bench\nmoved: 2026-03-02 12:00-05:00 to frame")
  var log = "time,sensor,sensor battery,temperature (C),temperature max,humidity\n"
  for day in 1..=3 {
    log.add("2026-03-0{day} 00:00,bench,98,20,25,60\n2026-03-0{day} 02:00-03:00,frame,71,5,9,80\n")
  }

  expect warmth(plan_text, log) == CommandResult {
    stdout: """
      Readings through 2026-03-03 00:00 EST

      Pea, sown 2026-03-01
        warmth  15.0 C-days above 10C (bench, frame)
        chill   12.0 chill-hours below 45F (bench, frame)
        light   not measured
        moved   to frame on 2026-03-02, at 15.0 C-days

      """,
  }
}

test "a range of hours isn't taken for a move with an offset" with scenarios {
  plan_text = "zone: Europe/London\n"
    + plan_of("Pea", "sensor: bench\nmoved: 2026-03-02 09:00-11:00 to frame")
  var log = "time,sensor,temperature\n"
  for day in 1..=3 {
    log.add("2026-03-0{day} 00:00,bench,20C\n2026-03-0{day} 00:00,frame,5C\n")
  }

  expect warmth(plan_text, log) == refused(
    "plan:7: '2026-03-02 09:00-11:00' is a range of hours or has another zone's offset, "
      + "but one time is wanted, such as 2026-03-01 14:30"
  )
}

test "a bad move is refused with its own line" with scenarios {
  tomato = plan_of("Tomato", "sensor: propagator\n")
  expect warmth(
    tomato + "moved: 2026-03-02 to bench\nmoved: 2026-03-02 00:00 to propagator",
    two_places,
  ) == refused("plan:7: this move isn't later than the one above it")
  expect warmth(tomato + "moved: 2026-04-20 to bench, light propagator", two_places)
    == refused("plan:6: there are no light readings from 'propagator'")
  expect warmth(tomato + "moved: 2026-03-02 bench", two_places) == refused(
    "plan:6: '2026-03-02 bench' isn't a move such as '2026-04-20 to frame' or '2026-04-20 to frame, light roof'"
  )
  expect warmth(tomato + "moved: 2026-03-02 to bench, light unnamed", two_places)
    == refused("plan:6: there are no light readings from 'unnamed'")
  expect warmth(pea + "sensor: bench\nmoved: 2026-03-02 to roof", three_sensors)
    == refused("plan:7: there are no temperature readings from 'roof'")
}
