// How moves that are still to come change an estimate.
import server/scenarios { CommandResult }
import ../main { warmth }
import ./samples { pea, plan_of }

// The day gives the unnamed sensor 10 C-days, the bench 5 and the fridge none. The frame has no
// pace. Returns the lines of the estimate.
fn with_moves(moves: [Str], quota: Str, sown: Str = "2026-03-01") -> List<Text> {
  var log = "time,sensor,temperature\n2026-03-01 00:00,frame,15C\n"
  for at in ["2026-03-01 00:00", "2026-03-01 12:00", "2026-03-02 00:00"] {
    log.add("{at},,20C\n{at},bench,15C\n{at},fridge,4C\n")
  }

  plan_text = pea.replace("2026-03-01", sown) + "sensor: unnamed\nmilestone A: {quota} C-days\n"
  outcome = warmth(plan_text + moves.map(move => "moved: {move}\n").join(""), log)
  (_, some(estimate)) = outcome.stdout.cut_text("next") else panic("there's an estimate")
  estimate.lines().map(line => Text(line.trim()))
}

test "an unmet quota goes on at each planned stay's pace, and waits at a pace of zero"
    with scenarios {
  plan_text = """
    gap limit: 24h
    planting: Columbine
      sown: 2026-03-01
      base: 10C
      sensor: fridge
      moved: 2026-03-10 to propagator
      moved: 2026-03-13 to bench
      moved: 2026-03-18 to fridge
      milestone Sprouted: 200 chill-hours, 50 C-days
    planting: Primula
      sown: 2026-03-01
      base: 10C
      sensor: fridge
      moved: 2026-03-05 to bench
      milestone Chilled: 200 chill-hours
    """
  log = """
    time,sensor,temperature,light
    2026-03-01 00:00,bench,14C,
    2026-03-01 00:00,fridge,4C,
    2026-03-01 00:00,propagator,20C,
    2026-03-02 00:00,bench,14C,
    2026-03-02 00:00,fridge,4C,
    2026-03-02 00:00,propagator,20C,
    2026-03-03 00:00,bench,14C,
    2026-03-03 00:00,fridge,4C,
    2026-03-03 00:00,propagator,20C,
    """

  expect warmth(plan_text, log) == CommandResult {
    stdout: """
      Readings through 2026-03-03 00:00 UTC

      Columbine, sown 2026-03-01
        warmth   0.0 C-days above 10C (fridge)
        chill    48.0 chill-hours below 45F (fridge)
        light    not measured
        planned  to propagator on 2026-03-10
        planned  to bench on 2026-03-13
        planned  to fridge on 2026-03-18
        next     Sprouted around 2026-03-17
                 152.0 chill-hours to go, at 24.0 a day over 48.0 recent hours
                 50.0 C-days to go, at 0.0 a day over 48.0 recent hours
                 then 10.0 a day from 2026-03-10 (propagator)
                 then 4.0 a day from 2026-03-13 (bench)

      Primula, sown 2026-03-01
        warmth   0.0 C-days above 10C (fridge)
        chill    48.0 chill-hours below 45F (fridge)
        light    not measured
        planned  to bench on 2026-03-05
        next     Chilled: no estimate without recent progress
                 152.0 chill-hours to go, at 24.0 a day over 48.0 recent hours
                 then 0.0 a day from 2026-03-05 (bench)

      """,
  }
}

test "an estimate starts no sooner than its stay, and stops at a sensor with no pace"
    with scenarios {
  plan_text = """
    gap limit: 24h
    recent days: 1
    planting: Tomato
      sown: 2026-03-01
      base: 10C
      sensor: propagator
      moved: 2026-03-04 to bench
      milestone Sprouted: 35 C-days
    planting: Pepper
      sown: 2026-03-01
      base: 10C
      sensor: propagator
      moved: 2026-03-05 to frame
      moved: 2026-03-06 to bench
      milestone Sprouted: 50 C-days
    planting: Lemon
      sown: 2026-03-01
      base: 10C
      sensor: propagator
      moved: 2026-03-02 to propagator
      moved: 2026-06-12 to bench
      milestone Flowers: 2094 C-days
    """
  log = """
    time,sensor,temperature,light
    2026-03-01 00:00,bench,14C,
    2026-03-01 00:00,frame,12C,
    2026-03-01 00:00,propagator,20C,
    2026-03-01 12:00,frame,12C,
    2026-03-02 00:00,bench,14C,
    2026-03-02 00:00,propagator,20C,
    2026-03-03 00:00,bench,14C,
    2026-03-03 00:00,propagator,20C,
    2026-03-03 12:00,bench,14C,
    2026-03-04 00:00,propagator,20C,
    """

  expect warmth(plan_text, log) == CommandResult {
    stdout: """
      Readings through 2026-03-04 00:00 UTC

      Tomato, sown 2026-03-01
        warmth  30.0 C-days above 10C (propagator, bench)
        chill   0.0 chill-hours below 45F (propagator, bench)
        light   not measured
        moved   to bench on 2026-03-04, at 30.0 C-days
        next    Sprouted around 2026-03-05
                5.0 C-days to go, at 4.0 a day over 24.0 recent hours

      Pepper, sown 2026-03-01
        warmth   30.0 C-days above 10C (propagator)
        chill    0.0 chill-hours below 45F (propagator)
        light    not measured
        planned  to frame on 2026-03-05
        planned  to bench on 2026-03-06
        next     Sprouted: no estimate without recent readings
                 20.0 C-days to go, at 10.0 a day over 24.0 recent hours

      Lemon, sown 2026-03-01
        warmth   30.0 C-days above 10C (propagator)
        chill    0.0 chill-hours below 45F (propagator)
        light    not measured
        moved    to propagator on 2026-03-02, at 10.0 C-days
        planned  to bench on 2026-06-12
        next     Flowers: over a year away at the recent pace
                 2064.0 C-days to go, at 10.0 a day over 24.0 recent hours
                 then 4.0 a day from 2026-06-12 (bench)

      """,
  }
}

test "a sowing that's still to come starts in its first place" with scenarios {
  expect with_moves(["2026-04-03 to bench"], "30", "2026-04-01") == [
    "A around 2026-04-04",
    "30.0 C-days to go, at 10.0 a day over 24.0 recent hours",
    "then 5.0 a day from 2026-04-03 (bench)",
  ]
}

test "the 365 days cover all of a quota's stays, even those where it waits" with scenarios {
  moves = ["2026-03-03 to fridge", "2027-03-01 to bench"]
  expect with_moves(moves, "25")[0] == "A around 2027-03-01"
  expect with_moves(moves, "25.0000000001")[0] == "A: over a year away at the recent pace"
}

test "a quota comes to a stay that's over a year away" with scenarios {
  expect with_moves(["2026-03-03 to fridge", "9999-12-31 to bench"], "21") == [
    "A: over a year away at the recent pace",
    "11.0 C-days to go, at 10.0 a day over 24.0 recent hours",
    "then 0.0 a day from 2026-03-03 (fridge)",
    "then 5.0 a day from 9999-12-31 (bench)",
  ]
}

test "a quota that's met on the stroke of a planned move doesn't come to that stay" with scenarios {
  expect with_moves(["2026-03-04 to {each("frame", "fridge")}"], "30")
    == ["A around 2026-03-03", "20.0 C-days to go, at 10.0 a day over 24.0 recent hours"]
  expect with_moves(["2026-03-04 to frame"], "30.0000000001")[0]
    == "A: no estimate without recent readings"
}

test "a quota is met exactly at a planned move, after going out and in again" with scenarios {
  moves = """
    sensor: bench
    moved: 2026-03-02 08:00 to frame
    moved: 2026-03-02 16:00 to bench
    moved: 2026-03-03 08:00 to frame
    moved: 2026-03-03 16:00 to bench
    moved: 2026-03-04 to fridge
    """
  plan_text = plan_of("Pea", "{moves}\nmilestone Sprouted: 26 C-days")
    + plan_of("Bean", "{moves}\nmilestone Sprouted: 26.0001 C-days", settings: "")
  log = """
    time,sensor,temperature
    2026-03-01 00:00,bench,20C
    2026-03-01 00:00,frame,14C
    2026-03-01 00:00,fridge,4C
    2026-03-02 00:00,bench,20C
    2026-03-02 00:00,frame,14C
    2026-03-02 00:00,fridge,4C
    """

  expect warmth(plan_text, log) == CommandResult {
    stdout: """
      Readings through 2026-03-02 00:00 UTC

      Pea, sown 2026-03-01
        warmth   10.0 C-days above 10C (bench)
        chill    0.0 chill-hours below 45F (bench)
        light    not measured
        planned  to frame on 2026-03-02
        planned  to bench on 2026-03-02
        planned  to frame on 2026-03-03
        planned  to bench on 2026-03-03
        planned  to fridge on 2026-03-04
        next     Sprouted around 2026-03-03
                 16.0 C-days to go, at 10.0 a day over 24.0 recent hours
                 then 4.0 a day from 2026-03-02 (frame)
                 then 10.0 a day from 2026-03-02 (bench)
                 then 4.0 a day from 2026-03-03 (frame)
                 then 10.0 a day from 2026-03-03 (bench)

      Bean, sown 2026-03-01
        warmth   10.0 C-days above 10C (bench)
        chill    0.0 chill-hours below 45F (bench)
        light    not measured
        planned  to frame on 2026-03-02
        planned  to bench on 2026-03-02
        planned  to frame on 2026-03-03
        planned  to bench on 2026-03-03
        planned  to fridge on 2026-03-04
        next     Sprouted: no estimate without recent progress
                 16.1 C-days to go, at 10.0 a day over 24.0 recent hours
                 then 4.0 a day from 2026-03-02 (frame)
                 then 10.0 a day from 2026-03-02 (bench)
                 then 4.0 a day from 2026-03-03 (frame)
                 then 10.0 a day from 2026-03-03 (bench)
                 then 0.0 a day from 2026-03-04 (fridge)

      """,
  }
}
