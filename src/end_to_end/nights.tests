// A light meter that's silent at night.
import server/scenarios { CommandResult }
import ../main { warmth }

test "a meter that sleeps at night gives a day's light as its mean and its pace" with scenarios {
  plan_text = """
    recent days: 2
    gap limit: 4h
    planting: Lettuce
      sown: 2026-03-02
      base: 10C
      milestone Cut: 108 mol
    """
  log = """
    time,temperature,light
    2026-03-01 18:00,,250umol
    2026-03-02 00:00,15C,
    2026-03-02 03:00,15C,
    2026-03-02 06:00,15C,250umol
    2026-03-02 10:00,15C,250umol
    2026-03-02 14:00,15C,250umol
    2026-03-02 18:00,15C,250umol
    2026-03-02 21:00,15C,
    2026-03-03 00:00,15C,
    2026-03-03 03:00,15C,
    2026-03-03 06:00,15C,250umol
    2026-03-03 10:00,15C,250umol
    2026-03-03 14:00,15C,250umol
    2026-03-03 18:00,15C,250umol
    2026-03-03 21:00,15C,
    2026-03-04 00:00,15C,
    2026-03-04 03:00,15C,
    2026-03-04 06:00,15C,250umol
    2026-03-04 10:00,15C,250umol
    2026-03-04 14:00,15C,250umol
    2026-03-04 18:00,15C,250umol
    2026-03-04 21:00,15C,
    2026-03-05 00:00,15C,
    """

  expect warmth(plan_text, log, "plan log --daily") == CommandResult {
    stdout: """
      Readings through 2026-03-05 00:00 UTC

      Lettuce, sown 2026-03-02
        warmth  15.0 C-days above 10C
        chill   0.0 chill-hours below 45F
        light   32.4 mol, 10.8 a day
        gaps    4 in light, 36.0 hours in all, starting 2026-03-02 00:00
        next    Cut around 2026-03-11 (uncertain: after a gap)
                75.6 mol to go, at 10.8 a day over 48.0 recent hours

        day         C-days   chill-hours    mol
        2026-03-02     5.0           0.0   10.8*
        2026-03-03     5.0           0.0   10.8*
        2026-03-04     5.0           0.0   10.8*
        * A gap took part of this day.

      """,
  }
}

test "a night may last 18 hours and no more, and a gap in the daytime isn't one" with scenarios {
  plan_text = """
    gap limit: 6h
    planting: Lettuce
      sown: 2026-03-01
      base: 10C
      milestone Cut: 100 mol
    """
  log = """
    time,temperature,light
    2026-03-01 09:00,,250umol
    2026-03-01 15:00,,250umol
    2026-03-02 09:00,,250umol
    2026-03-02 15:00,,250umol
    2026-03-03 09:00:01,,250umol
    2026-03-03 10:00,,250umol
    2026-03-03 17:00,,250umol
    2026-03-03 18:00,,250umol
    """

  expect warmth(plan_text, log) == CommandResult {
    stdout: """
      Readings through 2026-03-03 18:00 UTC

      Lettuce, sown 2026-03-01
        warmth  not measured
        chill   not measured
        light   12.6 mol, 9.4 a day
        gaps    4 in light, 52.0 hours in all, starting 2026-03-01 00:00
        next    Cut around 2026-03-12 (uncertain: after a gap)
                87.5 mol to go, at 9.4 a day over 32.0 recent hours

      """,
  }
}

test "a night may begin or end at the grower's own midnight" with scenarios {
  plan_text = """
    zone: Australia/Brisbane
    gap limit: 4h
    planting: Lettuce
      sown: 2026-03-01
      base: 10C
      milestone Cut: 100 mol
    """
  log = """
    time,temperature,light
    2026-03-01T04:00Z,,250umol
    2026-03-01T08:00Z,,250umol
    2026-03-01T14:00Z,,250umol
    2026-03-01T20:00Z,,250umol
    2026-03-01T22:00Z,,250umol
    2026-03-02T03:00Z,,250umol
    2026-03-02T04:00Z,,250umol
    """

  expect warmth(plan_text, log) == CommandResult {
    stdout: """
      Readings through 2026-03-02 14:00 AEST

      Lettuce, sown 2026-03-01
        warmth  not measured
        chill   not measured
        light   6.3 mol, 8.0 a day
        gaps    4 in light, 31.0 hours in all, starting 2026-03-01 00:00
        next    Cut around 2026-03-14 (uncertain: after a gap)
                93.7 mol to go, at 8.0 a day over 19.0 recent hours

      """,
  }
}

test "a night is judged by its whole length, and counted in real hours" with scenarios {
  plan_text = """
    zone: Europe/London
    gap limit: 6h
    planting: Lettuce
      sown: 2026-10-24
      base: 10C
      milestone Cut: 108 mol
    """
  log = """
    time,temperature,light
    2026-10-22 18:00,,250umol
    2026-10-24 06:00,,250umol
    2026-10-24 12:00,,250umol
    2026-10-24 18:00,,250umol
    2026-10-25 06:00,,250umol
    2026-10-25 12:00,,250umol
    """

  expect warmth(plan_text, log) == CommandResult {
    stdout: """
      Readings through 2026-10-25 12:00 GMT

      Lettuce, sown 2026-10-24
        warmth  not measured
        chill   not measured
        light   16.2 mol, 12.5 a day
        gaps    2 in light, 19.0 hours in all, starting 2026-10-24 00:00
        next    Cut around 2026-11-01 (uncertain: after a gap)
                91.8 mol to go, at 12.5 a day over 31.0 recent hours

      """,
  }
}

test "a night counts toward the pace of light, and not of warmth" with scenarios {
  plan_text = """
    recent days: 1
    gap limit: 6h
    planting: Lettuce
      sown: 2026-03-01
      base: 10C
      milestone Cut: 20 C-days, 108 mol
    """
  log = """
    time,temperature,light
    2026-03-01 06:00,15C,250umol
    2026-03-01 12:00,15C,250umol
    2026-03-01 18:00,15C,250umol
    2026-03-02 06:00,15C,250umol
    2026-03-02 12:00,15C,250umol
    2026-03-02 18:00,15C,250umol
    """

  expect warmth(plan_text, log) == CommandResult {
    stdout: """
      Readings through 2026-03-02 18:00 UTC

      Lettuce, sown 2026-03-01
        warmth  5.0 C-days above 10C
        chill   0.0 chill-hours below 45F
        light   21.6 mol, 14.4 a day
        gaps    1 in temperature, 12.0 hours in all, starting 2026-03-01 18:00
        gaps    1 in light, 12.0 hours in all, starting 2026-03-01 18:00
        next    Cut around 2026-03-10 (uncertain: after a gap)
                15.0 C-days to go, at 5.0 a day over 12.0 recent hours
                86.4 mol to go, at 10.8 a day over 24.0 recent hours

      """,
  }
}

test "a night alone gives no mean" with scenarios {
  plan_text = """
    gap limit: 6h
    planting: Lettuce
      sown: 2026-03-02
      base: 10C
      milestone Cut: 108 mol
    """
  log = """
    time,temperature,light
    2026-03-01 18:00,15C,250umol
    2026-03-02 00:00,15C,
    2026-03-02 06:00,15C,250umol
    """

  expect warmth(plan_text, log) == CommandResult {
    stdout: """
      Readings through 2026-03-02 06:00 UTC

      Lettuce, sown 2026-03-02
        warmth  1.3 C-days above 10C
        chill   0.0 chill-hours below 45F
        light   not measured
        gaps    1 in light, 6.0 hours in all, starting 2026-03-02 00:00
        next    Cut: no estimate without recent readings
                108.0 mol to go

      """,
  }
}
