// Which sensors a planting follows when it's sown.
import server/scenarios
import ../main { refused, warmth }
import ./samples { pea, plan_of, three_sensors }

test "a planting follows the sensors that it names" with scenarios {
  on_bench = warmth(pea + "sensor: Bench", three_sensors).stdout
  expect on_bench.contains("5.0 C-days above 10C (bench)")
    and on_bench.contains("4.3 mol, 8.6 a day (bench)")

  in_frame = warmth(pea + "sensor: frame\nlight sensor: roof", three_sensors).stdout
  expect in_frame.contains("1.0 C-days above 10C (frame)")
    and in_frame.contains("21.6 mol, 43.2 a day (roof)")
}

test "the only thermometer's own light is followed, whether or not the plan names it"
    with scenarios {
  log = three_sensors.lines().filter(row => not row.contains("frame")).join("\n")
  outcome = warmth(pea + each("sensor: bench", ""), log)
  expect outcome.stderr == ""
  expect outcome.stdout.contains("4.3 mol, 8.6 a day (bench)")
}

test "a sensor that's unknown or in doubt is refused" with scenarios {
  expect warmth(pea, three_sensors)
    == refused("plan:2: Pea needs a 'sensor' line, to choose from bench, frame")
  expect warmth(pea + "sensor: frame", three_sensors)
    == refused("plan:2: Pea needs a 'light sensor' line, to choose from bench, roof")
  expect warmth(pea + "sensor: roof", three_sensors)
    == refused("plan:2: there are no temperature readings from 'roof'")
}

test "the sensors to choose from are listed by name, whichever logged first" with scenarios {
  log = "time,sensor,temperature\n2026-03-01 00:00,frame,5C\n2026-03-01 00:00,bench,20C\n"
  expect warmth(plan_of("Pea"), log)
    == refused("plan:2: Pea needs a 'sensor' line, to choose from bench, frame")
}
