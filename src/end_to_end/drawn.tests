// What has to hold for any greenhouse that's drawn at random.
import random { Rng }
import server/scenarios
import ../main { run_on }
import ./greenhouse { Greenhouse, Relocation, draw_moves }
import ./model { expected_report }

// Writes the greenhouse down in some way, and returns the lines after the first. A threshold is
// printed as it was written, so it's checked against the plan and left out.
fn report_on(house: Greenhouse, options: Str, edit rng: Rng) -> List<Text> {
  plan_text = house.write_plan(edit rng)
  (first, second) = house.write_logs(edit rng)
  outcome = run_on([("plan", plan_text), ("a", first), ("b", second)], "plan a b --daily {options}")
  expect outcome.stderr == "" and outcome.exit_code == 0

  var lines = List<Text>(), planting = 0
  for line in outcome.stdout.lines()[1..] {
    var words = line.words().list()
    if words is ["Crop", ..] { planting += 1 }
    if words is ["warmth" | "chill", _, _, side, threshold, ..] {
      key = if side == "above" { "base" } else { "chill below" }
      expect plan_text.split_text("planting:").list()[planting].contains("{key}: {threshold}\n")
      words.remove(4)
    }

    if not words.is_empty() { lines.push(words.join(" ")) }
  }

  lines
}

// Keeps the totals, means and milestones, and drops the table of days and all mention of gaps.
fn figures(lines: [Text]) -> List<Text> {
  lines
    .filter(line => not (line[0].is_digit() or line.starts_with("gaps") or line.starts_with("*")))
    .map(line => line.replace(" (uncertain: after a gap)", ""))
}

fn without(lines: [Text], openings: [Str]) -> List<Text> {
  lines.filter(line => not openings.any(opening => line.starts_with(opening)))
}

fn the_past(lines: [Text]) -> List<Text> {
  without(lines, ["planned", "next", "then"]).filter(line => not line.contains(" to go"))
}

test "the whole report agrees with a slow model" (seed: u64, in_fahrenheit: Bool) with scenarios {
  var rng = random.new(seed)
  house = Greenhouse.draw(edit rng)
  expect report_on(house, if in_fahrenheit { "-f" } else { "" }, edit rng)
    == expected_report(house, in_fahrenheit)
}

// Each writing also chooses afresh which of the listed values each error was.
test "no scale, unit, offset, order or split into files changes the report" (seed: u64)
    with scenarios {
  var rng = random.new(seed)
  house = Greenhouse.draw(edit rng)
  expect report_on(house, "", edit rng) == report_on(house, "", edit rng)
}

test "a meter that sleeps at night gives the same figures as one that logs zero" (seed: u64)
    with scenarios {
  var rng = random.new(seed)
  (asleep, awake) = Greenhouse.draw_asleep_and_awake(edit rng)
  expect figures(report_on(asleep, "", edit rng)) == figures(report_on(awake, "", edit rng))
}

test "a move that keeps both sensors changes no figure, date or mark" (seed: u64) with scenarios {
  var rng = random.new(seed)
  house = Greenhouse.draw(edit rng)
  var restless = copy house
  for edit crop in restless.crops {
    for _ in 0..4 {
      hour = crop.sown + 1 + rng.below(150)
      if crop.moves.any(move => move.hour == hour) { continue }

      (thermometer, meter) = (crop.sensor_at(:warmth, hour), crop.sensor_at(:light, hour))
      is_implied = thermometer == meter or thermometer == :fridge
      crop.moves.push(Relocation {
        hour,
        thermometer,
        light_meter: if is_implied { none } else { meter },
      })

      crop.moves.sort_by(move => move.hour)
    }
  }

  expect without(report_on(restless, "", edit rng), ["moved", "planned"])
    == without(report_on(house, "", edit rng), ["moved", "planned"])
}

test "a planned move changes no total, and no milestone that's reached" (seed: u64) with scenarios {
  var rng = random.new(seed)
  var house = Greenhouse.draw(edit rng)
  latest = house.latest()
  for edit crop in house.crops { crop.moves.retain(move => move.hour <= latest) }
  unplanned = report_on(house, "", edit rng)

  for edit crop in house.crops {
    crop.moves += draw_moves(max(latest, crop.sown), 2, edit rng)
  }

  expect the_past(report_on(house, "", edit rng)) == the_past(unplanned)
}
