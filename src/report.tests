// These tests take generated files all the way to the report.
import time
import ./logs/collector { Collector }
import ./mistake { Mistake }

fn report_of(plan_text: Str, log: Str, lists_days: Bool = true) -> Text? {
  parsed = Plan.parse("plan", plan_text)
  var collector = Collector(parsed.error_values)
  collector.add_file("log", log, parsed.clocks)
  collected = collector.readings(parsed.gap_limit)
  shown = Style { clocks: parsed.clocks, warmth_unit: :celsius_days, lists_days }
  report(parsed, collected, try collected.latest(), shown)
}

const garlic = """
  zone: Europe/Paris
  gap limit: 8h
  recent days: 2
  planting: Garlic
  sown: 2026-03-27 03:00
  base: 4.5C
  chill below: 45F
  milestone Rooted: 2 C-days
  milestone Chilled: 9 chill-hours
  milestone Bulbing: 40 F-days, 3 mol
  """

type Minutes = Int where 1 <= it <= 600
type Tenths = Int where -200 <= it <= 400
type Degrees = Decimal(2)
data Step { wait: Minutes, celsius: Tenths, lux: u16, is_converted: Bool }

test "neither the scale of each reading nor their order changes the report" (steps: List<Step>) {
  var at = time.parse("2026-03-27T00:00:00Z") else panic("that's a time")
  var plain = List<Text>(), mixed = List<Text>()
  for step in steps {
    at += 1m * step.wait
    celsius = "{Degrees.units(step.celsius * 10)}C"
    fahrenheit = "{Degrees.units(step.celsius * 18) + 32}F"
    plain.push("{at},{celsius},{step.lux}\n")
    mixed.push("{at},{if step.is_converted { fahrenheit } else { celsius }},{step.lux}\n")
  }

  heading = "time,temperature,light (lux)\n"
  expect report_of(garlic, heading + mixed.reversed().join(""))
    == report_of(garlic, heading + plain.join(""))
}

// Changes one byte, or cuts the text off there.
fn damaged(text: Str, position: u16, new_byte: u8?) -> Text {
  var bytes = copy text.bytes
  index = Int(position) % bytes.size
  if new_byte is some(byte) { bytes[index] = byte } else { bytes.truncate(index) }
  bytes.utf8_lossy()
}

test "a damaged file is read or refused, and never causes a panic" (position: u16, new_byte: u8?) {
  log = "time,sensor,temperature (F),light\n2026-03-27 02:00,a,-1.5C,0lux\n2026-03-27T08:00Z,\"a\",99,900umol\n"
  (plan_text, log_text) = each(
    (damaged(garlic, position, new_byte), Text(log)),
    (Text(garlic), damaged(log, position, new_byte)),
  )

  // A damaged year could make for a million days, which are too many to list.
  _ = report_of(plan_text, log_text, lists_days: false) catch Mistake(e) {
    expect 1 <= e.place.line <= garlic.lines().size + 1
  }
}
