// Reads the grower's plan: lines of `key: value`, with settings first and then each planting.
import time
import tzdata
import unicode
import zone { Zone }
import ./fraction { Fraction, grains_keep_order }
import ./mistake { Place }
import ./series { GapLimit, Instant, Measure, ms_per_day, ms_per_hour }
import ./units { Level, Measurement, Number, Scale }

// The things that a planting accumulates.
pub type Need = warmth | chill | light

// `size` is one of the unit as a Measure adds it up, which for an area is doubled.
pub table Unit    | label: Str    | need: Need | size: Int {
  celsius_days    | "C-days"      | :warmth    | 2 * Scale.celsius.levels_per_degree * ms_per_day
  fahrenheit_days | "F-days"      | :warmth    | 2 * Scale.fahrenheit.levels_per_degree * ms_per_day
  chill_hours     | "chill-hours" | :chill     | ms_per_hour
  moles           | "mol"         | :light     | 2 * units.levels_per_micromole * 1_000_000 * 1000
}

pub data Quota { need: Need, amount: Fraction } where amount.is_positive()

fn Quota.new(number: Number, unit: Unit) -> Quota {
  claim result.need == unit.need and result.amount.equals(number * unit.size, units.one)

  Quota { need: unit.need, amount: Fraction(number, units.one).times(unit.size) }
}

// Five C-days are the same quota as nine F-days.
pub proof fn quotas_agree(celsius: Number, fahrenheit: Number) {
  require celsius > 0, 9 * celsius == 5 * fahrenheit

  claim if Quota(celsius, :celsius_days) returns a
      and Quota(fahrenheit, :fahrenheit_days) returns b {
    a.need == :warmth
      and b.need == :warmth
      and not a.amount.is_less(b.amount)
      and not b.amount.is_less(a.amount)
  }
}

// `quotas` asks for at least as much of this quota's need.
pub spec fn includes(quotas: [Quota], quota: Quota) -> Bool {
  any own in quotas {
    own.need == quota.need and own.amount.grains() >= quota.amount.grains()
  }
}

// Each milestone asks for all that the one before it does.
pub spec fn are_stages(milestones: [Milestone]) -> Bool {
  every i in 1..milestones.size {
    every quota in milestones[i - 1].quotas { includes(milestones[i].quotas, quota) }
  }
}

// Milestones are stages, so `quotas` includes those that carry over from the earlier ones.
pub data Milestone { name: Text, quotas: List<Quota> } where not quotas.is_empty()

pub data Threshold { level: Level, written: Text }

pub data Move { place: Place, at: Instant, sensor: Text, light_sensor: Text? }

pub data Planting {
  place: Place,
  name: Text,
  sown: Instant,
  base: Threshold,
  chill_below: Threshold,
  sensor: Text?,
  light_sensor: Text?,
  moves: List<Move>,
  milestones: List<Milestone>,
}
  where every i in 0..moves.size {
    moves[i].at > if i == 0 { sown } else { moves[i - 1].at }
  }

pub fn Planting.measure(self, need: Need) -> Measure {
  match need {
    :warmth => :warmth_above(@base.level)
    :chill => :time_below(@chill_below.level)
    :light => :light
  }
}

// The upper limit is more days than the calendar has.
pub type RecentDays = Int where 1 <= it <= 10_000 * 366

pub data Plan {
  clocks: Zone,
  gap_limit: GapLimit,
  recent_days: RecentDays,
  error_values: Set<Level>,
  plantings: List<Planting>,
}

// One line of the plan.
type Setting { place: Place, key: Text, value: Text }

// The key as a section looks it up, which is in lower case and without a milestone's name.
fn Setting.kind(self) -> Text {
  key = @key.lower_ascii()
  if key.starts_with("milestone ") { "milestone" } else { key }
}

// The settings at the top of the plan, or those of one planting.
type Section { place: Place, title: Text, settings: List<Setting> = [] }

const plan_keys: List<Text> = ["gap limit", "zone", "recent days", "error values"]

const planting_keys: List<Text> = [
  "sown", "base", "chill below", "sensor", "light sensor", "milestone", "moved",
]

fn Section.get(self, key: Str) -> Setting? {
  @settings.first_where(setting => setting.kind() == key)
}

fn Section.required(self, key: Str) -> Setting {
  @get(key) else fail @place.mistake("{@title} needs a '{key}' line")
}

fn Section.get_or(self, key: Str, value: Str) -> Setting {
  @get(key) else Setting { place: @place, key, value }
}

fn Section.add(edit self, take setting: Setting, known_keys: [Text]) {
  kind = setting.kind()
  if not known_keys.has(kind) {
    fail setting.place.mistake("{@title} has no '{setting.key}', only {known_keys.join(", ")}")
  }

  if kind is not "milestone" | "moved" and @get(kind) is not none {
    fail setting.place.mistake("'{kind}' is given twice")
  }

  @settings.push(setting)
}

// The first section is the top of the plan, and the rest are the plantings.
fn parse_sections(file: Str, text: Str) -> List<Section> {
  var sections: List<Section> = [Section { place: Place { file, line: 1 }, title: "the plan" }]
  for index, line in text.trim_prefix("\u{feff}").lines() {
    if line.is_blank() or line.trim().starts_with("#") { continue }

    place = Place { file, line: index + 1 }
    (key, some(value)) = line.cut(':') else fail place.mistake("expected 'key: value'")
    setting = Setting { place, key: key.trim(), value: value.trim() }
    if setting.value.is_empty() { fail place.mistake("'{setting.key}' has no value") }

    if setting.kind() == "planting" {
      sections.push(Section { place, title: setting.value })
    } else if sections.size == 1 {
      sections[0].add(setting, plan_keys)
    } else {
      sections[sections.size - 1].add(setting, planting_keys)
    }
  }

  sections
}

fn Setting.expected(self, what: Str) -> mistake.Mistake {
  @place.mistake("'{@value}' isn't {what}")
}

fn Setting.clocks(self) -> Zone {
  tzdata.load(@value) else fail @expected("a time zone such as Europe/London")
}

fn Setting.gap_limit(self) -> GapLimit {
  limit = time.parse_duration(@value) else fail @expected("a length of time such as 90m or 3h")
  GapLimit.of(limit.ms()) else fail @expected("between 1ms and 365d")
}

fn Setting.recent_days(self) -> RecentDays {
  if @value.to_int() is some(number) and RecentDays.of(number) is some(days) { return days }
  fail @expected("a number of days such as 7")
}

// This goes by the text of a time that has an offset, since the number in "18:00-00:00" has no
// sign. A tag such as "[Etc/GMT-3]" may follow the offset.
fn is_offset_minus(text: Str) -> Bool {
  (untagged, _) = text.cut('[')
  untagged.bytes.last_where(byte => not byte.is_digit() and byte != ':') == '-'
}

fn Setting.instant(self, clocks: Zone) -> Instant {
  parsed = zone.parse_iso8601(@value) else fail @expected("a date such as 2026-03-01")
  at = match parsed.moment_in(clocks) {
    // Some zones change their clocks at midnight, and a day there still has a first moment.
    :unique(moment) | :ambiguous(moment, _) | :skipped(_, moment) => moment
  }

  if parsed.offset is some(seconds)
      and is_offset_minus(@value)
      and seconds != clocks.offset_at(at).seconds {
    fail @place.mistake(
      "'{@value}' is a range of hours or has another zone's offset, "
        + "but one time is wanted, such as 2026-03-01 14:30"
    )
  }

  at.ms()
}

// Reads "TIME to SENSOR" or "TIME to SENSOR, light SENSOR". A name may have commas, or " to ".
fn Setting.move(self, clocks: Zone) -> Move {
  malformed = @expected("a move such as '2026-04-20 to frame' or '2026-04-20 to frame, light roof'")
  to = @value.lower_ascii().find_bytes(" to ") else fail malformed
  (sensor, light_sensor) = cut_at_light(@value[to + " to ".size..])
  if sensor.is_blank() { fail malformed }

  Move {
    place: @place,
    at: Setting { ..self, value: @value[..to].trim() }.instant(clocks),
    sensor: unicode.name_key(sensor),
    light_sensor: light_sensor.map(name => unicode.name_key(name)),
  }
}

fn cut_at_light(names: Str) -> (Str, Str?) {
  for i, byte in names.bytes {
    if byte != ',' { continue }
    (word, meter) = names[i + 1..].trim().cut(' ')
    if word.equals_no_case_ascii("light") and meter is not none { return (names[..i], meter) }
  }

  (names, none)
}

fn Section.moves(self, sown: Instant, clocks: Zone) -> List<Move> {
  var moves = List<Move>()
  for setting in @settings {
    if setting.kind() != "moved" { continue }
    move = setting.move(clocks)
    if move.at <= sown {
      fail move.place.mistake("this move isn't later than the sowing")
    }

    if moves.last() is some(above) and move.at <= above.at {
      fail move.place.mistake("this move isn't later than the one above it")
    }

    moves.push(move)
  }

  moves
}

fn Setting.threshold(self) -> Threshold {
  level = Measurement.parse(@value).temperature() catch problem {
    fail @place.mistake("'{@value}' {problem.message}")
  }

  Threshold { level, written: @value }
}

fn Setting.error_values(self) -> Set<Level> {
  Set.of(@value.split(',').map(text => Setting { ..self, value: text.trim() }.threshold().level))
}

fn parse_quota(text: Str, place: Place) -> Quota {
  written = Measurement.parse(text) catch problem {
    fail place.mistake("'{text}' {problem.message}")
  }

  unit = Unit.all.first_where(known => known.label.equals_no_case_ascii(written.unit))
    else fail place.mistake("'{text}' needs C-days, F-days, chill-hours or mol after the number")
  if written.number <= 0 { fail place.mistake("'{text}' isn't more than zero") }
  Quota(written.number, unit)
}

fn Setting.milestone(self, earlier_quotas: [Quota]) -> Milestone {
  claim if succeeds {
    every earlier in earlier_quotas { includes(result.quotas, earlier) }
  }

  (_, some(name)) = @key.cut(' ') else fail @place.mistake("expected 'milestone NAME: QUOTA'")
  var quotas = List<Quota>()
  for text in @value.split(',') {
    quota = parse_quota(text.trim(), @place)
    if quotas.any(other => other.need == quota.need) {
      fail @place.mistake("there are two quotas of {quota.need.name}")
    }

    quotas.push(quota)
  }

  for i, earlier in earlier_quotas {
    invariant every k in 0..i { includes(quotas, earlier_quotas[k]) }

    prove every own in quotas {
      own.amount.is_less(earlier.amount) or own.amount.grains() >= earlier.amount.grains()
    } by {
      grains_keep_order(own.amount, earlier.amount)
    }

    if quotas.any(own => own.need == earlier.need and own.amount.compare(earlier.amount) < 0) {
      fail @place.mistake(
        "this needs less {earlier.need.name} than an earlier milestone, but quotas count from sowing"
      )
    }

    if quotas.all(own => own.need != earlier.need) { quotas.push(earlier) }
  }

  Milestone { name: name.trim(), quotas }
}

fn Section.planting(self, clocks: Zone) -> Planting {
  claim if succeeds { are_stages(result.milestones) }

  var milestones = List<Milestone>(), quotas_so_far = List<Quota>()
  for setting in @settings {
    invariant if milestones.last() is some(last) { last.quotas == quotas_so_far }

    if setting.kind() != "milestone" { continue }
    milestone = setting.milestone(quotas_so_far)
    quotas_so_far = milestone.quotas
    milestones.push(milestone)
  }

  sown = @required("sown").instant(clocks)
  Planting {
    place: @place,
    name: @title,
    sown,
    base: @required("base").threshold(),
    chill_below: @get_or("chill below", "45F").threshold(),
    sensor: @get("sensor").map(setting => unicode.name_key(setting.value)),
    light_sensor: @get("light sensor").map(setting => unicode.name_key(setting.value)),
    moves: @moves(sown, clocks),
    milestones,
  }
}

pub fn Plan.parse(file: Str, text: Str) -> Plan {
  claim if succeeds {
    every planting in result.plantings { are_stages(planting.milestones) }
  }

  sections = parse_sections(file, text)
  top = sections[0]
  if sections.size == 1 { fail top.place.mistake("the plan needs a 'planting' line") }

  clocks = top.get_or("zone", "UTC").clocks()
  Plan {
    gap_limit: top.required("gap limit").gap_limit(),
    recent_days: top.get_or("recent days", "7").recent_days(),
    error_values: if top.get("error values") is some(list) { list.error_values() } else { Set() },
    plantings: sections[1..].map(section => section.planting(clocks)),
    clocks,
  }
}
