// All that the sensors measured, as a series for each sensor and quantity. The modules in logs/
// read it from the grower's files.
import ./series { Instant, Series }

// These are also the names of the columns.
pub type Quantity = temperature | light

pub const unnamed_sensor = "unnamed"

// A sensor's name is its `unicode.name_key`.
pub data Channel { sensor: Text, quantity: Quantity }

// `error_times` has each sensor that wrote an error value, and when it did.
pub data Readings { channels: Map<Channel, Series>, error_times: Map<Text, Set<Instant>> }

// The time of the newest reading from any sensor.
pub fn Readings.latest(self) -> Instant? {
  claim every _, series in @channels {
    if series.points.last() is some(last) { result is some(at) and last.at <= at }
  }

  claim if result is some(at) {
    any _, series in @channels { series.points.last()?.at == at }
  }

  @channels.filter_map((_, series) => series.points.last()?.at).max()
}

pub spec fn Readings.has(self, sensor: Str, quantity: Quantity) -> Bool {
  any channel, _ in @channels { channel.sensor == sensor and channel.quantity == quantity }
}

pub fn Readings.sensors(self, quantity: Quantity) -> List<Text> {
  claim every sensor in result { @has(sensor, quantity) }
  claim every channel, _ in @channels { channel.quantity != quantity or result.has(channel.sensor) }
  claim every j in 0..result.size {
    every i in 0..j { result[i] != result[j] }
  }

  @channels.keys()
    .filter(channel => channel.quantity == quantity)
    .map(channel => channel.sensor)
    .sorted()
}
