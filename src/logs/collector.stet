// Reads the sensors' CSV files, and gathers their rows into a series for each sensor and quantity.
import csv
import zone { Zone }
import ../mistake { Invalid, Mistake, Place }
import ../readings { Channel, Quantity, Readings }
import ../series { GapLimit, Instant, Point, Series }
import ../units { Level }
import ./columns { Columns }
import ./row { Row, has_no_error }
import ./sorting { Conflict, Entry, distinct_points, has_just, have_conflict }
import ./timeline { Timeline }

// Gathers rows from any number of files, in any order.
pub type Collector {
  error_values: Set<Level>,
  files: List<Text> = [],
  entries: Map<Channel, List<Entry>> = Map(),
  error_times: Map<Text, Set<Instant>> = Map(),
  timeline: Timeline = Timeline(),
}
  claim every channel, entries in @entries {
    channel.quantity != :temperature
      or every entry in entries { not @error_values.has(entry.point.level) }
  }

  claim every method { @error_values == old @error_values }

pub fn Collector.new(take error_values: Set<Level>) -> Collector {
  claim result.error_values == old error_values

  Collector { error_values }
}

pub fn Collector.add_file(edit self, file: Str, text: Str, clocks: Zone) {
  @add_rows(file, text, clocks) catch csv.ParseError(e) {
    fail Place { file, line: e.line }.mistake("{e.kind.message()}")
  }
}

fn Collector.add_rows(edit self, file: Str, text: Str, clocks: Zone) {
  @files.push(file)
  var rows = csv.reader(text, ',')  // A named_reader would refuse ignored columns with one name.
  headings: List<Text> = if rows.next() { rows.row } else { [] }
  columns = Columns.find(headings) catch e {
    fail Place { file, line: rows.line }.mistake(e.message)
  }

  while rows.next() {
    place = Place { file, line: rows.line }
    if rows.row.size != headings.size {
      fail place.mistake("{csv.ErrorKind.wrong_cell_count.message()}")
    }

    @add_row(rows.row, place, columns, clocks) catch Invalid(e) { fail place.mistake(e.message) }
  }
}

fn Collector.add_row(edit self, cells: [Text], place: Place, columns: Columns, clocks: Zone) {
  row = Row.parse(cells, columns, @files.size - 1, place, clocks, @error_values) else return
  placed = @timeline.place(row, columns)
  @add_levels(placed.row, placed.at, place.line)
  @timeline.record(placed)
}

fn Collector.add_levels(edit self, row: Row, at: Instant, line: Int) {
  proved require has_no_error(row.levels, @error_values)

  for (quantity, reading) in row.levels {
    level = reading else {
      @error_times.get_or_insert(row.sensor, Set()).add(at)
      continue
    }

    edit entries = @entries.get_or_insert(Channel { sensor: row.sensor, quantity }, [])
    entries.push(Entry { point: Point { at, level }, file: row.file, line })
  }
}

fn Collector.place(self, entry: Entry) -> Place {
  Place { file: @files[entry.file], line: entry.line }
}

fn Collector.explain(self, conflict: Conflict, quantity: Quantity) -> Mistake {
  other = @place(conflict.first).text()
  @place(conflict.second)
    .mistake("this {quantity.name} differs from the one at {other}, for the same sensor and time")
}

pub fn Collector.readings(self, gap_limit: GapLimit) -> Readings {
  // Each sensor's series has just its own readings, and the grower's gap limit.
  claim if succeeds {
    every channel, entries in @entries {
      result.channels.get(channel) is some(series)
        and series.gap_limit == gap_limit
        and has_just(series.points, entries)
    }
  }

  claim if succeeds {
    every channel, _ in result.channels { @entries.has(channel) }
  }

  // No line is drawn to or from an error value.
  claim if succeeds {
    every channel, series in result.channels {
      channel.quantity != :temperature
        or every point in series.points { not @error_values.has(point.level) }
    }
  }

  claim if fails {
    @timeline.unsafe_start() is not none or any _, entries in @entries { have_conflict(entries) }
  }

  if @timeline.unsafe_start() is some(needs_offset) { fail needs_offset }

  var channels = Map<Channel, Series>()
  for channel, entries in @entries {
    points = distinct_points(entries) catch conflict { fail @explain(conflict, channel.quantity) }
    channels[channel] = Series { points, gap_limit }
  }

  Readings { channels, error_times: @error_times }
}
