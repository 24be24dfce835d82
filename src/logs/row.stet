// Reads one row of a log.
import unicode
import zone { Zone }
import ../mistake { Invalid, Place }
import ../readings { Quantity, unnamed_sensor }
import ../units { Level, Measurement }
import ./columns { Columns }
import ./row_time { RowTime }

// `file` is the file's position on the command line. An error value has no level, so that it can't
// matter which one the probe wrote.
pub data Row { file: Size, sensor: Text, time: RowTime, levels: List<(Quantity, Level?)> }

pub fn Row.quantities(self) -> List<Quantity> { @levels.map(((quantity, _)) => quantity) }

// Returns none if the row has no temperature and no light, whatever its time says.
pub fn Row.parse(
  cells: [Text],
  columns: Columns,
  file: Size,
  place: Place,
  clocks: Zone,
  error_values: Set<Level>,
) -> Row? {
  claim if succeeds and result is some(row) { has_no_error(row.levels, error_values) }

  if columns.quantities.all(((_, column)) => column.cell(cells).is_empty()) { return none }

  Row {
    file,
    sensor: parse_sensor(cells, columns),
    time: RowTime.parse(columns.time.cell(cells), clocks, place),
    levels: parse_levels(cells, columns, error_values),
  }
}

pub spec fn has_no_error(levels: [(Quantity, Level?)], error_values: Set<Level>) -> Bool {
  every pair in levels {
    if pair is (:temperature, some(kept)) { not error_values.has(kept) }
  }
}

fn parse_sensor(cells: [Text], columns: Columns) -> Text {
  name = if columns.sensor is some(column) { unicode.trim(column.cell(cells)) } else { "" }
  unicode.name_key(if name.is_empty() { unnamed_sensor } else { name })
}

fn parse_levels(
  cells: [Text],
  columns: Columns,
  error_values: Set<Level>,
) -> List<(Quantity, Level?)> {
  claim if succeeds { has_no_error(result, error_values) }

  var levels = List<(Quantity, Level?)>()
  for (quantity, column) in columns.quantities {
    cell = column.cell(cells)
    if cell.is_empty() { continue }
    level = parse_level(cell, quantity, column.unit)
    is_error = quantity == :temperature and error_values.has(level)
    levels.push((quantity, if is_error { none } else { level }))
  }

  levels
}

fn parse_level(text: Str, quantity: Quantity, default_unit: Str) -> Level {
  match quantity {
    :temperature => Measurement.parse(text, default_unit).temperature()
    :light => Measurement.parse(text, default_unit).light()
  } catch problem {
    fail Invalid("the {quantity.name} '{text}' {problem.message}")
  }
}
