// Finds a log's columns by their headings.
import unicode
import ../mistake { Invalid }
import ../readings { Quantity }

// `unit` comes from a heading such as "temperature (F)", and is empty if there's none.
pub type Column { index: Size, pub readonly unit: Text }

pub fn Column.cell(self, cells: [Text]) -> Str { cells[@index].trim() }

pub data Columns { time: Column, sensor: Column?, quantities: List<(Quantity, Column)> }

pub fn Columns.has(self, wanted: Quantity) -> Bool {
  @quantities.any(((quantity, _)) => quantity == wanted)
}

fn find_column(headings: [Text], wanted: Str) -> Column? {
  var found: Column? = none
  for index, heading in headings {
    (name, rest) = heading.cut('(')
    if not unicode.trim(name).equals_no_case_ascii(wanted) { continue }
    if found is not none { fail Invalid("there are two {wanted} columns") }
    found = Column { index, unit: unicode.trim(unicode.trim(rest else "").trim_suffix(")")) }
  }

  found
}

// If there's no such column, a heading that begins with `stem` was probably meant as it. Ignoring
// that one would merge the sensors, or lose a quantity, without a word.
fn find_optional(headings: [Text], wanted: Str, stem: Str, advice: Str = "") -> Column? {
  if find_column(headings, wanted) is some(column) { return column }

  for heading in headings {
    written = unicode.trim(heading)
    if written.lower_ascii().starts_with(stem) {
      fail Invalid("the heading '{written}' should be '{wanted}'{advice}")
    }
  }

  none
}

fn find_quantity(headings: [Text], quantity: Quantity) -> Column? {
  stem = if quantity == :temperature { "temp" } else { quantity.name }
  find_optional(headings, quantity.name, stem, advice: ", with any unit in brackets")
}

pub fn Columns.find(headings: [Text]) -> Columns {
  time = find_column(headings, "time") else fail Invalid("the heading needs a time column")
  if not time.unit.is_empty() {
    fail Invalid("give the time zone in the plan or in each time, and not in the heading")
  }

  sensor = find_optional(headings, "sensor", stem: "sensor")
  var quantities = List<(Quantity, Column)>()
  for quantity in Quantity.all {
    if find_quantity(headings, quantity) is some(column) { quantities.push((quantity, column)) }
  }

  if quantities.is_empty() {
    fail Invalid("the heading needs a temperature or a light column")
  }

  Columns { time, sensor, quantities }
}
