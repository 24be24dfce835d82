// Gives each row its instant. Only the order of a sensor's rows can tell which instant an ambiguous
// time means, and where that order can't be trusted, the row is refused.
//
// Each row is placed after its sensor's previous one, as the rows are read. A later file can show
// that an earlier one's start wasn't safe, so `unsafe_start` checks those once all are read.
import ../mistake { Mistake }
import ../readings { Quantity }
import ../series { Instant }
import ./columns { Columns }
import ./row { Row }

// A row is placed after one from its own file, or from an earlier file, or after none.
type Follows = nothing | own_file | earlier_file

// `given` has all the quantities that the row's sensor has given for this instant so far.
pub type Placed {
  pub readonly row: Row,
  pub readonly at: Instant,
  given: List<Quantity>,
  follows: Follows,
}

// With no row to follow, an ambiguous time is taken to be before the clocks went back.
fn Placed.opening(take row: Row) -> Placed {
  Placed { at: row.time.earliest(), given: row.quantities(), follows: :nothing, row }
}

fn Placed.after(previous: Placed, take row: Row) -> Placed {
  at = previous.next_instant(row)
  if previous.order_mistake(row, at) is some(needs_offset) { fail needs_offset }

  var given = row.quantities()
  if at == previous.at {
    for quantity in previous.given { given.push_unique(quantity) }
  }

  follows: Follows = if previous.row.file == row.file { :own_file } else { :earlier_file }
  Placed { row, at, given, follows }
}

// A row may share the previous one's time, if it gives another quantity.
fn Placed.can_precede(self, row: Row, at: Instant) -> Bool {
  @at < at or (@at == at and row.levels.all(((quantity, _)) => not @given.has(quantity)))
}

// An ambiguous time means the first of its two instants, unless this row is in the way.
fn Placed.next_instant(self, row: Row) -> Instant {
  if row.time is :ambiguous(shown, _) and not @can_precede(row, shown.first) { return shown.second }
  row.time.earliest()
}

// An ambiguous row has to be in order with the rows on both sides of it.
fn Placed.order_mistake(self, next: Row, at: Instant) -> Mistake? {
  if next.time is :ambiguous(_, needs_offset) and not @can_precede(next, at) { return needs_offset }
  if @row.time is :ambiguous(_, needs_offset) and at < @at { return needs_offset }
  none
}

pub type Timeline {
  latest: Map<Text, Placed> = Map(),  // This has each sensor's last row so far.
  in_repeated_hours: List<Placed> = [],
}

pub fn Timeline.new() -> Timeline { Timeline {} }

// `columns` are those of the row's file. Pass the result to `record` before placing the next row.
pub fn Timeline.place(self, take row: Row, columns: Columns) -> Placed {
  claim if succeeds {
    result.row == old row and result.row.time.can_mean(result.at)
  }

  if @latest.get(row.sensor) is some(previous)
      and (previous.row.file == row.file or @carries_on(previous.row, row, columns)) {
    Placed.after(previous, row)
  } else {
    Placed.opening(row)
  }
}

pub fn Timeline.record(edit self, take placed: Placed) {
  if placed.row.time is not :ordinary(_) { @in_repeated_hours.push(placed) }
  @latest[placed.row.sensor] = placed
}

// A file carries on from an earlier one if that stopped in the same repeated hour, with the same
// quantities, and the two don't seem to overlap. One that begins with an offset has no need to.
fn Timeline.carries_on(self, earlier: Row, row: Row, columns: Columns) -> Bool {
  row.time is :ambiguous(_, _)
    and earlier.time.shares_hour(row.time)
    and earlier.levels.all(((quantity, _)) => columns.has(quantity))
    and not @same_hour(row).any(other => repeats_a_reading(row, other.row))
}

fn repeats_a_reading(row: Row, other: Row) -> Bool {
  row.time.on_the_clock() == other.time.on_the_clock()
    and other.levels.any(level => row.levels.has(level))
}

// The sensor's rows in this row's repeated hour, from every file.
fn Timeline.same_hour(self, row: Row) -> List<Placed> {
  @in_repeated_hours.filter(
    other => other.row.sensor == row.sensor and other.row.time.shares_hour(row.time)
  )
}

// Asks for an offset if a sensor's first row in some file is ambiguous, and may have been
// misplaced.
pub fn Timeline.unsafe_start(self) -> Mistake? {
  @first_unsafe(:nothing, row => @is_safe_to_open(row))
    else @first_unsafe(:earlier_file, row => @is_safe_to_carry_on(row))
}

fn Timeline.first_unsafe(self, follows: Follows, is_safe: fn(Row) -> Bool) -> Mistake? {
  for placed in @in_repeated_hours {
    if placed.follows == follows
        and placed.row.time is :ambiguous(_, needs_offset)
        and not is_safe(placed.row) {
      return needs_offset
    }
  }

  none
}

// The row was taken to be before the clocks went back. If another file has rows in its hour, that's
// only safe where its own file shows them going back.
fn Timeline.is_safe_to_open(self, row: Row) -> Bool {
  rows = @same_hour(row)
  own = rows.filter(placed => placed.row.file == row.file)
  own.size == rows.size or shows_going_back(own)
}

// Rows with offsets may just be out of order, which doesn't show the clocks going back.
fn shows_going_back(rows: [Placed]) -> Bool {
  for i in 1..rows.size {
    (above, time) = (rows[i - 1], rows[i].row.time)
    is_in_order = time is :ambiguous(_, _) or above.at < rows[i].at
    if is_in_order and time.on_the_clock() < above.row.time.on_the_clock() { return true }
  }

  false
}

// A second copy of a file can upset the one that carries on, in two ways. From here on, a file is
// just one sensor's rows in one repeated hour.
fn Timeline.is_safe_to_carry_on(self, row: Row) -> Bool {
  rows = @same_hour(row)
  files = rows.chunks_by(placed => placed.row.file)
  position = files.count(file => file[0].row.file < row.file)
  not has_copy_at_other_times(files[position], files)
    and not ends_with_stray_copy(files[..position])
}

// The file and its copy can't both be right, and their readings would count twice.
fn has_copy_at_other_times(own: [Placed], files: [[Placed]]) -> Bool {
  files.any(file => {
    are_copies(file, own, placed => placed.row.time.on_the_clock())
      and not are_copies(file, own, placed => placed.at)
  })
}

// The last file was given before, with another between, as in `a b a`. The next one carries on
// from `a`, though it may really follow `b`.
fn ends_with_stray_copy(files: [[Placed]]) -> Bool {
  last = files[files.size - 1]
  original = files.find_where(file => are_copies(file, last, placed => placed.at))
    else panic("a file is a copy of itself")
  files[original..].any(file => not are_copies(file, last, placed => placed.at))
}

// Both have the same readings, at times that are the same by `time`.
fn are_copies(a: [Placed], b: [Placed], time: fn(Placed) -> Instant) -> Bool {
  a.size == b.size and every i in 0..a.size {
    time(a[i]) == time(b[i]) and a[i].row.levels == b[i].row.levels
  }
}
