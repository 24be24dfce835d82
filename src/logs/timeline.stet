// Gives each row its time. When the clocks go back they show some times twice, and only the order
// of a sensor's rows can tell which is meant. Where that order can't be trusted, a row is refused.
import ../mistake { Mistake }
import ../readings { Quantity }
import ../series { Instant }
import ./columns { Columns }
import ./row { Row }

// A row's instant, and all the quantities that its sensor has given for that instant so far.
type Placed { row: Row, at: Instant, given: List<Quantity> }

// A row may share the previous one's time, if it gives another quantity.
fn Placed.can_precede(self, row: Row, at: Instant) -> Bool {
  @at < at or (@at == at and row.levels.all(((quantity, _)) => not @given.has(quantity)))
}

pub type Timeline {
  latest: Map<Text, Placed> = Map(),
  shown_twice: List<Placed> = [],  // These are all the rows in a repeated hour.
  openers: List<Row> = [],  // These are those of them with no offset that follow no other row.
  followers: List<Row> = [],  // These are those that carry on from another file.
}

pub fn Timeline.new() -> Timeline { Timeline {} }

// A file carries on from an earlier one if that stopped in the same repeated hour, with the same
// quantities, and the two don't seem to overlap. One that begins with an offset has no need to.
fn Timeline.carries_on(self, earlier: Row, row: Row, columns: Columns) -> Bool {
  row.time is :ambiguous(_, _)
    and earlier.time.shares_hour(row.time)
    and earlier.levels.all(((quantity, _)) => columns.has(quantity))
    and not @same_hour(row).any(other => {
      other.row.time.on_the_clock() == row.time.on_the_clock()
        and other.row.levels.any(level => row.levels.has(level))
    })
}

// The sensor's rows in this row's repeated hour, from every file.
fn Timeline.same_hour(self, row: Row) -> List<Placed> {
  @shown_twice.filter(
    other => other.row.sensor == row.sensor and other.row.time.shares_hour(row.time)
  )
}

// Returns the row's time. `columns` are its file's.
pub fn Timeline.add(edit self, row: Row, columns: Columns) -> Instant {
  claim if succeeds { row.time.can_mean(result) }

  var at = row.time.earliest()
  var given = row.levels.map(((quantity, _)) => quantity)
  if @latest.get(row.sensor) is some(previous)
      and (previous.row.file == row.file or @carries_on(previous.row, row, columns)) {
    if row.time is :ambiguous(shown, _) and not previous.can_precede(row, at) { at = shown.second }

    // A row in a repeated hour has to be in order with the rows on both sides of it.
    if row.time is :ambiguous(_, needs_offset) and not previous.can_precede(row, at) {
      fail needs_offset
    }

    if previous.row.time is :ambiguous(_, needs_offset) and at < previous.at { fail needs_offset }

    if at == previous.at {
      for quantity in previous.given { given.push_unique(quantity) }
    }

    if previous.row.file != row.file { @followers.push(row) }
  } else if row.time is :ambiguous(_, _) {
    @openers.push(row)
  }

  placed = Placed { row, at, given }
  if row.time is not :ordinary(_) { @shown_twice.push(placed) }
  @latest[row.sensor] = placed
  at
}

// Rows with offsets may just be out of order, which doesn't show the clocks going back.
fn shows_going_back(rows: [Placed]) -> Bool {
  for i in 1..rows.size {
    (above, time) = (rows[i - 1], rows[i].row.time)
    is_in_order = time is :ambiguous(_, _) or above.at < rows[i].at
    if is_in_order and time.on_the_clock() < above.row.time.on_the_clock() { return true }
  }

  false
}

// Both have the same readings, at times that are the same by `time`.
fn are_copies(a: [Placed], b: [Placed], time: fn(Placed) -> Instant) -> Bool {
  a.size == b.size and every i in 0..a.size {
    time(a[i]) == time(b[i]) and a[i].row.levels == b[i].row.levels
  }
}

// Carrying on isn't safe if a copy of the follower's file was put at other times. Nor is it if the
// file that it follows was given twice with another between, since it may follow that one.
fn Timeline.is_upset_by_copy(self, follower: Row) -> Bool {
  rows = @same_hour(follower)
  files = rows.chunks_by(placed => placed.row.file)
  position = files.count(file => file[0].row.file < follower.file)
  (own, followed) = (files[position], files[position - 1])

  has_moved_copy = files.any(file => {
    are_copies(file, own, placed => placed.row.time.on_the_clock())
      and not are_copies(file, own, placed => placed.at)
  })

  is_followed = files[..position].map(file => are_copies(file, followed, placed => placed.at))
  has_moved_copy or not is_followed.is_sorted()
}

fn request_for_offset(row: Row) -> Mistake {
  :ambiguous(_, needs_offset) = row.time else panic("only an ambiguous time is ever in doubt")
  needs_offset
}

// A file that opens in a repeated hour was taken to open before the clocks went back. If another
// file has rows in that hour, that's only safe where this one shows them going back.
pub fn Timeline.doubt(self) -> Mistake? {
  for opener in @openers {
    rows = @same_hour(opener)
    own = rows.filter(placed => placed.row.file == opener.file)
    if own.size < rows.size and not shows_going_back(own) { return request_for_offset(opener) }
  }

  @followers
    .first_where(follower => @is_upset_by_copy(follower))
    .map(follower => request_for_offset(follower))
}
