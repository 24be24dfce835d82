// What a row's own text says about its time. When the clocks go back they show an hour's times
// twice, so that isn't always one instant.
import zone { Zone }
import ../mistake { Invalid, Mistake, Place }
import ../series { Instant }

// The two instants at which the clocks showed one time of a repeated hour.
pub data ShownTwice { first: Instant, second: Instant }

pub type RowTime =
  | ordinary(Instant)  // It's outside any repeated hour.
  | settled(ShownTwice, at: Instant)  // It's inside one, and its offset says which is meant.
  | ambiguous(ShownTwice, needs_offset: Mistake)  // It's inside one, and has no offset.

pub fn RowTime.parse(text: Str, clocks: Zone, place: Place) -> RowTime {
  parsed =
    zone.parse_iso8601(text) else fail Invalid("'{text}' isn't a time such as 2026-03-01 14:30")
  match parsed.moment_in(clocks) {
    :unique(moment) if parsed.offset is none => :ordinary(moment.ms())
    :unique(moment) => written_with_offset(moment, clocks)
    :ambiguous(first, second) => :ambiguous(
      ShownTwice { first: first.ms(), second: second.ms() },
      place.mistake("the clocks showed '{text}' twice, so it needs an offset such as +01:00"),
    )
    :skipped(_, _) => fail Invalid("the clocks skipped '{text}'")
  }
}

fn written_with_offset(moment: Moment, clocks: Zone) -> RowTime {
  :ambiguous(first, second) =
    clocks.to_moment(clocks.to_local(moment)) else return :ordinary(moment.ms())
  shown = ShownTwice { first: first.ms(), second: second.ms() }
  :settled(shown, if moment < second { shown.first } else { shown.second })
}

// The row's text allows this instant.
pub spec fn RowTime.can_mean(self, instant: Instant) -> Bool {
  match self {
    :ordinary(at) | :settled(_, at) => instant == at
    :ambiguous(shown, _) => instant == shown.first or instant == shown.second
  }
}

// The earliest instant that the row's text allows.
pub fn RowTime.earliest(self) -> Instant {
  match self {
    :ordinary(at) | :settled(_, at) => at
    :ambiguous(shown, _) => shown.first
  }
}

// When the clocks first showed this time. It compares rows by the clock's face, ignoring offsets.
pub fn RowTime.on_the_clock(self) -> Instant {
  match self {
    :ordinary(at) => at
    :settled(shown, _) | :ambiguous(shown, _) => shown.first
  }
}

fn RowTime.shown_twice(self) -> ShownTwice? {
  match self {
    :ordinary(_) => none
    :settled(shown, _) | :ambiguous(shown, _) => shown
  }
}

// Both times are in the one hour that the clocks repeated.
pub fn RowTime.shares_hour(self, other: RowTime) -> Bool {
  @shown_twice() is some(a)
    and other.shown_twice() is some(b)
    and max(a.first, b.first) < min(a.second, b.second)
}
