// The lengths that bars come in, and the periods that they divide time into. A period is known by
// its start, and doesn't include its end.

// Each length is a whole number of the one before it, and its bars are built from that one's.
pub table Length  | label: Str | duration: Duration {
  minute          | "1m"       | 1m
  five_minutes    | "5m"       | 5m
  fifteen_minutes | "15m"      | 15m
  hour            | "1h"       | 1h
  day             | "1d"       | 24h
}

pub fn Length.from_label(label: Str) -> Length? {
  Length.all.first_where(length => length.label == label)
}

pub table shorter_than(length: Length) -> Length? {
  :minute          => none
  :five_minutes    => :minute
  :fifteen_minutes => :five_minutes
  :hour            => :fifteen_minutes
  :day             => :hour
}

// Stands for the length in a saved key, where it stays the same if other lengths are added.
pub fn Length.key(self) -> Int { @duration.seconds() }

// Returns the start of the period that contains `time`.
pub fn Length.start_of(self, time: Moment) -> Moment { time.round_down(@duration) }
