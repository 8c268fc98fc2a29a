// The lengths that bars come in, and the periods that they divide time into. A period is known by
// its start, and doesn't include its end.

// Each length is a whole number of the one before it, and its bars are built from that one's.
pub table Length  | label: Str | duration: Duration {
  minute          | "1m"       | 1m
  five_minutes    | "5m"       | 5m
  fifteen_minutes | "15m"      | 15m
  hour            | "1h"       | 1h
  day             | "1d"       | 24h
}

pub fn Length.from_label(label: Str) -> Length? {
  Length.all.first_where(length => length.label == label)
}

pub table shorter_than(length: Length) -> Length? {
  :minute          => none
  :five_minutes    => :minute
  :fifteen_minutes => :five_minutes
  :hour            => :fifteen_minutes
  :day             => :hour
}

pub table longer_than(length: Length) -> Length? {
  :minute          => :five_minutes
  :five_minutes    => :fifteen_minutes
  :fifteen_minutes => :hour
  :hour            => :day
  :day             => none
}

// Stands for the length in a saved key, where it stays the same if other lengths are added.
pub fn Length.key(self) -> Int { @duration.seconds() }

pub fn Length.minute_count(self) -> Int { @duration / 1m }

// Returns the start of the period that contains `time`.
pub fn Length.start_of(self, time: Moment) -> Moment { time.round_down(@duration) }

// This covers every time that a timestamp can name, which is the years 0 to 9999. It's a whole
// number of days, so no period is partly inside it.
pub spec fn is_nameable(time: Moment) -> Bool {
  reach = 3_400_000 * 86_400_000_000
  -reach <= time.micros() < reach
}

pub spec fn Length.has_period_at(self, start: Moment) -> Bool {
  opaque

  is_nameable(start) and start.micros().floor_mod(@duration.micros()) == 0
}

pub proof fn a_time_has_one_period(length: Length, time: Moment) {
  claim length.has_period_at(length.start_of(time)) == is_nameable(time)
  claim is_nameable(length.start_of(time)) == is_nameable(time)
  claim every start: Moment {
    if length.has_period_at(start) {
      (length.start_of(time) == start) == (start <= time < start + length.duration)
    }
  }
}

// No other proof calls this. It checks the tables above, for when a length is added: repairs go up
// by `longer_than` and rebuilds down by `shorter_than`, and no two lengths may share saved rows.
pub proof fn lengths_form_a_chain() {
  claim every a: Length, b: Length { (shorter_than(a) == b) == (longer_than(b) == a) }
  claim every a: Length, b: Length { (a.key() == b.key()) == (a == b) }
}

pub proof fn a_time_is_in_its_period(length: Length, time: Moment) {
  require is_nameable(time)

  claim length.start_of(time) <= time < length.start_of(time) + length.duration
}

// A shorter period is never split between two longer ones.
pub proof fn a_period_lies_in_a_longer_one(length: Length, shorter: Length, start: Moment) {
  require shorter.has_period_at(start) and shorter.duration <= length.duration

  claim is_nameable(start) and length.start_of(start) <= start
  claim start + shorter.duration <= length.start_of(start) + length.duration
}

pub proof fn a_period_is_made_of_shorter_ones(length: Length, shorter: Length, start: Moment) {
  require shorter_than(length) == shorter and length.has_period_at(start)

  claim shorter.has_period_at(start)
    and shorter.has_period_at(start + length.duration - shorter.duration)
}

pub proof fn the_previous_period_is_adjacent(length: Length, earlier: Moment, start: Moment) {
  require length.has_period_at(earlier) and length.has_period_at(start) and earlier < start

  claim length.has_period_at(start - length.duration) and earlier <= start - length.duration
}

// These are the starts of minutes, in order and each only once.
pub spec fn are_minutes(starts: [Moment]) -> Bool {
  starts.strictly_sorted((a, b) => a < b)
    and every start in starts { Length.minute.has_period_at(start) }
}

pub proof fn minutes_are_a_minute_apart(minutes: [Moment], first: Int, last: Int) {
  require are_minutes(minutes) and 0 <= first <= last < minutes.size
  decreases last - first

  claim minutes[last].micros() - minutes[first].micros() >= 60_000_000 * (last - first)

  if first < last { minutes_are_a_minute_apart(minutes, first, last - 1) }
}
