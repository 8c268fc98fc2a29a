// A gap is a run of numbers that neither feed has delivered, though a later one has arrived.
import ./trades { Mention, Number, Reach }

// No timestamp can name a time before the year 0.
const earliest_time = Moment.from_seconds(-62_167_219_200)

// A message's number, and when it was sent.
pub data Stamp { number: Number, sent: Moment }

// The messages on each side. `before` is none if the gap begins with the feeds' first message.
pub data Gap { before: Stamp?, after: Stamp }

// A stretch of time that includes both of its ends.
pub data Span { from: Moment, through: Moment }

// Returns the times of the trades that a message may be about, if it was sent at this time.
pub fn Span.around(sent: Moment, reach: Reach) -> Span {
  claim every time: Moment {
    if reach.is_valid() {
      (result.from <= time <= result.through) == may_concern(sent, time, reach)
    }
  }

  Span { from: max(sent - reach.back, earliest_time), through: sent + reach.ahead }
}

pub spec fn may_concern(sent: Moment, time: Moment, reach: Reach) -> Bool {
  time >= earliest_time and sent - time <= reach.back and time - sent <= reach.ahead
}

pub spec fn is_missing(possible_gap: Gap?, number: Number) -> Bool {
  possible_gap is some(gap) and (gap.before?.number else 0) < number < gap.after.number
}

// Returns none if there's no number between the two.
pub fn Gap.between(before: Stamp?, after: Stamp) -> Gap? {
  claim every number: Number {
    is_missing(result, number) == ((before?.number else 0) < number < after.number)
  }

  gap = Gap { before, after }
  if gap.first() <= gap.last() { gap } else { none }
}

pub fn Gap.first(self) -> Int { (@before?.number else 0) + 1 }

pub fn Gap.last(self) -> Int { @after.number - 1 }

// Returns what's left on each side when one of the gap's messages arrives.
pub fn Gap.split(self, arrival: Stamp) -> (Gap?, Gap?) {
  require @first() <= arrival.number <= @last()

  claim every number: Number {
    (is_missing(result.0, number) or is_missing(result.1, number))
      == (is_missing(self, number) and number != arrival.number)
  }

  (Gap.between(@before, arrival), Gap.between(arrival, @after))
}

// Returns the times of the trades that the missing messages may be about. They were sent between
// their neighbors.
pub fn Gap.span(self, reach: Reach) -> Span {
  claim every time: Moment {
    if reach.is_valid() {
      (result.from <= time <= result.through) == @may_concern(time, reach)
    }
  }

  after = Span.around(@after.sent, reach)
  before = Span.around(@before?.sent else return Span { ..after, from: earliest_time }, reach)

  // The sender's clock may have been set back during the gap.
  Span { from: min(before.from, after.from), through: max(before.through, after.through) }
}

// Whether a missing message may be about a trade at this time.
pub spec fn Gap.may_concern(self, time: Moment, reach: Reach) -> Bool {
  time >= earliest_time and match @before {
    none => time - @after.sent <= reach.ahead
    some(before) => (time - before.sent <= reach.ahead or time - @after.sent <= reach.ahead)
      and (before.sent - time <= reach.back or @after.sent - time <= reach.back)
  }
}

// A gap covers the trades of a message that was sent between its neighbors, unless receiving that
// message would have been logged as reaching too far.
pub proof fn a_lost_message_is_covered(gap: Gap, lost: Mention, reach: Reach) {
  require (gap.before?.sent else lost.sent) <= lost.sent <= gap.after.sent
  require lost.is_within(reach) and lost.time >= earliest_time

  claim gap.span(reach).from <= lost.time <= gap.span(reach).through
}
