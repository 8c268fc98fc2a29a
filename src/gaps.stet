// A gap is a run of numbers that neither feed has delivered, though a later one has arrived.
import ./trades { Mention, Number, Reach }

// No timestamp can name a time before the year 0.
const earliest_time = Moment.from_seconds(-62_167_219_200)

// The feeds' first message may have been sent at any time, and this is the lowest that a Moment
// holds.
const distant_past = Moment.from_seconds(-576_460_752_304)

// A message's number, and when it was sent.
pub data Stamp { number: Number, sent: Moment }

// The missing messages were sent between those on each side, or else within `kept`. Only a replay
// sets the last two fields, and src/tape/replays.stet has the rule for that.
pub data Gap {
  before: Stamp?,  // This is none if the gap begins with the feeds' first message.
  after: Stamp,
  split_from: Stamp? = none,  // If this is part of a larger gap, the message that showed that one.
  kept: SentSpan? = none,  // The times that it has taken over from a gap that was split or filled.
}

// When some messages may have been sent. It includes both of its ends.
pub data SentSpan { from: Moment, through: Moment }

// When the trades that they're about may be dated. This is what's marked, and includes its ends
// too.
pub data DatedSpan { from: Moment, through: Moment }

// Returns the times of the trades that a message may be about, if it was sent at this time.
pub fn DatedSpan.around(sent: Moment, reach: Reach) -> DatedSpan {
  claim every time: Moment {
    if reach.is_valid() {
      (result.from <= time <= result.through) == may_concern(sent, time, reach)
    }
  }

  DatedSpan { from: max(sent - reach.back, earliest_time), through: sent + reach.ahead }
}

pub spec fn may_concern(sent: Moment, time: Moment, reach: Reach) -> Bool {
  time >= earliest_time and sent - time <= reach.back and time - sent <= reach.ahead
}

pub spec fn is_missing(possible_gap: Gap?, number: Number) -> Bool {
  possible_gap is some(gap) and (gap.before?.number else 0) < number < gap.after.number
}

// Returns none if there's no number between the two.
pub fn Gap.between(before: Stamp?, after: Stamp) -> Gap? {
  claim every number: Number {
    is_missing(result, number) == ((before?.number else 0) < number < after.number)
  }

  gap = Gap { before, after }
  if gap.first() <= gap.last() { gap } else { none }
}

pub fn Gap.first(self) -> Int { (@before?.number else 0) + 1 }

pub fn Gap.last(self) -> Int { @after.number - 1 }

// Returns this gap, widened to mark all that the other does.
pub fn Gap.keeping(self, other: Gap) -> Gap {
  claim result.covers(self) and result.covers(other)
  claim result == Gap { ..self, kept: result.kept }

  Gap { ..self, kept: @sent_span().joined(other.sent_span()) }
}

fn SentSpan.joined(self, other: SentSpan) -> SentSpan {
  SentSpan { from: min(@from, other.from), through: max(@through, other.through) }
}

// Returns when the missing messages may have been sent.
fn Gap.sent_span(self) -> SentSpan {
  before = @before?.sent else distant_past

  // The sender's clock may have been set back during the gap.
  between = SentSpan { from: min(before, @after.sent), through: max(before, @after.sent) }
  between.joined(@kept else return between)
}

// Returns the times of the trades that the missing messages may be about.
pub fn Gap.dated_span(self, reach: Reach) -> DatedSpan {
  claim every time: Moment {
    if reach.is_valid() {
      (result.from <= time <= result.through) == @may_concern(time, reach)
    }
  }

  sent = @sent_span()
  DatedSpan {
    from: DatedSpan.around(sent.from, reach).from,
    through: DatedSpan.around(sent.through, reach).through,
  }
}

// Whether a missing message may be about a trade at this time.
pub spec fn Gap.may_concern(self, time: Moment, reach: Reach) -> Bool {
  spec is_early_enough = time - @after.sent <= reach.ahead
    or (@before is some(before) and time - before.sent <= reach.ahead)
    or (@kept is some(kept) and time - kept.through <= reach.ahead)
  spec is_late_enough = @after.sent - time <= reach.back
    or (@before is not some(before) or before.sent - time <= reach.back)
    or (@kept is some(kept) and kept.from - time <= reach.back)
  time >= earliest_time and is_early_enough and is_late_enough
}

// This gap marks all that the other does.
pub spec fn Gap.covers(self, other: Gap) -> Bool {
  every time: Moment, reach: Reach {
    if reach.is_valid() and other.may_concern(time, reach) { @may_concern(time, reach) }
  }
}

// A gap covers the trades of a message that was sent between its neighbors, unless receiving that
// message would have been logged as reaching too far.
pub proof fn a_lost_message_is_covered(gap: Gap, lost: Mention, reach: Reach) {
  require (gap.before?.sent else lost.sent) <= lost.sent <= gap.after.sent
  require lost.is_within(reach) and lost.time >= earliest_time

  claim gap.dated_span(reach).from <= lost.time <= gap.dated_span(reach).through
}
