// What a replay does to the gaps, when it brings a number that was saved as missing.
//
// A gap's messages were all sent before the one that first showed it. So a replay that says it was
// sent later has been *restamped*, and tells nothing of when the others were sent. The rule is:
//
// 1. A replay splits its gap, and each part narrows to the times of the messages on each side of
//    it.
// 2. But a part keeps all the gap's times if the replay is restamped, or if the part begins at a
//    message that is.
// 3. If a restamped replay leaves neither part, the gap's times pass to an *heir*, which is another
//    part of the gap that it was split from. So they stay marked until all of that gap is filled.
part of tape

fn Tape.fill_gap(edit self, replay: Stamp, edit consequences: Consequences) {
  proved require replay.number <= @highest_number()

  claim identical(self, Tape { ..old self, gaps: @gaps })
  claim consequences.differs_only_in_gaps(old consequences)
  claim every earlier: Tape {
    if (old self).has_just_added(earlier, replay) { @has_right_gaps() }
  }

  claim every earlier: Tape {
    if (old self).has_just_added(earlier, replay) {
      every gap: Gap {
        @gap_balance(gap, consequences) == (old self).gap_balance(gap, old consequences)
      }
    }
  }

  [gap] = @gaps.all().after(replay.number).limit(1).values()
    else panic("a missing number below the highest is in a gap")
  (lower, upper) = split(gap, replay)
  @close_gap(gap, edit consequences)
  @open_gap(lower, edit consequences)
  @open_gap(upper, edit consequences)
  prove every earlier: Tape {
    if (old self).has_just_added(earlier, replay) { @has_right_gaps() }
  } by {
    if (old self).has_just_added(earlier, replay) {
      prove earlier.lists_gap(gap) and is_missing(gap, replay.number)
      a_split_keeps_the_gaps_right(earlier, self, gap, replay, lower, upper)
    }
  }

  prove every earlier: Tape {
    if (old self).has_just_added(earlier, replay) {
      every other: Gap {
        @gap_balance(other, consequences) == (old self).gap_balance(other, old consequences)
      }
    }
  }

  if lower is none and upper is none and is_restamped(replay, gap) {
    @pass_to_heir(gap, edit consequences)
  }
}

// This is the same for all the parts that a gap is split into.
fn first_shown_by(gap: Gap) -> Stamp { gap.split_from else gap.after }

fn is_restamped(stamp: Stamp, gap: Gap) -> Bool { stamp.sent > first_shown_by(gap).sent }

// ## Rules 1 and 2

// Returns what's left on each side of the replay.
fn split(gap: Gap, replay: Stamp) -> (Gap?, Gap?) {
  require gap.first() <= replay.number <= gap.last()

  claim every number: Number {
    (is_missing(result.0, number) or is_missing(result.1, number))
      == (is_missing(gap, number) and number != replay.number)
  }

  claim is_between(result.0, gap.before, replay) and is_between(result.1, replay, gap.after)

  // A message that's later than the one which first showed the gap narrows neither part.
  claim if replay.sent > (gap.split_from else gap.after).sent {
    (result.0 is not some(lower) or lower.covers(gap))
      and (result.1 is not some(upper) or upper.covers(gap))
  }

  (part_of(gap, gap.before, replay, replay), part_of(gap, replay, gap.after, replay))
}

fn part_of(gap: Gap, before: Stamp?, after: Stamp, replay: Stamp) -> Gap? {
  part = Gap { ..try Gap.between(before, after), split_from: first_shown_by(gap) }

  // Such a part has no true time to begin at. Say that 1 was sent at 14:30 and 5 at 14:50, 2 is
  // restamped 15:00, and then 4 comes with its true 14:45. Narrowing 3 to between 14:45 and 15:00
  // would unmark the very times at which it was sent. A restamped end only errs toward marking.
  begins_restamped = before is some(stamp) and is_restamped(stamp, gap)
  if is_restamped(replay, gap) or begins_restamped { part.keeping(gap) } else { part }
}

// ## Rule 3

fn Tape.pass_to_heir(edit self, filled: Gap, edit consequences: Consequences) {
  claim identical(self, Tape { ..old self, gaps: @gaps })
  claim consequences.differs_only_in_gaps(old consequences)
  claim if (old self).has_right_gaps() { @has_right_gaps() }
  claim if (old self).has_right_gaps() {
    every gap: Gap {
      @gap_balance(gap, consequences) == (old self).gap_balance(gap, old consequences)
    }
  }

  heir = @heir_of(filled) else return
  @close_gap(heir, edit consequences)
  @open_gap(heir.keeping(filled), edit consequences)
  prove every key: Number, number: Number {
    if (old self).has_right_gaps() {
      is_missing(@gaps.row(key), number) == is_missing((old @gaps).row(key), number)
    }
  }
}

// That's the next part if there is one, and otherwise the previous. No other gap can lie between
// the parts of one.
fn Tape.heir_of(self, filled: Gap) -> Gap? {
  claim if @has_right_gaps() and result is some(gap) { @lists_gap(gap) }

  shown_by = first_shown_by(filled)
  if @gaps.all().after(filled.after.number).limit(1).values() is [next]
      and first_shown_by(next) == shown_by {
    return next
  }

  previous = try @last_gap_below(filled.after.number)
  if first_shown_by(previous) == shown_by { previous } else { none }
}

// ## What's proved

// The part has these neighbors, or is none if no number is between them.
spec fn is_between(part: Gap?, before: Stamp?, after: Stamp) -> Bool {
  spec has_room = (before?.number else 0) + 1 < after.number
  if part is some(gap) {
    has_room and gap.before == before and gap.after == after
  } else {
    not has_room
  }
}

proof fn a_split_keeps_the_gaps_right(
  before: Tape,
  after: Tape,
  gap: Gap,
  replay: Stamp,
  lower: Gap?,
  upper: Gap?,
) {
  require before.has_right_gaps() and before.lists_gap(gap) and is_missing(gap, replay.number)
  require after.latest == before.latest and after.has_stamp(replay)
  require after.entries.differs_only_at(before.entries, replay.number)
  require is_between(lower, gap.before, replay) and is_between(upper, replay, gap.after)
  require after.gaps.row(replay.number) == lower and after.gaps.row(gap.after.number) == upper
  require every key: Number {
    key == replay.number or key == gap.after.number or after.gaps.row(key) == before.gaps.row(key)
  }

  claim after.has_right_gaps()
}
