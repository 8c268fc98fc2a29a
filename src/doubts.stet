// A corrected trade is *in doubt* while a number is missing from its own up to its last
// correction's. That message may have canceled it, or may link it to another trade. Corrections can
// move a trade any distance from the gap's marks, so it carries a mark of its own.
import server/store
import ./tape { Tape, a_last_correction_has_arrived }
import ./trades { Number, Revision, Trade, follow_on, names, revised }

// One message may end more doubts than one change is allowed to save.
pub const trades_per_step = 1_000

// Each trade in doubt awaits one of its missing numbers, and is looked at again when that arrives.
// These are new in format 5, so a trade that was last corrected before then is never in doubt.
pub type Doubts {
  awaited: store.Table<Number, Number, store.OnDisk> = store.Table(),

  // The same pairs, with the missing number first.
  waiting: store.Table<(Number, Number), (), store.OnDisk> = store.Table(),

  // The awaited numbers that have arrived.
  due: store.Table<Number, (), store.OnDisk> = store.Table(),
}

pub Doubts is store.Tables

pub fn Doubts.new() -> Doubts {
  claim every tape: Tape, number: Number {
    result.is_settled(tape, number) == not puts_in_doubt(tape, number)
  }

  Doubts {}
}

// Takes the tape's revisions, and the missing numbers that it has just filled. Returns the
// revisions for the bars, in which each trade says whether it's in doubt.
//
// This takes the first step of settling, so that a gap and its doubts usually end in one change. If
// that's already under way, it's left to `settle_some`, so that saving doesn't wait for it twice.
pub fn Doubts.follow(
  edit self,
  tape: Tape,
  revisions: [Revision],
  filled: [Number],
) -> List<Revision> {
  // The result accounts for every change to a trade, or to whether it's in doubt.
  claim every earlier: Tape {
    if tape.is_revised_from(earlier, revisions) {
      every number: Number {
        @ends_right(tape, (old self).counted(earlier, number), number, result)
      }
    }
  }

  claim every earlier: Tape {
    if is_sound(tape)
        and (old self).are_right(earlier)
        and has_same_doubts(tape, earlier, revisions, filled) {
      @are_right(tape)
    }
  }

  was_settling = @is_settling()
  var for_bars =
    revisions.map(revision => revision_with_doubt(revision, @awaited.has(revision.number)))
  proof adding_doubts_keeps_the_chain(self, revisions, for_bars)
  spec first = for_bars
  for done, number in filled {
    invariant every arrival: Number {
      if (old @due).row(arrival) is not none { @due.row(arrival) is not none }
    }

    invariant every arrival in filled[..done] {
      every other: Number {
        @waiting.row((arrival, other)) is none or @due.row(arrival) is not none
      }
    }

    if not @waiting_for(number, 1).is_empty() { @due.put(number, ()) }
  }

  spec noted = self
  for done, revision in revisions {
    invariant @has_reviewed(noted, tape, first, for_bars)
    invariant every number: Number {
      if is_sound(tape) and names(revisions[..done], number) { @is_settled(tape, number) }
    }

    @review(tape, revision.number, edit for_bars)
  }

  if not was_settling { @review_some_due(tape, trades_per_step, edit for_bars) }
  for_bars
}

// Whether some trades still await a number that has arrived.
pub fn Doubts.is_settling(self) -> Bool {
  claim if @has_some_due() { result }

  @due.size() > 0
}

// Looks again at some of those trades, and returns the revisions for the bars.
pub fn Doubts.settle_some(edit self, tape: Tape, max_trades: Size) -> List<Revision> {
  claim every number: Number {
    @ends_right(tape, (old self).counted(tape, number), number, result)
  }

  claim if is_sound(tape) and (old self).are_right(tape) { @are_right(tape) }

  var revisions = List<Revision>()
  @review_some_due(tape, max_trades, edit revisions)
  revisions
}

fn Doubts.waiting_for(self, missing: Number, limit: Size) -> List<Number> {
  claim result.size <= limit
  claim every number: Number {
    if result.size < limit and @waiting.row((missing, number)) is not none { result.has(number) }
  }

  @waiting.all().under(missing).limit(limit).keys().map(key => key.1)
}

fn Doubts.review_some_due(edit self, tape: Tape, max_trades: Size, edit revisions: List<Revision>) {
  claim @keeps_chains(old self, tape, old revisions, revisions)
  claim if is_sound(tape) and (old self).are_right(tape) { @are_right(tape) }

  var room = max_trades
  for arrival in @due.all().limit(max_trades).keys() {
    invariant @keeps_chains(old self, tape, old revisions, revisions)
    invariant if is_sound(tape) and (old self).are_right(tape) { @are_right(tape) }

    numbers = @waiting_for(arrival, room)
    spec before = self
    spec earlier_revisions = revisions
    for done, number in numbers {
      invariant @has_reviewed(before, tape, earlier_revisions, revisions)
      invariant every reviewed in numbers[..done] {
        not is_sound(tape) or @is_settled(tape, reviewed)
      }

      @review(tape, number, edit revisions)
    }

    room -= numbers.size
    if room == 0 { return }
    @due.remove(arrival)
  }
}

fn Doubts.review(edit self, tape: Tape, number: Number, edit revisions: List<Revision>) {
  claim @has_reviewed(old self, tape, old revisions, revisions)
  claim if is_sound(tape) { @is_settled(tape, number) }

  was = @awaited.get(number)
  now = missing_before_correction(tape, number)
  if now == was { return }
  if was is some(missing) {
    @awaited.remove(number)
    @waiting.remove((missing, number))
  }

  if now is some(missing) {
    @awaited.put(number, missing)
    @waiting.put((missing, number), ())
  }

  if was is not none and now is not none { return }
  trade = tape.trade(number)
  revision = Revision {
    number,
    before: with_doubt(trade, was is not none),
    after: with_doubt(trade, now is not none),
  }

  revisions.push(revision)
}

// If the trade has been corrected, returns the highest number that's missing from its own up to its
// last correction's.
fn missing_before_correction(tape: Tape, number: Number) -> Number? {
  claim if is_sound(tape) {
    if result is some(missing) {
      hides(tape, number, missing)
    } else {
      not puts_in_doubt(tape, number)
    }
  }

  missing = try tape.last_missing_below(try tape.last_correction(number))
  if missing >= number { missing } else { none }
}

fn revision_with_doubt(revision: Revision, is_in_doubt: Bool) -> Revision {
  Revision {
    ..revision,
    before: with_doubt(revision.before, is_in_doubt),
    after: with_doubt(revision.after, is_in_doubt),
  }
}

fn with_doubt(trade: Trade?, is_in_doubt: Bool) -> Trade? { Trade { ..try trade, is_in_doubt } }

// ## What's proved

// The trade has been corrected, and this number is missing from its own up to that correction's.
pub spec fn hides(tape: Tape, number: Number, missing: Number) -> Bool {
  tape.corrected_by(number) is some(by) and number <= missing < by and not tape.has(missing)
}

pub spec fn puts_in_doubt(tape: Tape, number: Number) -> Bool {
  any missing: Number { hides(tape, number, missing) }
}

// A trade's doubt begins only with a revision, and ends only with that or with a filled number.
pub spec fn has_same_doubts(
  tape: Tape,
  earlier: Tape,
  revisions: [Revision],
  filled: [Number],
) -> Bool {
  every number: Number, missing: Number {
    names(revisions, number)
      or hides(tape, number, missing) == hides(earlier, number, missing)
      or (hides(earlier, number, missing) and filled.has(missing))
  }
}

pub proof fn a_doubt_is_over_a_gap(tape: Tape) {
  require tape.has_right_trades()

  claim every number: Number, missing: Number {
    if hides(tape, number, missing) { tape.lacks(missing) }
  }

  // The correction is the higher number that makes it a gap.
  a_last_correction_has_arrived(tape)
}

// The trade that counts under this number, as the bars have it.
pub spec fn Doubts.counted(self, tape: Tape, number: Number) -> Trade? {
  Trade { ..try tape.counted(number), is_in_doubt: @awaited.row(number) is not none }
}

// Each trade in doubt is here. Any other that's here is due to be looked at again.
pub spec fn Doubts.are_right(self, tape: Tape) -> Bool {
  every number: Number {
    @is_listed(number)
      and (@is_settled(tape, number)
        or (@awaited.row(number) is some(missing) and @due.row(missing) is not none))
  }
}

pub spec fn Doubts.has_some_due(self) -> Bool {
  any number: Number { @due.row(number) is not none }
}

spec fn Doubts.is_listed(self, number: Number) -> Bool {
  @awaited.row(number) is not some(missing) or @waiting.row((missing, number)) is not none
}

pub spec fn Doubts.is_settled(self, tape: Tape, number: Number) -> Bool {
  match @awaited.row(number) {
    some(missing) => hides(tape, number, missing)
    none => not puts_in_doubt(tape, number)
  }
}

pub spec fn is_sound(tape: Tape) -> Bool { tape.has_right_trades() and tape.has_right_gaps() }

// The revisions take this number from `trade` to what it is now.
pub spec fn Doubts.ends_right(
  self,
  tape: Tape,
  trade: Trade?,
  number: Number,
  revisions: [Revision],
) -> Bool {
  follow_on(trade, number, revisions)
    and revised(trade, number, revisions) == @counted(tape, number)
}

spec fn Doubts.keeps_chains(
  self,
  earlier: Doubts,
  tape: Tape,
  before: [Revision],
  after: [Revision],
) -> Bool {
  every number: Number, trade: Trade? {
    if earlier.ends_right(tape, trade, number, before) { @ends_right(tape, trade, number, after) }
  }
}

// Some trades have been settled, and nothing else has changed.
spec fn Doubts.has_reviewed(
  self,
  earlier: Doubts,
  tape: Tape,
  before: [Revision],
  after: [Revision],
) -> Bool {
  @keeps_chains(earlier, tape, before, after)
    and identical(@due, earlier.due)
    and every number: Number {
      (@is_listed(number) or not earlier.is_listed(number))
        and (@awaited.row(number) == earlier.awaited.row(number)
          or not is_sound(tape)
          or @is_settled(tape, number))
    }
}

proof fn adding_doubts_keeps_the_chain(
  doubts: Doubts,
  revisions: [Revision],
  for_bars: [Revision],
) {
  require for_bars.size == revisions.size
  require every index, revision in revisions {
    for_bars[index]
      == revision_with_doubt(revision, doubts.awaited.row(revision.number) is not none)
  }

  decreases revisions.size

  claim every number: Number, trade: Trade? {
    spec is_in_doubt = doubts.awaited.row(number) is not none
    spec first = with_doubt(trade, is_in_doubt)
    revised(first, number, for_bars) == with_doubt(revised(trade, number, revisions), is_in_doubt)
      and (follow_on(first, number, for_bars) or not follow_on(trade, number, revisions))
  }

  if revisions.size > 0 {
    last = revisions.size - 1
    adding_doubts_keeps_the_chain(doubts, revisions[..last], for_bars[..last])
  }
}

// So the marks go once the gaps are filled, and no trade that hasn't been corrected has one.
pub proof fn a_trade_is_marked_while_it_is_in_doubt(doubts: Doubts, tape: Tape, number: Number) {
  require doubts.are_right(tape)

  claim if doubts.counted(tape, number) is some(trade) {
    if puts_in_doubt(tape, number) {
      trade.is_in_doubt
    } else {
      not trade.is_in_doubt or doubts.has_some_due()
    }
  }
}
