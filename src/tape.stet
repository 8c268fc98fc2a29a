// The tape is the two feeds combined. It has one copy of each message that either has delivered.
//
// This file records the messages. Each part keeps one thing that follows from them. They share one
// type because a table is saved under its path in the state.
part tape/chains, tape/old_chains, tape/mentions, proofs/chains

import server/store
import ./gaps { Gap, Stamp, is_missing }
import ./messages { Body, Message }
import ./standing { Standing }
import ./trades { Mention, Number, Revision, Trade, follow_on, names, revised }

data Entry { sent: Moment, body: Body }

pub type Tape {
  entries: store.Table<Number, Entry, store.OnDisk> = store.Table(),
  pub readonly latest: Stamp? = none,  // The message with the highest number.

  // The key is the number of the message after the gap.
  gaps: store.Table<Number, Gap, store.OnDisk> = store.Table(),

  // What each trade has become, under its original. Only one that has been canceled or corrected
  // has a row, even if the original hasn't arrived.
  standings: store.Table<Number, Standing, store.OnDisk> = store.Table(),

  // Leads from some of a chain's links to a number further back, so that it's quick to follow
  // again.
  shortcuts: store.Table<Number, Number, store.OnDisk> = store.Table(),

  // The number of each cancellation and correction, under what its original was when it arrived.
  // Earlier builds didn't keep these.
  amendments: store.Table<(Number, Number), (), store.OnDisk> = store.Table(),

  // Earlier builds didn't follow links. From this number on, `standings` may still have rows for
  // them.
  unmerged_from: Number? = 1,
}

pub Tape is store.Tables { standings as "amended" }

pub fn Tape.new() -> Tape {
  claim result.has_right_trades() and result.has_right_gaps() and result.all_gaps().size == 0

  Tape {}
}

pub fn Tape.size(self) -> Size { @entries.size() }

// Returns 0 if the tape is empty.
pub fn Tape.highest_number(self) -> Int { @latest?.number else 0 }

pub fn Tape.gap_count(self) -> Size {
  claim result == @all_gaps().size

  @gaps.size()
}

// Returns up to `limit` gaps, beginning with the newest.
pub fn Tape.newest_gaps(self, limit: Size) -> List<Gap> {
  claim if @has_right_gaps() and limit >= @all_gaps().size {
    is_permutation(result, @all_gaps())
  } by {
    if @has_right_gaps() and limit >= @all_gaps().size {
      prove every gap in result { @lists_gap(gap) }
      prove every gap: Gap {
        if @lists_gap(gap) { result.has(gap) }
      }

      distinct_gaps_come_once(result)
    }
  }

  rows = @gaps.all().reversed().limit(limit).to_list()
  prove every (key, gap) in rows { @gaps.row(key) == gap }
  prove every key: Number {
    if limit >= @gaps.count_in(:all) and @gaps.row(key) is some(gap) { rows.has((key, gap)) }
  }

  rows.map(row => row.1)
}

// What some messages have changed, for the bars and their marks to follow.
pub data Consequences {
  revisions: List<Revision> = [],
  filled: List<Number> = [],  // These were in a gap.
  opened: List<Gap> = [],
  closed: List<Gap> = [],
  conflicts: List<Stamp> = [],  // These were dropped, and said something other than what was kept.
}

// What else was seen in them, which is only for the log.
pub data Remarks {
  mentions: List<Mention> = [],
  resent: List<Number> = [],  // These came again, and differed only in when they were sent.
  last_sent: Moment? = none,  // The latest time at which any of the new ones was sent.
}

// Of two messages with the same number, the one that came first is kept.
pub fn Tape.record_all(edit self, batch: [Message]) -> (Consequences, Remarks) {
  claim @has_added(old self, batch) and @has_dropped(batch, result.0.conflicts)
  claim @is_merging() == (old self).is_merging()
  claim if (old self).has_right_trades() {
    @has_right_trades() and @is_revised_from(old self, result.0.revisions)
  }

  claim if (old self).has_right_gaps() {
    @has_right_gaps()
      and is_permutation(@all_gaps() + result.0.closed, (old self).all_gaps() + result.0.opened)
  }

  claim if (old self).has_right_gaps() { @has_filled(old self, result.0.filled) }

  var consequences = Consequences {}, remarks = Remarks {}
  for done, message in batch {
    invariant every earlier in batch[..done] { @entries.row(earlier.number) is not none }
    invariant @has_dropped(batch[..done], consequences.conflicts)
    invariant if (old self).has_right_gaps() {
      @has_right_gaps() and @has_gaps_from(old self, consequences)
    }

    invariant @has_kept(old self)
    invariant if (old self).has_right_gaps() { @has_filled(old self, consequences.filled) }

    @record(message, edit consequences, edit remarks)
  }

  (consequences, remarks)
}

// A message whose number the tape already has changes nothing.
fn Tape.record(
  edit self,
  message: Message,
  edit consequences: Consequences,
  edit remarks: Remarks,
) {
  claim @entries.row(message.number) is not none
  claim @entries.differs_only_at(old @entries, message.number)
  claim if (old @entries).row(message.number) is not none {
    identical(self, old self) and consequences.revisions == old consequences.revisions
  }

  claim consequences.conflicts
    == old consequences.conflicts + if @agrees_with(message) { [] } else { [message.stamp()] }

  // A cancellation is kept even if its trade hasn't come, and no later message undoes it.
  claim if (old self).has_right_trades()
      and (old @entries).row(message.number) is none
      and message.body is :cancel(named) {
    @is_canceled((old self).original(named))
  }

  claim every number: Number {
    if (old self).has_right_trades() and (old self).is_canceled(number) {
      @is_canceled(number) or @is_canceled(@original(number))
    }
  }

  claim if (old @entries).row(message.number) is none { @has_message(message) }
  claim if (old self).has_right_trades() { @has_right_trades() }
  claim @unmerged_from == old @unmerged_from

  // The revisions account for every change to a trade.
  claim every earlier: Tape {
    if (old self).has_right_trades()
        and (old self).is_revised_from(earlier, old consequences.revisions) {
      @is_revised_from(earlier, consequences.revisions)
    }
  }

  claim if (old self).has_right_gaps() { @has_right_gaps() }
  claim if (old self).has_right_gaps() {
    every gap: Gap {
      @gap_balance(gap, consequences) == (old self).gap_balance(gap, old consequences)
    }
  }

  claim if (old self).has_right_gaps() {
    consequences.filled
      == old consequences.filled
        + if (old self).lacks(message.number) { [message.number] } else { [] }
  }

  Message { number, sent, body } = message
  if @entries.get(number) is some(earlier) {
    if earlier.body != body {
      consequences.conflicts.push(message.stamp())
    } else if earlier.sent != sent {
      remarks.resent.push(number)
    }

    return
  }

  remarks.last_sent = max(sent, remarks.last_sent else sent)
  if number < @highest_number() { consequences.filled.push(number) }
  @add_entry(message, edit consequences.revisions, edit remarks.mentions)
  @update_gaps(message.stamp(), edit consequences)
  if body is :correct(_, _) { @merge(number, edit consequences.revisions) }
}

fn Tape.add_entry(
  edit self,
  message: Message,
  edit revisions: List<Revision>,
  edit mentions: List<Mention>,
) {
  proved require @entries.row(message.number) is none

  claim @has_message(message) and @entries.differs_only_at(old @entries, message.number)
  claim identical(@gaps, old @gaps)
    and @latest == old @latest
    and @unmerged_from == old @unmerged_from
  claim if (old self).has_right_trades() {
    @has_right_chains()
      and every number: Number { number == message.number or @is_merged_or_awaited(number) }
  }

  claim if (old self).has_right_trades() and message.body is :cancel(named) {
    @is_canceled((old self).original(named))
  }

  claim every number: Number {
    if (old self).is_canceled(number) { @is_canceled(number) }
  }

  // A new message gives one revision if it changes its trade's standing, and otherwise none.
  claim if message.news() is some((named, news)) {
    spec target = (old self).original(named)
    spec was = (old self).saved_standing(target)
    spec now = was.combine(news)
    spec revision = Revision { number: target, before: was.trade(), after: now.trade() }

    not (old self).has_right_shortcuts()
      or revisions == old revisions + if now == was { [] } else { [revision] }
  } else {
    revisions == old revisions
  }

  claim every earlier: Tape {
    if (old self).has_right_trades() and (old self).is_revised_from(earlier, old revisions) {
      @is_revised_from(earlier, revisions)
    }
  }

  Message { number, sent, body } = message
  proof if @has_right_trades() { only_amendments_are_said(@entries, @standings) }

  // This reads the trade's standing, so it has to come before the entry is added.
  if message.news() is some((named, news)) {
    original = if body is :trade(_) { number } else { @follow_links(named) }
    mentions.append(@mentions_of(message, named, original))
    if body is not :trade(_) { @amendments.put((original, number), ()) }
    @revise(original, news, edit revisions)
  }

  @entries.put(number, Entry { sent, body })
  prove if (old self).has_right_trades() { are_right(@entries, @standings) } by {
    a_new_message_is_heeded(old self, self, message)
  }

  prove if (old self).has_right_trades() { @has_right_shortcuts() } by {
    chains_never_split(old @entries, @entries, number)
  }
}

fn Tape.update_gaps(edit self, arrival: Stamp, edit consequences: Consequences) {
  claim identical(self, Tape { ..old self, gaps: @gaps, latest: @latest })
  claim consequences.differs_only_in_gaps(old consequences)
  claim every earlier: Tape {
    if (old self).has_just_added(earlier, arrival) { @has_right_gaps() }
  }

  claim every earlier: Tape {
    if (old self).has_just_added(earlier, arrival) {
      every gap: Gap {
        @gap_balance(gap, consequences) == (old self).gap_balance(gap, old consequences)
      }
    }
  }

  if arrival.number > @highest_number() {
    @open_gap(Gap.between(@latest, arrival), edit consequences)
    @latest = arrival
    return
  }

  [gap] = @gaps.all().after(arrival.number).limit(1).values()
    else panic("a missing number below the highest is in a gap")
  @close_gap(gap, edit consequences)
  (lower, upper) = gap.split(arrival)
  @open_gap(lower, edit consequences)
  @open_gap(upper, edit consequences)
  prove every earlier: Tape {
    if (old self).has_just_added(earlier, arrival) { @has_right_gaps() }
  }

  prove every earlier: Tape {
    if (old self).has_just_added(earlier, arrival) {
      every other: Gap {
        @gap_balance(other, consequences) == (old self).gap_balance(other, old consequences)
      }
    }
  }

  if lower is none and upper is none and gap.is_redated(arrival) {
    @pass_on_marks(gap, edit consequences)
  }
}

// Has another part of the same gap keep this one's marks, if any is still missing.
fn Tape.pass_on_marks(edit self, filled: Gap, edit consequences: Consequences) {
  claim identical(self, Tape { ..old self, gaps: @gaps })
  claim consequences.differs_only_in_gaps(old consequences)
  claim if (old self).has_right_gaps() { @has_right_gaps() }
  claim if (old self).has_right_gaps() {
    every gap: Gap {
      @gap_balance(gap, consequences) == (old self).gap_balance(gap, old consequences)
    }
  }

  heir = @other_part_of(filled) else return
  @close_gap(heir, edit consequences)
  @open_gap(heir.keeping(filled), edit consequences)
  prove every key: Number, number: Number {
    if (old self).has_right_gaps() {
      is_missing(@gaps.row(key), number) == is_missing((old @gaps).row(key), number)
    }
  }
}

// No other gap can lie between the parts of one.
fn Tape.other_part_of(self, filled: Gap) -> Gap? {
  claim if @has_right_gaps() and result is some(gap) { @lists_gap(gap) }

  shown_by = filled.first_shown_by()
  if @gaps.all().after(filled.after.number).limit(1).values() is [next]
      and next.first_shown_by() == shown_by {
    return next
  }

  previous = try @last_gap_below(filled.after.number)
  if previous.first_shown_by() == shown_by { previous } else { none }
}

// Returns the last gap that's wholly below this number.
fn Tape.last_gap_below(self, number: Number) -> Gap? {
  claim if @has_right_gaps() and result is some(gap) {
    @lists_gap(gap) and gap.after.number <= number
  }

  claim every key: Number {
    if @has_right_gaps() and key <= number and @gaps.row(key) is not none {
      result is some(gap) and key <= gap.after.number
    }
  }

  var rows = @gaps.all().through(number).reversed()
  rows.next()?.value()
}

fn Tape.close_gap(edit self, gap: Gap, edit consequences: Consequences) {
  @gaps.remove(gap.after.number)
  consequences.closed.push(gap)
}

fn Tape.open_gap(edit self, possible_gap: Gap?, edit consequences: Consequences) {
  gap = possible_gap else return
  @gaps.put(gap.after.number, gap)
  consequences.opened.push(gap)
}

// Returns the highest missing number below this one, which has to have arrived.
pub fn Tape.last_missing_below(self, number: Number) -> Number? {
  claim if @has_right_gaps() and result is some(missing) { missing < number and not @has(missing) }
  claim every other: Number {
    if @has_right_gaps() and @has(number) and other < number and not @has(other) {
      result is some(missing) and other <= missing
    }
  }

  Number.of((try @last_gap_below(number)).last())
}

// ## What's proved

pub spec fn Tape.has(self, number: Number) -> Bool { @entries.row(number) is not none }

spec fn Tape.body(self, number: Number) -> Body? { @entries.row(number)?.body }

spec fn Tape.has_message(self, message: Message) -> Bool {
  @entries.row(message.number) == Entry { sent: message.sent, body: message.body }
}

pub spec fn Tape.has_kept(self, earlier: Tape) -> Bool {
  every number: Number {
    if earlier.entries.row(number) is some(entry) { @entries.row(number) == entry }
  }
}

// The tape has kept what it had, has each of the batch's numbers, and has made nothing up.
pub spec fn Tape.has_added(self, earlier: Tape, batch: [Message]) -> Bool {
  (every message in batch { @entries.row(message.number) is not none }) and every number: Number {
    @entries.row(number) == earlier.entries.row(number)
      or (earlier.entries.row(number) is none
        and any message in batch { message.number == number and @has_message(message) })
  }
}

// The message that's kept under this one's number says the same, whenever it was sent.
pub spec fn Tape.agrees_with(self, message: Message) -> Bool {
  @body(message.number) == message.body
}

// The conflicts are just those of the batch's messages that the tape doesn't agree with.
pub spec fn Tape.has_dropped(self, batch: [Message], conflicts: [Stamp]) -> Bool {
  (every message in batch { @agrees_with(message) or conflicts.has(message.stamp()) })
    and every stamp in conflicts {
      any message in batch { message.stamp() == stamp and not @agrees_with(message) }
    }
}

spec fn Tape.has_stamp(self, stamp: Stamp) -> Bool {
  @entries.row(stamp.number)?.sent == stamp.sent
}

// Both of its neighbors are on the tape, and there are numbers between them, which aren't.
pub spec fn Tape.is_gap(self, gap: Gap) -> Bool {
  spec lower = gap.before?.number else 0
  @has_stamp(gap.after)
    and (gap.before is not some(before) or @has_stamp(before))
    and lower + 1 < gap.after.number
    and every number: Number {
      if lower < number < gap.after.number { @entries.row(number) is none }
    }
}

spec fn Tape.lists_gap(self, gap: Gap) -> Bool { @gaps.row(gap.after.number) == gap }

pub spec fn Tape.has_right_gaps(self) -> Bool {
  (@latest is not some(latest) or @has_stamp(latest))
    and (every number: Number { number <= @highest_number() or @entries.row(number) is none })
    and (every key: Number {
      if @gaps.row(key) is some(gap) { gap.after.number == key and @is_gap(gap) }
    })
    and every number: Number {
      if number <= @highest_number() and @entries.row(number) is none {
        any key: Number { is_missing(@gaps.row(key), number) }
      }
    }
}

// The gaps were right until this one entry was added.
spec fn Tape.has_just_added(self, earlier: Tape, arrival: Stamp) -> Bool {
  earlier.has_right_gaps()
    and identical(@gaps, earlier.gaps)
    and @latest == earlier.latest
    and earlier.entries.row(arrival.number) is none
    and @has_stamp(arrival)
    and @entries.differs_only_at(earlier.entries, arrival.number)
}

// This stays the same as long as the consequences report each time that the gap opens or closes.
spec fn Tape.gap_balance(self, gap: Gap, consequences: Consequences) -> Int {
  Int(@lists_gap(gap)) - consequences.opened.count_of(gap) + consequences.closed.count_of(gap)
}

spec fn Consequences.differs_only_in_gaps(self, earlier: Consequences) -> Bool {
  @revisions == earlier.revisions and @filled == earlier.filled and @conflicts == earlier.conflicts
}

// `filled` has each number that was missing and has now arrived.
pub spec fn Tape.has_filled(self, earlier: Tape, filled: [Number]) -> Bool {
  every number: Number {
    if earlier.lacks(number) and @entries.row(number) is not none { filled.has(number) }
  }
}

spec fn Tape.has_gaps_from(self, earlier: Tape, consequences: Consequences) -> Bool {
  every gap: Gap {
    @gap_balance(gap, consequences) == Int(earlier.lists_gap(gap))
  }
}

pub spec fn Tape.all_gaps(self) -> [Gap] {
  opaque

  claim result.size == @gaps.count_in(:all)
  claim if @has_right_gaps() {
    every gap: Gap { result.count_of(gap) == Int(@lists_gap(gap)) }
  } by {
    if @has_right_gaps() {
      prove every gap in result { @lists_gap(gap) }
      prove every gap: Gap {
        if @lists_gap(gap) { result.has(gap) }
      }

      distinct_gaps_come_once(result)
    }
  }

  @gaps.entries().map(row => row.1)
}

proof fn distinct_gaps_come_once(listed: [Gap]) {
  require listed.all_distinct(gap => gap)

  claim every gap: Gap { listed.count_of(gap) == Int(listed.has(gap)) }
}

// Neither feed has delivered this number, though a higher one has come.
pub spec fn Tape.lacks(self, number: Number) -> Bool {
  @entries.row(number) is none
    and any higher: Number { higher > number and @entries.row(higher) is not none }
}

pub proof fn the_gaps_are_the_missing_numbers(tape: Tape) {
  require tape.has_right_gaps()

  claim every gap in tape.all_gaps() { tape.is_gap(gap) }
  claim every number: Number {
    if tape.lacks(number) {
      any gap in tape.all_gaps() { is_missing(gap, number) }
    }
  }
}
