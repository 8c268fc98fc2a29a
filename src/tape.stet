// The tape is the two feeds combined. It has one copy of each message that either has delivered.
//
// This file records the messages. Each part keeps one thing that follows from them. They share one
// type because a table is saved under its path in the state.
part tape/chains, tape/old_chains, tape/missing, tape/replays, tape/mentions, proofs/chains

import server/store
import ./gaps { Gap, Stamp, is_missing }
import ./messages { Body, Message }
import ./standing { Standing }
import ./trades { Mention, Number, Revision, Trade, follow_on, names, revised }

data Entry { sent: Moment, body: Body }

pub type Tape {
  entries: store.Table<Number, Entry, store.OnDisk> = store.Table(),
  pub readonly latest: Stamp? = none,  // The message with the highest number.

  // The key is the number of the message after the gap.
  gaps: store.Table<Number, Gap, store.OnDisk> = store.Table(),

  // What each trade has become, under its original. Only one that has been canceled or corrected
  // has a row, even if the original hasn't arrived.
  standings: store.Table<Number, Standing, store.OnDisk> = store.Table(),

  // Leads from some of a chain's links to a number further back, so that it's quick to follow
  // again.
  shortcuts: store.Table<Number, Number, store.OnDisk> = store.Table(),

  // The number of each cancellation and correction, under what its original was when it arrived.
  // These are new in format 5, so older messages have no rows.
  amendments: store.Table<(Number, Number), (), store.OnDisk> = store.Table(),

  // Format 1 didn't follow links. From this number on, `standings` may still have rows for
  // them.
  unmerged_from: Number? = 1,
}

pub Tape is store.Tables { standings as "amended" }

pub fn Tape.new() -> Tape {
  claim result.has_right_trades() and result.has_right_gaps() and result.all_gaps().size == 0

  Tape {}
}

pub fn Tape.size(self) -> Size { @entries.size() }

// Returns 0 if the tape is empty.
pub fn Tape.highest_number(self) -> Int { @latest?.number else 0 }

// What some messages have changed, for the bars and their marks to follow.
pub data Consequences {
  revisions: List<Revision> = [],
  filled: List<Number> = [],  // These were in a gap.
  opened: List<Gap> = [],
  closed: List<Gap> = [],
  conflicts: List<Stamp> = [],  // These were dropped, and said something other than what was kept.
}

// What else was seen in them, which is only for the log.
pub data Remarks {
  mentions: List<Mention> = [],
  resent: List<Number> = [],  // These came again, and differed only in when they were sent.
  last_sent: Moment? = none,  // The latest time at which any of the new ones was sent.
}

// Of two messages with the same number, the one that came first is kept.
pub fn Tape.record_all(edit self, batch: [Message]) -> (Consequences, Remarks) {
  claim @has_added(old self, batch) and @has_dropped(batch, result.0.conflicts)
  claim @is_merging() == (old self).is_merging()
  claim if (old self).has_right_trades() {
    @has_right_trades() and @is_revised_from(old self, result.0.revisions)
  }

  claim if (old self).has_right_gaps() {
    @has_right_gaps()
      and is_permutation(@all_gaps() + result.0.closed, (old self).all_gaps() + result.0.opened)
  }

  claim if (old self).has_right_gaps() { @has_filled(old self, result.0.filled) }

  var consequences = Consequences {}, remarks = Remarks {}
  for done, message in batch {
    invariant every earlier in batch[..done] { @entries.row(earlier.number) is not none }
    invariant @has_dropped(batch[..done], consequences.conflicts)
    invariant if (old self).has_right_gaps() {
      @has_right_gaps() and @has_gaps_from(old self, consequences)
    }

    @record(message, edit consequences, edit remarks)
  }

  (consequences, remarks)
}

// A message whose number the tape already has changes nothing.
fn Tape.record(
  edit self,
  message: Message,
  edit consequences: Consequences,
  edit remarks: Remarks,
) {
  claim @entries.row(message.number) is not none
  claim @entries.differs_only_at(old @entries, message.number)
  claim if (old @entries).row(message.number) is not none {
    identical(self, old self) and consequences.revisions == old consequences.revisions
  }

  claim consequences.conflicts
    == old consequences.conflicts + if @agrees_with(message) { [] } else { [message.stamp()] }

  // A cancellation is kept even if its trade hasn't come, and no later message undoes it.
  claim if (old self).has_right_trades()
      and (old @entries).row(message.number) is none
      and message.body is :cancel(named) {
    @is_canceled((old self).original(named))
  }

  claim every number: Number {
    if (old self).has_right_trades() and (old self).is_canceled(number) {
      @is_canceled(number) or @is_canceled(@original(number))
    }
  }

  claim if (old @entries).row(message.number) is none { @has_message(message) }
  claim if (old self).has_right_trades() { @has_right_trades() }
  claim @unmerged_from == old @unmerged_from

  // The revisions account for every change to a trade.
  claim every earlier: Tape {
    if (old self).has_right_trades()
        and (old self).is_revised_from(earlier, old consequences.revisions) {
      @is_revised_from(earlier, consequences.revisions)
    }
  }

  claim if (old self).has_right_gaps() { @has_right_gaps() }
  claim if (old self).has_right_gaps() {
    every gap: Gap {
      @gap_balance(gap, consequences) == (old self).gap_balance(gap, old consequences)
    }
  }

  claim if (old self).has_right_gaps() {
    consequences.filled
      == old consequences.filled
        + if (old self).lacks(message.number) { [message.number] } else { [] }
  }

  Message { number, sent, body } = message
  if @entries.get(number) is some(earlier) {
    if earlier.body != body {
      consequences.conflicts.push(message.stamp())
    } else if earlier.sent != sent {
      remarks.resent.push(number)
    }

    return
  }

  remarks.last_sent = max(sent, remarks.last_sent else sent)
  if number < @highest_number() { consequences.filled.push(number) }
  @add_entry(message, edit consequences.revisions, edit remarks.mentions)
  @update_gaps(message.stamp(), edit consequences)
  if body is :correct(_, _) { @merge(number, edit consequences.revisions) }
}

fn Tape.add_entry(
  edit self,
  message: Message,
  edit revisions: List<Revision>,
  edit mentions: List<Mention>,
) {
  proved require @entries.row(message.number) is none

  claim @has_message(message) and @entries.differs_only_at(old @entries, message.number)
  claim identical(@gaps, old @gaps)
    and @latest == old @latest
    and @unmerged_from == old @unmerged_from
  claim if (old self).has_right_trades() {
    @has_right_chains()
      and every number: Number { number == message.number or @is_merged_or_awaited(number) }
  }

  claim if (old self).has_right_trades() and message.body is :cancel(named) {
    @is_canceled((old self).original(named))
  }

  claim every number: Number {
    if (old self).is_canceled(number) { @is_canceled(number) }
  }

  // A new message gives one revision if it changes its trade's standing, and otherwise none.
  claim if message.news() is some((named, news)) {
    spec target = (old self).original(named)
    spec was = (old self).saved_standing(target)
    spec now = was.combine(news)
    spec revision = Revision { number: target, before: was.trade(), after: now.trade() }

    not (old self).has_right_shortcuts()
      or revisions == old revisions + if now == was { [] } else { [revision] }
  } else {
    revisions == old revisions
  }

  claim every earlier: Tape {
    if (old self).has_right_trades() and (old self).is_revised_from(earlier, old revisions) {
      @is_revised_from(earlier, revisions)
    }
  }

  Message { number, sent, body } = message
  proof if @has_right_trades() { only_amendments_are_said(@entries, @standings) }

  // This reads the trade's standing, so it has to come before the entry is added.
  if message.news() is some((named, news)) {
    original = if body is :trade(_) { number } else { @follow_links(named) }
    mentions.append(@mentions_of(message, named, original))
    if body is not :trade(_) { @amendments.put((original, number), ()) }
    @revise(original, news, edit revisions)
  }

  @entries.put(number, Entry { sent, body })
  prove if (old self).has_right_trades() { are_right(@entries, @standings) } by {
    a_new_message_is_heeded(old self, self, message)
  }

  prove if (old self).has_right_trades() { @has_right_shortcuts() } by {
    chains_never_split(old @entries, @entries, number)
  }
}

// ## What's proved

pub spec fn Tape.has(self, number: Number) -> Bool { @entries.row(number) is not none }

spec fn Tape.body(self, number: Number) -> Body? { @entries.row(number)?.body }

spec fn Tape.has_message(self, message: Message) -> Bool {
  @entries.row(message.number) == Entry { sent: message.sent, body: message.body }
}

pub spec fn Tape.has_kept(self, earlier: Tape) -> Bool {
  every number: Number {
    if earlier.entries.row(number) is some(entry) { @entries.row(number) == entry }
  }
}

// The tape has kept what it had, has each of the batch's numbers, and has made nothing up.
pub spec fn Tape.has_added(self, earlier: Tape, batch: [Message]) -> Bool {
  (every message in batch { @entries.row(message.number) is not none }) and every number: Number {
    @entries.row(number) == earlier.entries.row(number)
      or (earlier.entries.row(number) is none
        and any message in batch { message.number == number and @has_message(message) })
  }
}

// The message that's kept under this one's number says the same, whenever it was sent.
pub spec fn Tape.agrees_with(self, message: Message) -> Bool {
  @body(message.number) == message.body
}

// The conflicts are just those of the batch's messages that the tape doesn't agree with.
pub spec fn Tape.has_dropped(self, batch: [Message], conflicts: [Stamp]) -> Bool {
  (every message in batch { @agrees_with(message) or conflicts.has(message.stamp()) })
    and every stamp in conflicts {
      any message in batch { message.stamp() == stamp and not @agrees_with(message) }
    }
}
