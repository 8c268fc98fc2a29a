// The tape is the two feeds combined. It has one copy of each message that either has delivered.
//
// A message may name its trade by a correction's number. Following the links back from there leads
// to the *original*, which is the number that the trade counts under. A missing link is an original
// until it arrives, and then what was said of it is merged into its own.
part proofs/chains

import server/store
import ./gaps { Gap, Stamp, is_missing }
import ./messages { Body, Message }
import ./standing { Standing }
import ./trades { Mention, Number, Revision, Trade, follow_on, names, revised }

// A shortcut from every link of a long chain could be more than one change is allowed to save.
const shortcuts_per_walk = 16

data Entry { sent: Moment, body: Body }

pub type Tape {
  entries: store.Table<Number, Entry, store.OnDisk> = store.Table(),
  pub readonly latest: Stamp? = none,  // The message with the highest number.

  // The key is the number of the message after the gap.
  gaps: store.Table<Number, Gap, store.OnDisk> = store.Table(),

  // What each trade has become, under its original. Only one that has been canceled or corrected
  // has a row, even if the original hasn't arrived.
  standings: store.Table<Number, Standing, store.OnDisk> = store.Table(),

  // Leads from some of a chain's links to a number further back, so that it's quick to follow
  // again.
  shortcuts: store.Table<Number, Number, store.OnDisk> = store.Table(),

  // The number of each cancellation and correction, under what its original was when it arrived.
  // Earlier builds didn't keep these.
  amendments: store.Table<(Number, Number), (), store.OnDisk> = store.Table(),

  // Earlier builds didn't follow links. From this number on, `standings` may still have rows for
  // them.
  unmerged_from: Number? = 1,
}

pub Tape is store.Tables { standings as "amended" }

pub fn Tape.new() -> Tape {
  claim result.has_right_trades() and result.has_right_gaps() and result.all_gaps().size == 0

  Tape {}
}

pub fn Tape.size(self) -> Size { @entries.size() }

// Returns 0 if the tape is empty.
pub fn Tape.highest_number(self) -> Int { @latest?.number else 0 }

pub fn Tape.gap_count(self) -> Size {
  claim result == @all_gaps().size

  @gaps.size()
}

// Returns up to `limit` gaps, beginning with the newest.
pub fn Tape.newest_gaps(self, limit: Size) -> List<Gap> {
  claim if @has_right_gaps() and limit >= @all_gaps().size {
    is_permutation(result, @all_gaps())
  } by {
    if @has_right_gaps() and limit >= @all_gaps().size {
      prove every gap in result { @lists_gap(gap) }
      prove every gap: Gap {
        if @lists_gap(gap) { result.has(gap) }
      }

      distinct_gaps_come_once(result)
    }
  }

  rows = @gaps.all().reversed().limit(limit).to_list()
  prove every (key, gap) in rows { @gaps.row(key) == gap }
  prove every key: Number {
    if limit >= @gaps.count_in(:all) and @gaps.row(key) is some(gap) { rows.has((key, gap)) }
  }

  rows.map(row => row.1)
}

// What some messages have changed, for the bars and their marks to follow.
pub data Consequences {
  revisions: List<Revision> = [],
  filled: List<Number> = [],  // These were in a gap.
  opened: List<Gap> = [],
  closed: List<Gap> = [],
  conflicts: List<Stamp> = [],  // These were dropped, and said something other than what was kept.
}

// What else was seen in them, which is only for the log.
pub data Remarks {
  mentions: List<Mention> = [],
  resent: List<Number> = [],  // These came again, and differed only in when they were sent.
  last_sent: Moment? = none,  // The latest time at which any of the new ones was sent.
}

// Of two messages with the same number, the one that came first is kept.
pub fn Tape.record_all(edit self, batch: [Message]) -> (Consequences, Remarks) {
  claim @has_added(old self, batch) and @has_dropped(batch, result.0.conflicts)
  claim @is_merging() == (old self).is_merging()
  claim if (old self).has_right_trades() {
    @has_right_trades() and @is_revised_from(old self, result.0.revisions)
  }

  claim if (old self).has_right_gaps() {
    @has_right_gaps()
      and is_permutation(@all_gaps() + result.0.closed, (old self).all_gaps() + result.0.opened)
  }

  claim if (old self).has_right_gaps() { @has_filled(old self, result.0.filled) }

  var consequences = Consequences {}, remarks = Remarks {}
  for done, message in batch {
    invariant every earlier in batch[..done] { @entries.row(earlier.number) is not none }
    invariant @has_dropped(batch[..done], consequences.conflicts)
    invariant if (old self).has_right_gaps() {
      @has_right_gaps() and @has_gaps_from(old self, consequences)
    }

    invariant @has_kept(old self)
    invariant if (old self).has_right_gaps() { @has_filled(old self, consequences.filled) }

    @record(message, edit consequences, edit remarks)
  }

  (consequences, remarks)
}

// A message whose number the tape already has changes nothing.
fn Tape.record(
  edit self,
  message: Message,
  edit consequences: Consequences,
  edit remarks: Remarks,
) {
  claim @entries.row(message.number) is not none
  claim @entries.differs_only_at(old @entries, message.number)
  claim if (old @entries).row(message.number) is not none {
    identical(self, old self) and consequences.revisions == old consequences.revisions
  }

  claim consequences.conflicts
    == old consequences.conflicts + if @agrees_with(message) { [] } else { [message.stamp()] }

  // A cancellation is kept even if its trade hasn't come, and no later message undoes it.
  claim if (old self).has_right_trades()
      and (old @entries).row(message.number) is none
      and message.body is :cancel(named) {
    @is_canceled((old self).original(named))
  }

  claim every number: Number {
    if (old self).has_right_trades() and (old self).is_canceled(number) {
      @is_canceled(number) or @is_canceled(@original(number))
    }
  }

  claim if (old @entries).row(message.number) is none { @has_message(message) }
  claim if (old self).has_right_trades() { @has_right_trades() }
  claim @unmerged_from == old @unmerged_from

  // The revisions account for every change to a trade.
  claim every earlier: Tape {
    if (old self).has_right_trades()
        and (old self).is_revised_from(earlier, old consequences.revisions) {
      @is_revised_from(earlier, consequences.revisions)
    }
  }

  claim if (old self).has_right_gaps() { @has_right_gaps() }
  claim if (old self).has_right_gaps() {
    every gap: Gap {
      @gap_balance(gap, consequences) == (old self).gap_balance(gap, old consequences)
    }
  }

  claim if (old self).has_right_gaps() {
    consequences.filled
      == old consequences.filled
        + if (old self).lacks(message.number) { [message.number] } else { [] }
  }

  Message { number, sent, body } = message
  if @entries.get(number) is some(earlier) {
    if earlier.body != body {
      consequences.conflicts.push(message.stamp())
    } else if earlier.sent != sent {
      remarks.resent.push(number)
    }

    return
  }

  remarks.last_sent = max(sent, remarks.last_sent else sent)
  if number < @highest_number() { consequences.filled.push(number) }
  @add_entry(message, edit consequences.revisions, edit remarks.mentions)
  @update_gaps(message.stamp(), edit consequences)
  if body is :correct(_, _) { @merge(number, edit consequences.revisions) }
}

fn Tape.add_entry(
  edit self,
  message: Message,
  edit revisions: List<Revision>,
  edit mentions: List<Mention>,
) {
  proved require @entries.row(message.number) is none

  claim @has_message(message) and @entries.differs_only_at(old @entries, message.number)
  claim identical(@gaps, old @gaps)
    and @latest == old @latest
    and @unmerged_from == old @unmerged_from
  claim if (old self).has_right_trades() {
    @has_right_chains()
      and every number: Number { number == message.number or @is_merged_or_awaited(number) }
  }

  claim if (old self).has_right_trades() and message.body is :cancel(named) {
    @is_canceled((old self).original(named))
  }

  claim every number: Number {
    if (old self).is_canceled(number) { @is_canceled(number) }
  }

  // A new message gives one revision if it changes its trade's standing, and otherwise none.
  claim if message.news() is some((named, news)) {
    spec target = (old self).original(named)
    spec was = (old self).saved_standing(target)
    spec now = was.combine(news)
    spec revision = Revision { number: target, before: was.trade(), after: now.trade() }

    not (old self).has_right_shortcuts()
      or revisions == old revisions + if now == was { [] } else { [revision] }
  } else {
    revisions == old revisions
  }

  claim every earlier: Tape {
    if (old self).has_right_trades() and (old self).is_revised_from(earlier, old revisions) {
      @is_revised_from(earlier, revisions)
    }
  }

  Message { number, sent, body } = message
  proof if @has_right_trades() { only_amendments_are_said(@entries, @standings) }

  // This reads the trade's standing, so it has to come before the entry is added.
  if message.news() is some((named, news)) {
    original = if body is :trade(_) { number } else { @follow_links(named) }
    mentions.append(@mentions_of(message, named, original))
    if body is not :trade(_) { @amendments.put((original, number), ()) }
    @revise(original, news, edit revisions)
  }

  @entries.put(number, Entry { sent, body })
  prove if (old self).has_right_trades() { are_right(@entries, @standings) } by {
    a_new_message_is_heeded(old self, self, message)
  }

  prove if (old self).has_right_trades() { @has_right_shortcuts() } by {
    chains_never_split(old @entries, @entries, number)
  }
}

// A message finds its trade where the one before it left it. That's by their numbers, so whichever
// of the two arrives second is compared with the other.
fn Tape.mentions_of(self, message: Message, named: Number, original: Number) -> List<Mention> {
  Message { number, sent, body } = message
  var mentions = List<Mention>()
  if body is not :trade(_)
      and @entries.get(@previous_about(number, named, original))?.body.trade_given()
        is some(found) {
    mentions.push(Mention { number: original, sent, time: found.time })
  }

  time = body.trade_given()?.time else return mentions
  mentions.push(Mention { number: original, sent, time })
  if @next_about(number, original) is some(next) and @entries.get(next) is some(entry) {
    mentions.push(Mention { number: original, sent: entry.sent, time })
  }

  mentions
}

// Returns the nearest lower number that's known to be about the same trade, or else the original.
fn Tape.previous_about(self, number: Number, named: Number, original: Number) -> Number {
  standing = @standings.get(original) else return original
  rows = @amendments.all().under(original).before((original, number)).reversed().limit(1).keys()
  var known: List<Number> = rows.map(key => key.1) + [named]
  if standing is :corrected(by, _) { known.push(by) }
  known.filter(other => other < number).max() else original
}

// Those that named this number while it was missing are under it, and not under its original. The
// look in `standings` only saves time, since few trades are there.
fn Tape.next_about(self, number: Number, original: Number) -> Number? {
  var rows = List<(Number, Number)>()
  if @standings.has(number) { rows += @amendments.all().under(number).limit(1).keys() }
  if original != number and @standings.has(original) {
    rows += @amendments.all().under(original).after((original, number)).limit(1).keys()
  }

  rows.map(key => key.1).min()
}

// Returns the original, and leaves shortcuts to it at even steps along the way.
fn Tape.follow_links(edit self, named: Number) -> Number {
  claim identical(self, Tape { ..old self, shortcuts: @shortcuts })
  claim if (old self).has_right_shortcuts() {
    @has_right_shortcuts() and result == @original(named)
  }

  var number = named, passed = List<Number>()
  while @step_back(number) is some(earlier) {
    invariant if @has_right_shortcuts() {
      @original(number) == @original(named)
        and every link in passed { @original(link) == @original(named) }
    }

    passed.push(number)
    number = earlier
  }

  // The last of them leads straight there already.
  for index in 0..passed.size - 1 by 1 + passed.size / shortcuts_per_walk {
    @shortcuts.put(passed[index], number)
  }

  number
}

fn Tape.step_back(self, number: Number) -> Number? {
  claim (result is none) == (link_in(@entries, number) is none)
  claim if @has_right_shortcuts() and result is some(earlier) {
    @original(earlier) == @original(number)
  }

  target = try @entries.get(number)?.body.link(number)
  @shortcuts.get(number) else target
}

// If this number is a link, moves what has been said of it to its original.
fn Tape.merge(edit self, number: Number, edit revisions: List<Revision>) {
  claim @differs_only_in_chains(old self)
  claim if link_in(@entries, number) is none {
    identical(self, old self) and revisions == old revisions
  }

  claim if (old self).has_right_chains() {
    @has_right_chains() and (@standings.row(number) is none or link_in(@entries, number) is none)
  }

  claim every other: Number {
    if (old self).has_right_chains()
        and (old @standings).row(other) is none
        and link_in(@entries, other) is not none {
      @standings.row(other) is none
    }
  }

  claim every other: Number {
    if (old self).has_right_chains() and (old self).is_canceled(other) {
      @is_canceled(other) or @is_canceled(@original(other))
    }
  }

  claim every earlier: Tape {
    if (old self).has_right_chains() and (old self).is_revised_from(earlier, old revisions) {
      @is_revised_from(earlier, revisions)
    }
  }

  standing = @standings.get(number) else return
  body = @entries.get(number)?.body else return
  original = @follow_links(body.link(number) else return)
  proof a_link_keeps_the_original(@entries, number)
  proof if (old self).has_right_chains() { only_amendments_are_said(@entries, @standings) }
  @standings.remove(number)
  withdrawal = Revision { number, before: standing.trade(), after: none }
  proof trades.one_more_revision(revisions, withdrawal)
  revisions.push(withdrawal)
  @revise(original, standing, edit revisions)
  prove if (old self).has_right_chains() { are_right(@entries, @standings) } by {
    a_merge_loses_nothing(@entries, old @standings, @standings, number)
  }
}

fn Tape.update_gaps(edit self, arrival: Stamp, edit consequences: Consequences) {
  claim identical(self, Tape { ..old self, gaps: @gaps, latest: @latest })
  claim consequences.differs_only_in_gaps(old consequences)
  claim every earlier: Tape {
    if (old self).has_just_added(earlier, arrival) { @has_right_gaps() }
  }

  claim every earlier: Tape {
    if (old self).has_just_added(earlier, arrival) {
      every gap: Gap {
        @gap_balance(gap, consequences) == (old self).gap_balance(gap, old consequences)
      }
    }
  }

  if arrival.number > @highest_number() {
    @open_gap(Gap.between(@latest, arrival), edit consequences)
    @latest = arrival
    return
  }

  [gap] = @gaps.all().after(arrival.number).limit(1).values()
    else panic("a missing number below the highest is in a gap")
  @close_gap(gap, edit consequences)
  (lower, upper) = gap.split(arrival)
  @open_gap(lower, edit consequences)
  @open_gap(upper, edit consequences)
  prove every earlier: Tape {
    if (old self).has_just_added(earlier, arrival) { @has_right_gaps() }
  }

  prove every earlier: Tape {
    if (old self).has_just_added(earlier, arrival) {
      every other: Gap {
        @gap_balance(other, consequences) == (old self).gap_balance(other, old consequences)
      }
    }
  }

  if lower is none and upper is none and gap.is_redated(arrival) {
    @pass_on_marks(gap, edit consequences)
  }
}

// Has another part of the same gap keep this one's marks, if any is still missing.
fn Tape.pass_on_marks(edit self, filled: Gap, edit consequences: Consequences) {
  claim identical(self, Tape { ..old self, gaps: @gaps })
  claim consequences.differs_only_in_gaps(old consequences)
  claim if (old self).has_right_gaps() { @has_right_gaps() }
  claim if (old self).has_right_gaps() {
    every gap: Gap {
      @gap_balance(gap, consequences) == (old self).gap_balance(gap, old consequences)
    }
  }

  heir = @other_part_of(filled) else return
  @close_gap(heir, edit consequences)
  @open_gap(heir.keeping(filled), edit consequences)
  prove every key: Number, number: Number {
    if (old self).has_right_gaps() {
      is_missing(@gaps.row(key), number) == is_missing((old @gaps).row(key), number)
    }
  }
}

// No other gap can lie between the parts of one.
fn Tape.other_part_of(self, filled: Gap) -> Gap? {
  claim if @has_right_gaps() and result is some(gap) { @lists_gap(gap) }

  shown_by = filled.first_shown_by()
  if @gaps.all().after(filled.after.number).limit(1).values() is [next]
      and next.first_shown_by() == shown_by {
    return next
  }

  previous = try @last_gap_below(filled.after.number)
  if previous.first_shown_by() == shown_by { previous } else { none }
}

// Returns the last gap that's wholly below this number.
fn Tape.last_gap_below(self, number: Number) -> Gap? {
  claim if @has_right_gaps() and result is some(gap) {
    @lists_gap(gap) and gap.after.number <= number
  }

  claim every key: Number {
    if @has_right_gaps() and key <= number and @gaps.row(key) is not none {
      result is some(gap) and key <= gap.after.number
    }
  }

  var rows = @gaps.all().through(number).reversed()
  rows.next()?.value()
}

fn Tape.close_gap(edit self, gap: Gap, edit consequences: Consequences) {
  @gaps.remove(gap.after.number)
  consequences.closed.push(gap)
}

fn Tape.open_gap(edit self, possible_gap: Gap?, edit consequences: Consequences) {
  gap = possible_gap else return
  @gaps.put(gap.after.number, gap)
  consequences.opened.push(gap)
}

fn Tape.revise(edit self, number: Number, news: Standing, edit revisions: List<Revision>) {
  before = @standing(number)
  after = before.combine(news)
  if after == before { return }
  if after is :corrected(_, _) | :canceled { @standings.put(number, after) }
  revision = Revision { number, before: before.trade(), after: after.trade() }
  proof trades.one_more_revision(revisions, revision)
  revisions.push(revision)
}

fn Tape.standing(self, number: Number) -> Standing {
  claim result == @saved_standing(number)

  if @standings.get(number) is some(standing) { return standing }
  if @entries.get(number)?.body is some(:trade(trade)) { :reported(trade) } else { :unheard }
}

// Returns the trade that counts under this number.
pub fn Tape.trade(self, number: Number) -> Trade? {
  claim result == @counted(number)

  @standing(number).trade()
}

// Returns the number of the correction that gives this trade, if one does.
pub fn Tape.last_correction(self, number: Number) -> Number? {
  claim result == @corrected_by(number)

  if @standings.get(number) is some(:corrected(by, _)) { by } else { none }
}

// Returns the highest missing number below this one, which has to have arrived.
pub fn Tape.last_missing_below(self, number: Number) -> Number? {
  claim if @has_right_gaps() and result is some(missing) { missing < number and not @has(missing) }
  claim every other: Number {
    if @has_right_gaps() and @has(number) and other < number and not @has(other) {
      result is some(missing) and other <= missing
    }
  }

  Number.of((try @last_gap_below(number)).last())
}

// ## Data from earlier builds

pub fn Tape.is_merging(self) -> Bool { @unmerged_from is not none }

// New data has nothing to merge, and shouldn't be said to be recounting.
pub fn Tape.skip_needless_merging(edit self) {
  if @standings.size() == 0 { @unmerged_from = none }
}

// Merges the links among the next `max_rows` rows. New messages may be recorded between two calls.
pub fn Tape.merge_some(edit self, max_rows: Size) -> List<Revision> {
  claim identical(@entries, old @entries) and identical(@gaps, old @gaps) and @latest == old @latest
  claim if (old self).has_right_trades() {
    @has_right_trades() and @is_revised_from(old self, result)
  }

  var revisions = List<Revision>()
  for _ in 0..max_rows {
    invariant identical(@entries, old @entries)
      and identical(@gaps, old @gaps)
      and @latest == old @latest
    invariant if (old self).has_right_trades() {
      @has_right_trades() and @is_revised_from(old self, revisions)
    }

    from = @unmerged_from else break
    if @standings.all().from(from).limit(1).keys() is [number] {
      @merge(number, edit revisions)
      @unmerged_from = Number.of(number + 1)
    } else {
      @unmerged_from = none
    }
  }

  revisions
}

// ## What's proved of the trades

pub spec fn Tape.has(self, number: Number) -> Bool { @entries.row(number) is not none }

spec fn Tape.body(self, number: Number) -> Body? { @entries.row(number)?.body }

spec fn Tape.original(self, number: Number) -> Number { original_in(@entries, number) }

spec fn Tape.has_message(self, message: Message) -> Bool {
  @entries.row(message.number) == Entry { sent: message.sent, body: message.body }
}

pub spec fn Tape.has_kept(self, earlier: Tape) -> Bool {
  every number: Number {
    if earlier.entries.row(number) is some(entry) { @entries.row(number) == entry }
  }
}

// The tape has kept what it had, has each of the batch's numbers, and has made nothing up.
pub spec fn Tape.has_added(self, earlier: Tape, batch: [Message]) -> Bool {
  (every message in batch { @entries.row(message.number) is not none }) and every number: Number {
    @entries.row(number) == earlier.entries.row(number)
      or (earlier.entries.row(number) is none
        and any message in batch { message.number == number and @has_message(message) })
  }
}

// The message that's kept under this one's number says the same, whenever it was sent.
pub spec fn Tape.agrees_with(self, message: Message) -> Bool {
  @body(message.number) == message.body
}

// The conflicts are just those of the batch's messages that the tape doesn't agree with.
pub spec fn Tape.has_dropped(self, batch: [Message], conflicts: [Stamp]) -> Bool {
  (every message in batch { @agrees_with(message) or conflicts.has(message.stamp()) })
    and every stamp in conflicts {
      any message in batch { message.stamp() == stamp and not @agrees_with(message) }
    }
}

spec fn Tape.is_canceled(self, number: Number) -> Bool { @standings.row(number) is some(:canceled) }

spec fn Tape.saved_standing(self, number: Number) -> Standing {
  match (@standings.row(number), @body(number)) {
    (some(standing), _) => standing
    (none, some(:trade(trade))) => :reported(trade)
    (none, _) => :unheard
  }
}

// The trade that counts under this number. `only_the_messages_decide` says which that is.
pub spec fn Tape.counted(self, number: Number) -> Trade? { @saved_standing(number).trade() }

pub spec fn Tape.corrected_by(self, number: Number) -> Number? {
  if @standings.row(number) is some(:corrected(by, _)) { by } else { none }
}

pub spec fn Tape.is_revised_from(self, earlier: Tape, revisions: [Revision]) -> Bool {
  every number: Number {
    follow_on(earlier.counted(number), number, revisions)
      and revised(earlier.counted(number), number, revisions) == @counted(number)
      and (@standings.row(number) == earlier.standings.row(number) or names(revisions, number))
  }
}

// `standings` agrees with the messages, and has no row for a link that a recount won't reach.
pub spec fn Tape.has_right_trades(self) -> Bool {
  @has_right_chains() and every number: Number { @is_merged_or_awaited(number) }
}

spec fn Tape.has_right_chains(self) -> Bool {
  are_right(@entries, @standings) and @has_right_shortcuts()
}

spec fn Tape.has_right_shortcuts(self) -> Bool {
  every number: Number {
    if @shortcuts.row(number) is some(earlier) { @original(earlier) == @original(number) }
  }
}

spec fn Tape.is_merged_or_awaited(self, number: Number) -> Bool {
  @standings.row(number) is none
    or link_in(@entries, number) is none
    or (@unmerged_from is some(from) and from <= number)
}

spec fn Tape.differs_only_in_chains(self, earlier: Tape) -> Bool {
  identical(self, Tape { ..earlier, standings: @standings, shortcuts: @shortcuts })
}

// Whether a message cancels this original, by any of its numbers.
spec fn Tape.has_cancellation(self, original: Number) -> Bool {
  any number: Number {
    @body(number) is some(:cancel(named)) and @original(named) == original
  }
}

// What this message says the trade was, if it corrects this original by any of its numbers.
spec fn Tape.correction(self, number: Number, original: Number) -> Trade? {
  if @body(number) is some(:correct(named, trade)) and @original(named) == original {
    trade
  } else {
    none
  }
}

// What counts depends on which messages are on the tape, and not on the order that they came in.
pub proof fn only_the_messages_decide(tape: Tape, target: Number) {
  require tape.has_right_trades() and not tape.is_merging()

  claim if tape.has_cancellation(target) { tape.counted(target) is none }

  claim every last: Number {
    if not tape.has_cancellation(target)
        and tape.correction(last, target) is some(trade)
        and (every number: Number { number <= last or tape.correction(number, target) is none }) {
      tape.counted(target) == trade
    }
  }

  claim if not tape.has_cancellation(target)
      and (every number: Number { tape.correction(number, target) is none }) {
    tape.counted(target) == if tape.body(target) is some(:trade(trade)) { trade } else { none }
  }

  // So a trade can't count twice, under its own number and a correction's.
  claim if tape.original(target) != target { tape.counted(target) is none }

  only_amendments_are_said(tape.entries, tape.standings)
  prove if tape.standings.row(target) is some(standing) { is_said(tape.entries, target, standing) }
}

pub proof fn a_last_correction_has_arrived(tape: Tape) {
  require tape.has_right_trades()

  claim every number: Number {
    if tape.corrected_by(number) is some(by) { tape.has(by) }
  }

  a_correction_is_on_the_tape(tape.entries, tape.standings)
}

// ## What's proved of the gaps

spec fn Tape.has_stamp(self, stamp: Stamp) -> Bool {
  @entries.row(stamp.number)?.sent == stamp.sent
}

// Both of its neighbors are on the tape, and there are numbers between them, which aren't.
pub spec fn Tape.is_gap(self, gap: Gap) -> Bool {
  spec lower = gap.before?.number else 0
  @has_stamp(gap.after)
    and (gap.before is not some(before) or @has_stamp(before))
    and lower + 1 < gap.after.number
    and every number: Number {
      if lower < number < gap.after.number { @entries.row(number) is none }
    }
}

spec fn Tape.lists_gap(self, gap: Gap) -> Bool { @gaps.row(gap.after.number) == gap }

pub spec fn Tape.has_right_gaps(self) -> Bool {
  (@latest is not some(latest) or @has_stamp(latest))
    and (every number: Number { number <= @highest_number() or @entries.row(number) is none })
    and (every key: Number {
      if @gaps.row(key) is some(gap) { gap.after.number == key and @is_gap(gap) }
    })
    and every number: Number {
      if number <= @highest_number() and @entries.row(number) is none {
        any key: Number { is_missing(@gaps.row(key), number) }
      }
    }
}

// The gaps were right until this one entry was added.
spec fn Tape.has_just_added(self, earlier: Tape, arrival: Stamp) -> Bool {
  earlier.has_right_gaps()
    and identical(@gaps, earlier.gaps)
    and @latest == earlier.latest
    and earlier.entries.row(arrival.number) is none
    and @has_stamp(arrival)
    and @entries.differs_only_at(earlier.entries, arrival.number)
}

// This stays the same as long as the consequences report each time that the gap opens or closes.
spec fn Tape.gap_balance(self, gap: Gap, consequences: Consequences) -> Int {
  Int(@lists_gap(gap)) - consequences.opened.count_of(gap) + consequences.closed.count_of(gap)
}

spec fn Consequences.differs_only_in_gaps(self, earlier: Consequences) -> Bool {
  @revisions == earlier.revisions and @filled == earlier.filled and @conflicts == earlier.conflicts
}

// `filled` has each number that was missing and has now arrived.
pub spec fn Tape.has_filled(self, earlier: Tape, filled: [Number]) -> Bool {
  every number: Number {
    if earlier.lacks(number) and @entries.row(number) is not none { filled.has(number) }
  }
}

spec fn Tape.has_gaps_from(self, earlier: Tape, consequences: Consequences) -> Bool {
  every gap: Gap {
    @gap_balance(gap, consequences) == Int(earlier.lists_gap(gap))
  }
}

pub spec fn Tape.all_gaps(self) -> [Gap] {
  opaque

  claim result.size == @gaps.count_in(:all)
  claim if @has_right_gaps() {
    every gap: Gap { result.count_of(gap) == Int(@lists_gap(gap)) }
  } by {
    if @has_right_gaps() {
      prove every gap in result { @lists_gap(gap) }
      prove every gap: Gap {
        if @lists_gap(gap) { result.has(gap) }
      }

      distinct_gaps_come_once(result)
    }
  }

  @gaps.entries().map(row => row.1)
}

proof fn distinct_gaps_come_once(listed: [Gap]) {
  require listed.all_distinct(gap => gap)

  claim every gap: Gap { listed.count_of(gap) == Int(listed.has(gap)) }
}

// Neither feed has delivered this number, though a higher one has come.
pub spec fn Tape.lacks(self, number: Number) -> Bool {
  @entries.row(number) is none
    and any higher: Number { higher > number and @entries.row(higher) is not none }
}

pub proof fn the_gaps_are_the_missing_numbers(tape: Tape) {
  require tape.has_right_gaps()

  claim every gap in tape.all_gaps() { tape.is_gap(gap) }
  claim every number: Number {
    if tape.lacks(number) {
      any gap in tape.all_gaps() { is_missing(gap, number) }
    }
  }
}
