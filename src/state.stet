// Everything that's saved, and the one path by which the feeds' messages change it.
//
// Comments name each layout that it has had as a *format*, by its number in saved/. README.md lists
// them under Upgrades.
import server/saved_state
import server/store
import ./bars { Sale, describes }
import ./charts { Charts }
import ./closings { Closings }
import ./conflicts { Conflicts }
import ./doubts { Doubts, a_doubt_is_over_a_gap, has_same_doubts, puts_in_doubt }
import ./gaps { Gap, DatedSpan, may_concern }
import ./kinds { Kinds }
import ./marks { Marks, count_over, is_over }
import ./messages { Message }
import ./monitor { Warning }
import ./periods { Length, is_nameable }
import ./tape { Consequences, Remarks, Tape }
import ./trades { Number, Reach, Revision, Symbol, Trade }
import ./visits { Cursor, History, Version }

pub type State {
  pub readonly tape: Tape = Tape(),
  pub readonly conflicts: Conflicts = Conflicts(),
  pub readonly doubts: Doubts = Doubts(),
  pub readonly charts: Charts = Charts(),
  pub readonly closings: Closings = Closings(),
  pub readonly marks: Marks = Marks(),
  pub readonly history: History = History(),
  look_back: Duration = 0s,
  look_ahead: Duration = 0s,  // Format 1 lacks this, and was marked with none.
  pub readonly calendar_digest: Text? = none,
  pub readonly calendar_changed_in: Version = 0,
}

pub State is store.Tables

pub const database = saved_state.Database<State>.new()

pub State is saved_state.Stored {
  // These are proved of every change to the store, even one that's added later, and never run.
  fn rules(before: State, after: State, edit _tx: saved_state.Tx) {
    proved require if before.is_valid() { after.is_valid() }
    proved require after.follows(before)
    proved require after.tape.has_kept(before.tape) and after.conflicts.has_kept(before.conflicts)
  }
}

pub fn State.new() -> State {
  claim result.is_valid()

  State {}
}

// ## Starting

pub fn State.begin_run(edit self, run: Str) {
  claim if (old self).is_valid() { @is_valid() }
  claim @follows(old self)

  @history.begin_run(run)
  @tape.skip_needless_merging()
  @closings.skip_needless_copying(@charts)
}

pub fn State.set_kinds(edit self, kinds: Kinds) {
  claim @charts.kinds == kinds
  claim if (old self).is_valid() { @is_valid() }
  claim @follows(old self)

  @charts.set_kinds(kinds)
  @closings.set_kinds(kinds)
}

// No bar is saved for a calendar, so all that a new one changes is which cursors are good.
pub fn State.set_calendar(edit self, digest: Text?) {
  claim @calendar_digest == digest
  claim if digest == old @calendar_digest { identical(self, old self) }

  // No chart that doesn't ask for HOURS can tell.
  claim identical(@charts, old @charts) and identical(@marks, old @marks)
  claim every cursor: Cursor {
    if (old @history).includes(cursor) { @history.includes(cursor) }
  }

  // A chart that's told to start again isn't told so forever.
  claim if digest != old @calendar_digest { @accepts_with_hours(@history.now) }
  claim if (old self).is_valid() { @is_valid() }
  claim @follows(old self)

  if digest == @calendar_digest { return }
  @calendar_digest = digest
  @calendar_changed_in = @history.next_version()
}

// Returns whether the bars with HOURS were once as this cursor saw them, under today's calendar.
pub fn State.accepts_with_hours(self, cursor: Cursor) -> Bool {
  @history.includes(cursor) and cursor.version >= @calendar_changed_in
}

pub fn State.reach(self) -> Reach { Reach { back: @look_back, ahead: @look_ahead } }

// The open gaps and the conflicts are marked again, to suit the new settings.
pub fn State.set_reach(edit self, reach: Reach) {
  claim @reach() == reach
  claim if (old self).is_valid() { @is_valid() }
  claim @follows(old self)

  if reach == @reach() { return }
  open = @tape.newest_gaps(@tape.gap_count())
  dropped = @conflicts.sent_times()
  @marks.update(
    spans(open, dropped, reach),
    spans(open, dropped, @reach()),
    @history.next_version(),
  )
  @look_back = reach.back
  @look_ahead = reach.ahead
  prove if (old self).is_valid() { @has_right_marks() } by {
    the_order_of_gaps_is_ignored(open, @tape.all_gaps(), reach)
    the_order_of_gaps_is_ignored(open, @tape.all_gaps(), (old self).reach())
    the_order_of_conflicts_is_ignored(dropped, @conflicts.all_times(), reach)
    the_order_of_conflicts_is_ignored(dropped, @conflicts.all_times(), (old self).reach())
  }
}

// ## Saving messages

// A message that's already here changes nothing, so it's safe to apply a batch again.
pub fn State.apply(edit self, batch: [Message], calendar_end: Moment? = none) -> List<Warning> {
  claim @tape.has_added(old @tape, batch) and @conflicts.has_kept(old @conflicts)

  // No message is dropped in silence, unless the tape has one that says the same.
  claim every message in batch {
    @tape.agrees_with(message) or @conflicts.has(message.stamp())
  }

  // Nor does any other make a mark for good.
  claim every sent in @conflicts.all_times() {
    (old @conflicts).all_times().has(sent)
      or any message in batch { message.sent == sent and not @tape.agrees_with(message) }
  }

  claim @reach() == (old self).reach() and identical(@charts.kinds, old @charts.kinds)
  claim @charts.is_recounting() == (old @charts).is_recounting()
  claim @tape.is_merging() == (old @tape).is_merging()
  claim if (old self).is_valid() { @is_valid() }
  claim @follows(old self)

  (consequences, remarks) = @tape.record_all(batch)
  dropped = @conflicts.add_all(consequences.conflicts)
  prove if (old self).is_valid() {
    has_same_doubts(@tape, old @tape, consequences.revisions, consequences.filled)
  } by {
    a_doubt_is_over_a_gap(old @tape)
  }

  version = @revise_bars(@doubts.follow(@tape, consequences.revisions, consequences.filled))
  @marks.update(
    spans(consequences.opened, dropped, @reach()),
    spans(consequences.closed, [], @reach()),
    version,
  )

  // The gaps now, with those that closed, are the old ones with those that opened.
  prove if (old self).is_valid() { @has_right_marks() } by {
    the_order_of_gaps_is_ignored(
      @tape.all_gaps() + consequences.closed,
      (old @tape).all_gaps() + consequences.opened,
      @reach(),
    )
  }

  @warnings(consequences, remarks, calendar_end)
}

// Returns the new version, which the bars that have changed now have.
fn State.revise_bars(edit self, revisions: [Revision]) -> Version {
  claim identical(self, State {
    ..old self,
    charts: @charts,
    closings: @closings,
    history: @history,
  })

  claim result == @history.now.version and result > old @history.now.version and @follows(old self)
  claim identical(@charts.kinds, old @charts.kinds)
    and @charts.is_recounting() == (old @charts).is_recounting()

  // If the revisions bring the trades from an earlier state's to this one's, the bars follow.
  claim every earlier: State {
    if earlier.has_right_bars() and (old self).awaits(revisions, earlier) { @has_right_bars() }
  }

  version = @history.next_version()
  @charts.revise(revisions, version)
  @closings.revise(revisions, version)
  version
}

fn State.warnings(
  self,
  consequences: Consequences,
  remarks: Remarks,
  calendar_end: Moment?,
) -> List<Warning> {
  reused = consequences.conflicts.map(stamp => stamp.number) + remarks.resent
  var warnings = reused.map(number => Warning.reused_number(number))
  for revision in consequences.revisions {
    if revision.after is some(trade) and @charts.kinds.effect(trade.kind) is :unknown {
      warnings.push(:unknown_kind(revision.number, trade.kind))
    }
  }

  for mention in remarks.mentions {
    if not mention.is_within(@reach()) { warnings.push(:out_of_reach(mention.number)) }
  }

  if calendar_end is some(end) and remarks.last_sent is some(sent) and sent > end {
    warnings.push(:past_calendar(end))
  }

  warnings
}

// `dropped` has the times at which conflicting messages were sent.
fn spans(gaps: [Gap], dropped: [Moment], reach: Reach) -> List<DatedSpan> {
  claim every length: Length, start: Moment {
    count_over(result, length, start)
      == count_gaps(gaps, reach, length, start) + count_conflicts(dropped, reach, length, start)
  }

  gaps.map(gap => gap.dated_span(reach)) + dropped.map(sent => DatedSpan.around(sent, reach))
}

// ## Catching up
// src/catching_up.stet takes these steps.

// This is what STATUS reports. It leaves out the doubts, since their bars still say incomplete.
pub fn State.is_recounting(self) -> Bool { @tape.is_merging() or @has_bars_to_recount() }

// Whether some bars still follow an old table of kinds.
pub fn State.has_bars_to_recount(self) -> Bool {
  @charts.is_recounting() or @closings.charts.is_recounting()
}

// Repairs the bars in which format 1 took a correction's number for another trade.
pub fn State.merge_some(edit self, max_rows: Size) {
  claim if (old self).is_valid() { @is_valid() }
  claim @follows(old self)

  merged = @tape.merge_some(max_rows)
  _ = @revise_bars(@doubts.follow(@tape, merged, []))
}

pub fn State.recount_some(edit self, max_rows: Size) {
  claim if (old self).is_valid() { @is_valid() }
  claim @follows(old self)

  version = @history.next_version()
  @charts.recount_some(max_rows, version)
  @closings.recount_some(max_rows, version)
}

pub fn State.settle_some_doubts(edit self, max_trades: Size) {
  claim if (old self).is_valid() { @is_valid() }
  claim @follows(old self)

  _ = @revise_bars(@doubts.settle_some(@tape, max_trades))
}

// Makes bars of the closing trades that were saved before format 4.
pub fn State.copy_some_closings(edit self, max_rows: Size) {
  // No chart that doesn't ask for HOURS can tell.
  claim identical(@charts, old @charts) and identical(@marks, old @marks)
  claim every cursor: Cursor {
    if (old @history).includes(cursor) { @history.includes(cursor) }
  }

  claim if (old self).is_valid() { @is_valid() }
  claim @follows(old self)

  @closings.copy_some(@charts, max_rows, @history.next_version())
}

// ## What's proved

// The tape agrees with its messages, and the bars and marks with the tape.
pub spec fn State.is_valid(self) -> Bool {
  @tape.has_right_trades()
    and @tape.has_right_gaps()
    and @has_right_marks()
    and @doubts.are_right(@tape)
    and @has_right_bars()
}

spec fn State.has_right_bars(self) -> Bool {
  @charts.has_right_bars()
    and (every number: Number { @charts.holds(number, @counted(number)) })
    and @has_right_closings()
}

// The bars are still the earlier state's, and these revisions are what has become of its trades.
spec fn State.awaits(self, revisions: [Revision], earlier: State) -> Bool {
  identical(@charts, earlier.charts)
    and identical(@closings, earlier.closings)
    and every number: Number {
      @doubts.ends_right(@tape, earlier.counted(number), number, revisions)
    }
}

spec fn State.has_right_closings(self) -> Bool {
  @closings.charts.has_right_bars()
    and @closings.charts.kinds == @charts.kinds
    and every number: Number { @closings.holds(number, @counted(number)) }
}

// The trade that counts under this number, with whether it's in doubt.
pub spec fn State.counted(self, number: Number) -> Trade? { @doubts.counted(@tape, number) }

// Whether this is one of the stock's trades, as the tape's messages have left them.
pub spec fn State.counts(self, symbol: Symbol, sale: Sale) -> Bool {
  @counted(sale.tick.number) is some(trade)
    and trade.symbol == symbol
    and trade.time == sale.tick.time
    and trade.price == sale.tick.price
    and trade.shares == sale.shares
    and trade.is_in_doubt == sale.is_in_doubt
    and @charts.kinds.effect(trade.kind) == sale.effect
}

// A saved bar is the bar of its period's trades, each counted once, and so depends on nothing else.
pub proof fn a_saved_bar_is_exact(state: State, length: Length, symbol: Symbol, start: Moment) {
  require state.is_valid() and not state.charts.is_recounting() and length.has_period_at(start)

  claim {
    spec end = start + length.duration
    spec sales = state.charts.sales(symbol, start, end)
    describes(state.charts.saved(length, symbol, start).bar, sales) and every sale: Sale {
      sales.count_of(sale) == Int(state.counts(symbol, sale) and start <= sale.tick.time < end)
    }
  }

  charts.a_bar_has_its_trades(state.charts, length, symbol, start)
}

// However far its corrections have moved it, a trade in doubt makes each of its bars incomplete.
pub proof fn a_trade_in_doubt_marks_its_bars(
  state: State,
  number: Number,
  trade: Trade,
  length: Length,
) {
  require state.is_valid() and not state.charts.is_recounting() and is_nameable(trade.time)
  require state.tape.counted(number) == trade and puts_in_doubt(state.tape, number)

  claim state.charts.saved(length, trade.symbol, length.start_of(trade.time)).bar.flagged_trades > 0

  start = length.start_of(trade.time)
  a_saved_bar_is_exact(state, length, trade.symbol, start)
  sale = Sale {
    tick: bars.Tick { time: trade.time, number, price: trade.price },
    shares: trade.shares,
    effect: state.charts.kinds.effect(trade.kind),
    is_in_doubt: true,
  }

  prove state.charts.sales(trade.symbol, start, start + length.duration).count_of(sale) == 1
}

// Each period's mark has the number of gaps and conflicts that are over it.
spec fn State.has_right_marks(self) -> Bool {
  every length: Length, start: Moment {
    @marks.at(length, start).losses
      == count_gaps(@tape.all_gaps(), @reach(), length, start)
        + count_conflicts(@conflicts.all_times(), @reach(), length, start)
  }
}

spec fn count_gaps(gaps: [Gap], reach: Reach, length: Length, start: Moment) -> Int {
  gaps.count(gap => is_over(gap.dated_span(reach), length, start))
}

proof fn the_order_of_gaps_is_ignored(a: [Gap], b: [Gap], reach: Reach) {
  require is_permutation(a, b)

  claim every length: Length, start: Moment {
    count_gaps(a, reach, length, start) == count_gaps(b, reach, length, start)
  }
}

spec fn count_conflicts(dropped: [Moment], reach: Reach, length: Length, start: Moment) -> Int {
  dropped.count(sent => is_over(DatedSpan.around(sent, reach), length, start))
}

proof fn the_order_of_conflicts_is_ignored(a: [Moment], b: [Moment], reach: Reach) {
  require is_permutation(a, b)

  claim every length: Length, start: Moment {
    count_conflicts(a, reach, length, start) == count_conflicts(b, reach, length, start)
  }
}

// Whether a message that's missing from both feeds, or was dropped for having another's number, may
// be about a trade at this time.
pub spec fn State.has_loss_at(self, time: Moment) -> Bool {
  (any gap in @tape.all_gaps() { gap.may_concern(time, @reach()) })
    or any sent in @conflicts.all_times() { may_concern(sent, time, @reach()) }
}

pub proof fn a_period_with_a_loss_is_marked(state: State, length: Length, time: Moment) {
  require state.is_valid() and state.reach().is_valid() and is_nameable(time)
  require state.has_loss_at(time)

  claim state.marks.at(length, length.start_of(time)).losses > 0

  periods.a_time_is_in_its_period(length, time)
}

// So a mark goes once the gaps around it are filled, unless a conflict reaches it.
pub proof fn a_marked_period_has_a_cause(state: State, length: Length, start: Moment) {
  require state.is_valid() and length.has_period_at(start)
  require state.marks.at(length, start).losses > 0

  claim (any gap in state.tape.all_gaps() {
    overlaps(gap.dated_span(state.reach()), length, start)
  })
    or any sent in state.conflicts.all_times() {
      overlaps(DatedSpan.around(sent, state.reach()), length, start)
    }

  periods.a_time_has_one_period(length, start)
  prove every span: DatedSpan {
    is_over(span, length, start) == overlaps(span, length, start)
  }

  prove count_gaps(state.tape.all_gaps(), state.reach(), length, start) > 0
    or count_conflicts(state.conflicts.all_times(), state.reach(), length, start) > 0
}

spec fn overlaps(span: DatedSpan, length: Length, start: Moment) -> Bool {
  start <= span.through and span.from < start + length.duration
}

// A longer bar isn't shown as whole while a shorter one inside it is marked.
pub proof fn a_mark_reaches_longer_periods(
  state: State,
  shorter: Length,
  length: Length,
  start: Moment,
) {
  require state.is_valid() and shorter.has_period_at(start) and shorter.duration <= length.duration
  require state.reach().is_valid() and state.marks.at(shorter, start).losses > 0

  claim state.marks.at(length, length.start_of(start)).losses > 0

  a_marked_period_has_a_cause(state, shorter, start)
  periods.a_period_lies_in_a_longer_one(length, shorter, start)
  longer = length.start_of(start)
  prove every span: DatedSpan {
    if overlaps(span, shorter, start) { is_over(span, length, longer) }
  }

  prove count_gaps(state.tape.all_gaps(), state.reach(), length, longer) > 0
    or count_conflicts(state.conflicts.all_times(), state.reach(), length, longer) > 0
}

// Each bar, mark or calendar that has changed since `earlier` is newer than any cursor that it
// gave.
pub spec fn State.follows(self, earlier: State) -> Bool {
  seen = earlier.history.now.version
  @history.now.version >= seen
    and (@calendar_changed_in > seen
      or (@calendar_changed_in == earlier.calendar_changed_in
        and @calendar_digest == earlier.calendar_digest))
    and (every length: Length, symbol: Symbol, start: Moment {
      spec saved = @charts.saved(length, symbol, start)
      saved.changed_in > seen or saved == earlier.charts.saved(length, symbol, start)
    })
    and (every length: Length, symbol: Symbol, start: Moment {
      spec saved = @closings.charts.saved(length, symbol, start)
      saved.changed_in > seen or saved == earlier.closings.charts.saved(length, symbol, start)
    })
    and every length: Length, start: Moment {
      spec mark = @marks.at(length, start)
      mark.changed_in > seen or mark.looks_like(earlier.marks.at(length, start))
    }
}

pub proof fn any_number_of_changes_follow(first: State, second: State, third: State) {
  require second.follows(first) and third.follows(second)

  claim third.follows(first)
}
