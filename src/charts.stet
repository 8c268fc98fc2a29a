// The trades that count, and every stock's bars at every length.
//
// A new trade is merged into its bars. A trade can't be taken out that way, since a bar doesn't
// know its second highest price. So then its minute is rebuilt from the trades that are left, and
// each longer bar from the shorter ones inside it.
part proofs/totals, proofs/repairs, proofs/recounts, proofs/agreement, proofs/minutes

import server/store
import ./bars { Bar, Sale, Tick, Total, describes }
import ./kinds { Kinds }
import ./periods { Length, are_minutes, is_nameable, longer_than, shorter_than }
import ./trades { Kind, Number, Price, Revision, Shares, Symbol, Trade, follow_on, revised }
import ./visits { Version }

pub type TradeKey = (Symbol, Moment, Number)
type BarKey = (Int, Symbol, Moment)

data Terms { price: Price, shares: Shares, kind: Kind, is_in_doubt: Bool = false }

fn terms_of(trade: Trade) -> Terms {
  Terms {
    price: trade.price,
    shares: trade.shares,
    kind: trade.kind,
    is_in_doubt: trade.is_in_doubt,
  }
}

// A bar stays here after its last trade has gone, so that charts can be told of that too.
pub data SavedBar { bar: Bar = Bar {}, changed_in: Version = 0 }

// How far the minutes' bars have been rebuilt, since the table of kinds last changed.
type Recount = not_begun | after(Symbol, Moment) | done

pub type Charts {
  pub readonly kinds: Kinds = Kinds {},
  recount: Recount = :done,
  trades: store.Table<(Symbol, Moment, Number), Terms, store.OnDisk> = store.Table(),

  // The key is the length's, the stock and the period's start.
  bars: store.Table<(Int, Symbol, Moment), SavedBar, store.OnDisk> = store.Table(),
}

pub Charts is store.Tables

pub fn Charts.new() -> Charts {
  claim result.has_right_bars() by { empty_charts_are_right(result) }
  claim every number: Number { result.holds(number, none) }

  Charts {}
}

pub fn Charts.get(self, length: Length, symbol: Symbol, start: Moment) -> SavedBar {
  claim result == @saved(length, symbol, start)

  @bars.get((length.key(), symbol, start)) else SavedBar {}
}

// Returns the bars that start from `from` up to but not including `to`, with their starts.
pub fn Charts.between(
  self,
  symbol: Symbol,
  length: Length,
  from: Moment,
  to: Moment,
) -> List<(Moment, SavedBar)> {
  claim every (start, saved) in result {
    from <= start < to and @bars.row((length.key(), symbol, start)) == saved
  }

  claim every start: Moment {
    if from <= start < to and @bars.row((length.key(), symbol, start)) is some(saved) {
      result.has((start, saved))
    }
  }

  claim result.strictly_sorted((a, b) => a.0 < b.0)

  @rows_between(length.key(), symbol, from, to).map(((key, saved)) => (key.2, saved))
}

fn Charts.rows_between(
  self,
  length_key: Int,
  symbol: Symbol,
  from: Moment,
  to: Moment,
) -> List<(BarKey, SavedBar)> {
  claim every (key, saved) in result {
    key.0 == length_key and key.1 == symbol and from <= key.2 < to and @bars.row(key) == saved
  }

  claim every start: Moment {
    if from <= start < to and @bars.row((length_key, symbol, start)) is some(saved) {
      result.has(((length_key, symbol, start), saved))
    }
  }

  claim result.strictly_sorted((a, b) => a.0.2 < b.0.2)

  // Without `under`, a proof can't tell that no other stock's rows lie between the two keys.
  rows = @bars.all()
    .under((length_key, symbol))
    .from((length_key, symbol, from))
    .before((length_key, symbol, to))
  prove every key: BarKey {
    rows.plan.rows.get(key)
      == if key.0 == length_key and key.1 == symbol and from <= key.2 < to {
        @bars.row(key)
      } else {
        none
      }
  } by {
    bar_keys_go_by_time((length_key, symbol, from), key)
    bar_keys_go_by_time((length_key, symbol, to), key)
  }

  rows.to_list()
}

pub fn key_of(number: Number, trade: Trade) -> TradeKey { (trade.symbol, trade.time, number) }

pub fn Charts.has_trades(self) -> Bool {
  claim every number: Number, trade: Trade { result or not @holds(number, trade) }

  @trades.size() > 0
}

// Returns up to `limit` trades with their numbers, in the order of their keys.
pub fn Charts.trades_after(self, last: TradeKey?, limit: Size) -> List<(Number, Trade)> {
  claim every (number, trade) in result { @has_trade(number, trade) }
  claim every (number, trade) in result { last is not some(key) or key < key_of(number, trade) }
  claim result.strictly_sorted((a, b) => key_of(a.0, a.1) < key_of(b.0, b.1))

  // None is skipped.
  claim every number: Number, trade: Trade {
    if @has_trade(number, trade) and (last is not some(key) or key < key_of(number, trade)) {
      result.has((number, trade))
        or (result.size >= limit
          and every found in result { key_of(found.0, found.1) < key_of(number, trade) })
    }
  }

  remaining = if last is some(key) { @trades.all().after(key) } else { @trades.all() }
  spec left = remaining.plan.rows
  prove every key: TradeKey {
    left.get(key) == if last is some(reached) and key <= reached { none } else { @trades.row(key) }
  } by {
    if last is some(reached) { trade_keys_go_in_order(reached, key) }
  }

  rows = remaining.limit(limit).to_list()
  prove every key: TradeKey {
    if left.get(key) is some(terms) {
      rows.has((key, terms)) or (rows.size >= limit and every row in rows { row.0 < key })
    }
  }

  rows.map((((symbol, time, number), terms)) => {
    Terms { price, shares, kind, is_in_doubt } = terms
    (number, Trade { symbol, time, price, shares, kind, is_in_doubt })
  })
}

// What has to be done to a bar.
type Repair = merge(Bar) | rebuild

// The repairs to the bars of one length, by stock and start.
data Repairs { by_bar: Map<(Symbol, Moment), Repair> = Map() }

fn Repairs.add(edit self, symbol: Symbol, start: Moment, repair: Repair) {
  claim @has_added(old self, (symbol, start), repair)

  edit planned = @by_bar.get_or_insert((symbol, start), :merge(Bar {}))
  planned = match (planned, repair) {
    (:merge(earlier), :merge(later)) => :merge(earlier.merge(later))
    (:rebuild, _) | (_, :rebuild) => :rebuild
  }
}

// Repairs each bar once, however many of these revisions touch it.
pub fn Charts.revise(edit self, revisions: [Revision], version: Version) {
  claim @is_stamped(old self, version)
  claim @has_followed(old self, revisions)
  claim if (old self).has_right_bars() and (old self).can_follow(revisions) { @has_right_bars() }
  claim @is_recounting() == (old self).is_recounting() and identical(@kinds, old @kinds)

  var repairs = Repairs {}
  for done, revision in revisions {
    invariant @has_followed(old self, revisions[..done])
    invariant if (old self).has_right_bars() and (old self).can_follow(revisions[..done]) {
      @needs_only(:minute, repairs)
    }

    @replace_trade(revision, edit repairs)
  }

  @repair_every_length(repairs, version)
}

fn Charts.replace_trade(edit self, revision: Revision, edit repairs: Repairs) {
  claim @differs_only_in_trades(old self)
  claim every number: Number, trade: Trade? {
    if number != revision.number and (old self).holds(number, trade) { @holds(number, trade) }
  }

  claim if (old self).holds(revision.number, revision.before) {
    @holds(revision.number, revision.after)
  }

  claim if (old self).holds(revision.number, revision.before)
      and (old self).needs_only(:minute, old repairs) {
    @needs_only(:minute, repairs)
  }

  if revision.before is some(trade) {
    @remove_trade((trade.symbol, trade.time, revision.number), edit repairs)
  }

  if revision.after is some(trade) {
    @add_trade((trade.symbol, trade.time, revision.number), terms_of(trade), edit repairs)
  }
}

fn Charts.remove_trade(edit self, key: TradeKey, edit repairs: Repairs) {
  claim @differs_only_in_trades(old self)
  claim @trades.row(key) is none and @trades.differs_only_at(old @trades, key)
  claim if (old self).needs_only(:minute, old repairs) { @needs_only(:minute, repairs) } by {
    a_trade_touches_one_minute(old self, self, key, :rebuild, old repairs, repairs)
  }

  (symbol, time, _) = key
  @trades.remove(key)
  repairs.add(symbol, Length.minute.start_of(time), :rebuild)
}

fn Charts.add_trade(edit self, key: TradeKey, terms: Terms, edit repairs: Repairs) {
  claim @differs_only_in_trades(old self)
  claim @trades.row(key) == terms and @trades.differs_only_at(old @trades, key)
  claim if (old self).needs_only(:minute, old repairs) and (old @trades).row(key) is none {
    @needs_only(:minute, repairs)
  } by {
    a_trade_touches_one_minute(
      old self,
      self,
      key,
      :merge(Bar.of(sale_of(key, terms, @kinds))),
      old repairs,
      repairs,
    )
  }

  (symbol, time, _) = key
  @trades.put(key, terms)
  repairs.add(symbol, Length.minute.start_of(time), :merge(Bar.of(sale_of(key, terms, @kinds))))
}

// The shortest bars go first, since longer ones may be rebuilt from them.
fn Charts.repair_every_length(edit self, take minutes: Repairs, version: Version) {
  claim @has_only_stamped_bars(old self, version)
  claim if (old self).needs_only(:minute, old minutes) { @has_right_bars() }

  var length = Length.minute, repairs = minutes
  loop {
    invariant @has_only_stamped_bars(old self, version)

    // Only one length's bars are ever behind.
    invariant if (old self).needs_only(:minute, old minutes) { @needs_only(length, repairs) }

    repairs = @repair(length, repairs, version)
    length = longer_than(length) else return
  }
}

// Returns the repairs that the next longer bars then need.
fn Charts.repair(edit self, length: Length, repairs: Repairs, version: Version) -> Repairs {
  claim @has_only_stamped_bars(old self, version)
  claim if (old self).needs_only(length, repairs) {
    if longer_than(length) is some(longer) {
      @needs_only(longer, result)
    } else {
      @has_right_bars()
    }
  }

  spec was_right = @needs_only(length, repairs)
  var next = Repairs {}
  for (symbol, start), repair in repairs.by_bar {
    invariant @has_only_stamped_bars(old self, version)
    invariant if was_right { @has_bars_only_at_periods() }
    invariant if was_right {
      every other: Length, stock: Symbol, time: Moment {
        spec is_left = other == length and _rest.has((stock, time))
        @is_right_after(
          other,
          stock,
          time,
          if is_left {
            repairs.by_bar.get((stock, time))
          } else {
            next.for_bar(longer_than(length), other, stock, time)
          },
        )
      }
    }

    @repair_bar(length, symbol, start, repair, version, edit next)
  }

  next
}

fn Charts.repair_bar(
  edit self,
  length: Length,
  symbol: Symbol,
  start: Moment,
  repair: Repair,
  version: Version,
  edit next: Repairs,
) {
  claim @has_only_stamped_bars(old self, version)
  claim if (old self).is_right_after(length, symbol, start, repair)
      and (old self).has_bars_only_at_periods() {
    @has_bars_only_at_periods()
  }

  claim if (old self).is_right_after(length, symbol, start, repair) {
    @is_right_after(length, symbol, start, none)
  }

  claim every other: Length, stock: Symbol, time: Moment, planned: Repair? {
    if (other, stock, time) != (length, symbol, start)
        and longer_than(length) != other
        and (old self).is_right_after(other, stock, time, planned) {
      @is_right_after(other, stock, time, planned)
    }
  }

  claim every longer: Length, stock: Symbol, time: Moment {
    if longer_than(length) == longer
        and (old self).is_right_after(length, symbol, start, repair)
        and (old self).is_right_after(longer, stock, time, (old next).by_bar.get((stock, time))) {
      @is_right_after(longer, stock, time, next.by_bar.get((stock, time)))
    }
  }

  key = (length.key(), symbol, start)
  previous = @bars.get(key)?.bar else Bar {}
  bar = match repair {
    :merge(addition) => previous.merge(addition)
    :rebuild => @rebuilt(symbol, length, start)
  }

  if bar == previous { return }
  @bars.put(key, SavedBar { bar, changed_in: version })
  if longer_than(length) is some(longer) { next.add(symbol, longer.start_of(start), repair) }

  prove every other: Length, stock: Symbol, time: Moment, total: Total {
    if longer_than(length) != other and (old self).should_have(other, stock, time, total) {
      @should_have(other, stock, time, total)
    }
  } by {
    other_lengths_are_unmoved(old self, self, length, symbol, start, other, stock, time, total)
  }

  prove every longer: Length, stock: Symbol, time: Moment {
    if longer_than(length) == longer
        and (old self).is_right_after(longer, stock, time, (old next).by_bar.get((stock, time))) {
      @is_right_after(longer, stock, time, next.by_bar.get((stock, time)))
    }
  } by {
    a_repair_is_passed_up(
      old self,
      self,
      length,
      symbol,
      start,
      repair,
      longer,
      stock,
      time,
      (old next).by_bar.get((stock, time)),
      next.by_bar.get((stock, time)),
    )
  }
}

fn Charts.rebuilt(self, symbol: Symbol, length: Length, start: Moment) -> Bar {
  claim match shorter_than(length) {
    some(shorter) =>
      result.total() == total_of_bars(@bars, shorter.key(), symbol, start, start + length.duration)
    none => describes(result, sales_in(@trades, @kinds, symbol, start, start + length.duration))
  }

  end = start + length.duration
  match shorter_than(length) {
    some(shorter) => @merge_bars(symbol, shorter, start, end)
    none => @merge_trades(symbol, start, end)
  }
}

fn Charts.merge_bars(self, symbol: Symbol, length: Length, from: Moment, to: Moment) -> Bar {
  claim result.total() == total_of_bars(@bars, length.key(), symbol, from, to)

  parts = @between(symbol, length, from, to)
  var bar = Bar {}
  spec var reached = from
  for done, (start, part) in parts {
    invariant bar.total() == total_of_bars(@bars, length.key(), symbol, from, reached)
    invariant from <= reached <= max(from, to)
    invariant every index in 0..parts.size { (parts[index].0 < reached) == (index < done) }

    proof no_bars_add_nothing(@bars, length.key(), symbol, from, reached, start)
    bar = bar.merge(part.bar)
    spec reached = start + 1us
  }

  proof no_bars_add_nothing(@bars, length.key(), symbol, from, reached, max(from, to))
  bar
}

fn Charts.merge_trades(self, symbol: Symbol, from: Moment, to: Moment) -> Bar {
  claim describes(result, sales_in(@trades, @kinds, symbol, from, to))

  rows = @trades.all().under(symbol).from((symbol, from)).before((symbol, to))
  prove every key: TradeKey {
    rows.plan.rows.get(key)
      == if key.0 == symbol and from <= key.1 < to { @trades.row(key) } else { none }
  } by {
    trade_keys_go_by_time(symbol, from, key)
    trade_keys_go_by_time(symbol, to, key)
  }

  var bar = Bar {}
  spec sales = sales_in(@trades, @kinds, symbol, from, to)
  spec var merged: [Sale] = []
  for row in rows {
    // The bar is that of the trades that have been walked so far.
    invariant describes(bar, merged)
    invariant every sale: Sale {
      spec is_left = _rest.rows_left().has((symbol, sale.tick.time, sale.tick.number))
      merged.count_of(sale) == if is_left { 0 } else { sales.count_of(sale) }
    }

    sale = sale_of(row.key(), row.value(), @kinds)
    addition = Bar.of(sale)
    proof bars.adding_describes_both(bar.total(), merged, addition.total(), [sale])
    bar = bar.merge(addition)
    spec merged = merged + [sale]
  }

  proof bars.the_order_of_sales_is_ignored(bar.total(), merged, sales)
  bar
}

fn sale_of(key: TradeKey, terms: Terms, kinds: Kinds) -> Sale {
  (_, time, number) = key
  tick = Tick { time, number, price: terms.price }
  Sale {
    tick,
    shares: terms.shares,
    effect: kinds.effect(terms.kind),
    is_in_doubt: terms.is_in_doubt,
  }
}

// ## A new table of kinds

// The bars that are already here follow the new table as `recount_some` reaches them.
pub fn Charts.set_kinds(edit self, kinds: Kinds) {
  claim @kinds == kinds and identical(@bars, old @bars) and identical(@trades, old @trades)
  claim if (old self).has_right_bars() { @has_right_bars() } by {
    if kinds != old @kinds { a_recount_excuses_old_bars(old self, self) }
  }

  if kinds == @kinds { return }
  @kinds = kinds
  if @bars.size() > 0 { @recount = :not_begun }
}

pub fn Charts.is_recounting(self) -> Bool { @recount is not :done }

// Rebuilds the next minutes, until it has read about `max_rows` rows. New trades may be added
// between two calls, since they're counted by the new table already.
pub fn Charts.recount_some(edit self, max_rows: Size, version: Version) {
  claim @is_stamped(old self, version)
  claim identical(@trades, old @trades) and identical(@kinds, old @kinds)
  claim if (old self).has_right_bars() { @has_right_bars() }

  (repairs, progress) = @next_minutes(max_rows)
  @recount = progress
  prove if (old self).has_right_bars() { @needs_only(:minute, repairs) } by {
    a_recount_skips_no_minute(old self, self, repairs)
  }

  @repair_every_length(repairs, version)
}

// Returns the minutes to rebuild, and how far the recount will then have got.
fn Charts.next_minutes(self, max_rows: Size) -> (Repairs, Recount) {
  claim @only_rebuilds_saved_minutes(result.0) and @leaves_out_no_minute(result.0, result.1)

  var repairs = Repairs {}, rows = 0
  minutes = @bars.all().under(Length.minute.key())
  remaining = match @recount {
    :not_begun => minutes
    :after(symbol, start) => minutes.after((Length.minute.key(), symbol, start))
    :done => return (repairs, :done)
  }

  prove every stock: Symbol, time: Moment {
    if @awaits_recount(stock, time) { remaining.plan.rows.has((Length.minute.key(), stock, time)) }
  } by {
    if @recount is :after(symbol, start) {
      a_walk_resumes_in_order(
        (Length.minute.key(), symbol, start),
        (Length.minute.key(), stock, time),
      )
    }
  }

  for row in remaining {
    invariant @only_rebuilds_saved_minutes(repairs)
    invariant every stock: Symbol, time: Moment {
      if @awaits_recount(stock, time) {
        repairs.by_bar.has((stock, time))
          or _rest.rows_left().has((Length.minute.key(), stock, time))
      }
    }

    (_, symbol, start) = row.key()
    repairs.by_bar[(symbol, start)] = :rebuild
    rows += 1 + row.value().bar.trades
    if rows >= max_rows { return (repairs, :after(symbol, start)) }
  }

  (repairs, :done)
}

// ## What's proved

// A period with no row has the empty bar.
pub spec fn Charts.saved(self, length: Length, symbol: Symbol, start: Moment) -> SavedBar {
  @bars.row((length.key(), symbol, start)) else SavedBar {}
}

pub spec fn Charts.has_right_bars(self) -> Bool {
  @has_bars_only_at_periods() and every length: Length, symbol: Symbol, start: Moment {
    @is_right_after(length, symbol, start, none)
  }
}

// A minute's bar is that of its trades, and a longer bar is the total of the next shorter ones.
spec fn Charts.should_have(
  self,
  length: Length,
  symbol: Symbol,
  start: Moment,
  total: Total,
) -> Bool {
  opaque

  end = start + length.duration
  match shorter_than(length) {
    some(shorter) => total == total_of_bars(@bars, shorter.key(), symbol, start, end)
    none => @awaits_recount(symbol, start)
      or total.describes(sales_in(@trades, @kinds, symbol, start, end))
  }
}

spec fn Charts.awaits_recount(self, symbol: Symbol, start: Moment) -> Bool {
  key = (Length.minute.key(), symbol, start)
  @bars.row(key) is not none and @recount.is_before(key)
}

spec fn Charts.has_bars_only_at_periods(self) -> Bool {
  opaque

  every length: Length, symbol: Symbol, start: Moment {
    @bars.row((length.key(), symbol, start)) is none or may_have_bar(length, start)
  }
}

spec fn may_have_bar(length: Length, start: Moment) -> Bool {
  length.has_period_at(start) or not is_nameable(start)
}

// Each bar that has changed has this version.
pub spec fn Charts.is_stamped(self, earlier: Charts, version: Version) -> Bool {
  every key: BarKey {
    @bars.row(key) == earlier.bars.row(key) or @bars.row(key)?.changed_in == version
  }
}

spec fn expected_terms(trade: Trade) -> Terms {
  Trade { price, shares, kind, is_in_doubt, .. } = trade
  Terms { price, shares, kind, is_in_doubt }
}

pub spec fn Charts.has_trade(self, number: Number, trade: Trade) -> Bool {
  @trades.row(key_of(number, trade)) == expected_terms(trade)
}

// This is the only trade that's here under this number.
pub spec fn Charts.holds(self, number: Number, possible_trade: Trade?) -> Bool {
  every symbol: Symbol, time: Moment {
    @trades.row((symbol, time, number)) == match possible_trade {
      some(trade) if trade.symbol == symbol and trade.time == time => some(expected_terms(trade))
      else => none
    }
  }
}

// The revisions begin from the trades that are here.
pub spec fn Charts.can_follow(self, revisions: [Revision]) -> Bool {
  every number: Number {
    any trade: Trade? {
      @holds(number, trade) and follow_on(trade, number, revisions)
    }
  }
}

pub spec fn Charts.has_followed(self, earlier: Charts, revisions: [Revision]) -> Bool {
  every number: Number, trade: Trade? {
    if earlier.holds(number, trade) and follow_on(trade, number, revisions) {
      @holds(number, revised(trade, number, revisions))
    }
  }
}

pub spec fn Charts.sales(self, symbol: Symbol, from: Moment, to: Moment) -> [Sale] {
  sales_in(@trades, @kinds, symbol, from, to)
}

pub spec fn Charts.total(self, length: Length, symbol: Symbol, from: Moment, to: Moment) -> Total {
  total_of_bars(@bars, length.key(), symbol, from, to)
}
