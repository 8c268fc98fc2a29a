// The trades that count, and every stock's bars at every length.
//
// A new trade is merged into its bars. A trade can't be taken out that way, since a bar doesn't
// know its second highest price. So then its minute is rebuilt from the trades that are left, and
// each longer bar from the shorter ones inside it.
part proofs/totals

import server/store
import ./bars { Bar, Sale, Tick, Total, describes }
import ./kinds { Kinds }
import ./periods { Length, shorter_than }
import ./trades { Kind, Number, Price, Revision, Shares, Symbol }
import ./visits { Version }

type TradeKey = (Symbol, Moment, Number)
type BarKey = (Int, Symbol, Moment)

data Terms { price: Price, shares: Shares, kind: Kind }

// A bar stays here after its last trade has gone, so that charts can be told of that too.
pub data SavedBar { bar: Bar = Bar {}, changed_in: Version = 0 }

// How far the minutes' bars have been rebuilt, since the table of kinds last changed.
type Recount = not_begun | after(Symbol, Moment) | done

pub type Charts {
  pub readonly kinds: Kinds = Kinds {},
  recount: Recount = :done,
  trades: store.Table<(Symbol, Moment, Number), Terms, store.OnDisk> = store.Table(),

  // The key is the length's, the stock and the period's start.
  bars: store.Table<(Int, Symbol, Moment), SavedBar, store.OnDisk> = store.Table(),
}

pub Charts is store.Tables

pub fn Charts.new() -> Charts { Charts {} }

// Returns the bars that start from `from` up to but not including `to`, with their starts.
pub fn Charts.between(
  self,
  symbol: Symbol,
  length: Length,
  from: Moment,
  to: Moment,
) -> List<(Moment, SavedBar)> {
  claim every (start, saved) in result {
    from <= start < to and @bars.row((length.key(), symbol, start)) == saved
  }

  claim every start: Moment {
    if from <= start < to and @bars.row((length.key(), symbol, start)) is some(saved) {
      result.has((start, saved))
    }
  }

  claim result.strictly_sorted((a, b) => a.0 < b.0)

  @rows_between(length.key(), symbol, from, to).map(((key, saved)) => (key.2, saved))
}

fn Charts.rows_between(
  self,
  length_key: Int,
  symbol: Symbol,
  from: Moment,
  to: Moment,
) -> List<(BarKey, SavedBar)> {
  claim every (key, saved) in result {
    key.0 == length_key and key.1 == symbol and from <= key.2 < to and @bars.row(key) == saved
  }

  claim every start: Moment {
    if from <= start < to and @bars.row((length_key, symbol, start)) is some(saved) {
      result.has(((length_key, symbol, start), saved))
    }
  }

  claim result.strictly_sorted((a, b) => a.0.2 < b.0.2)

  // Without `under`, a proof can't tell that no other stock's rows lie between the two keys.
  rows = @bars.all()
    .under((length_key, symbol))
    .from((length_key, symbol, from))
    .before((length_key, symbol, to))
  prove every key: BarKey {
    rows.plan.rows.get(key)
      == if key.0 == length_key and key.1 == symbol and from <= key.2 < to {
        @bars.row(key)
      } else {
        none
      }
  } by {
    bar_keys_go_by_time((length_key, symbol, from), key)
    bar_keys_go_by_time((length_key, symbol, to), key)
  }

  rows.to_list()
}

// What has to be done to a bar.
type Repair = merge(Bar) | rebuild

// The repairs to the bars of one length, by stock and start.
data Repairs { length: Length, by_bar: Map<(Symbol, Moment), Repair> = Map() }

fn Repairs.add(edit self, symbol: Symbol, time: Moment, repair: Repair) {
  edit planned = @by_bar.get_or_insert((symbol, @length.start_of(time)), :merge(Bar {}))
  planned = match (planned, repair) {
    (:merge(earlier), :merge(later)) => :merge(earlier.merge(later))
    (:rebuild, _) | (_, :rebuild) => :rebuild
  }
}

// Repairs each bar once, however many of these revisions touch it.
pub fn Charts.revise(edit self, revisions: [Revision], version: Version) {
  var repairs = Repairs { length: :minute }
  for revision in revisions {
    number = revision.number
    if revision.before is some(trade) {
      @trades.remove((trade.symbol, trade.time, number))
      repairs.add(trade.symbol, trade.time, :rebuild)
    }

    if revision.after is some(trade) {
      terms = Terms { price: trade.price, shares: trade.shares, kind: trade.kind }
      repairs.add(
        trade.symbol,
        trade.time,
        :merge(Bar.of(sale_of((trade.symbol, trade.time, number), terms, @kinds))),
      )
      @trades.put((trade.symbol, trade.time, number), terms)
    }
  }

  @repair_every_length(repairs, version)
}

// The shortest bars go first, since longer ones may be rebuilt from them.
fn Charts.repair_every_length(edit self, minutes: Repairs, version: Version) {
  for length in Length.all {
    var repairs = Repairs { length }
    for (symbol, start), repair in minutes.by_bar { repairs.add(symbol, start, repair) }
    @repair(repairs, version)
  }
}

fn Charts.repair(edit self, repairs: Repairs, version: Version) {
  for (symbol, start), repair in repairs.by_bar {
    key = (repairs.length.key(), symbol, start)
    previous = @bars.get(key)?.bar else Bar {}
    bar = match repair {
      :merge(addition) => previous.merge(addition)
      :rebuild => @rebuilt(symbol, repairs.length, start)
    }

    if bar != previous { @bars.put(key, SavedBar { bar, changed_in: version }) }
  }
}

fn Charts.rebuilt(self, symbol: Symbol, length: Length, start: Moment) -> Bar {
  claim match shorter_than(length) {
    some(shorter) =>
      result.total() == total_of_bars(@bars, shorter.key(), symbol, start, start + length.duration)
    none => describes(result, sales_in(@trades, @kinds, symbol, start, start + length.duration))
  }

  end = start + length.duration
  match shorter_than(length) {
    some(shorter) => @merge_bars(symbol, shorter, start, end)
    none => @merge_trades(symbol, start, end)
  }
}

fn Charts.merge_bars(self, symbol: Symbol, length: Length, from: Moment, to: Moment) -> Bar {
  claim result.total() == total_of_bars(@bars, length.key(), symbol, from, to)

  parts = @between(symbol, length, from, to)
  var bar = Bar {}
  spec var reached = from
  for done, (start, part) in parts {
    invariant bar.total() == total_of_bars(@bars, length.key(), symbol, from, reached)
    invariant from <= reached <= max(from, to)
    invariant every index in 0..parts.size { (parts[index].0 < reached) == (index < done) }

    proof no_bars_add_nothing(@bars, length.key(), symbol, from, reached, start)
    bar = bar.merge(part.bar)
    spec reached = start + 1us
  }

  proof no_bars_add_nothing(@bars, length.key(), symbol, from, reached, max(from, to))
  bar
}

fn Charts.merge_trades(self, symbol: Symbol, from: Moment, to: Moment) -> Bar {
  claim describes(result, sales_in(@trades, @kinds, symbol, from, to))

  rows = @trades.all().under(symbol).from((symbol, from)).before((symbol, to))
  prove every key: TradeKey {
    rows.plan.rows.get(key)
      == if key.0 == symbol and from <= key.1 < to { @trades.row(key) } else { none }
  } by {
    trade_keys_go_by_time(symbol, from, key)
    trade_keys_go_by_time(symbol, to, key)
  }

  var bar = Bar {}
  spec sales = sales_in(@trades, @kinds, symbol, from, to)
  spec var merged: [Sale] = []
  for row in rows {
    invariant describes(bar, merged)
    invariant every sale: Sale {
      spec is_left = _rest.rows_left().has((symbol, sale.tick.time, sale.tick.number))
      merged.count_of(sale) == if is_left { 0 } else { sales.count_of(sale) }
    }

    sale = sale_of(row.key(), row.value(), @kinds)
    addition = Bar.of(sale)
    proof bars.adding_describes_both(bar.total(), merged, addition.total(), [sale])
    bar = bar.merge(addition)
    spec merged = merged + [sale]
  }

  proof bars.the_order_of_sales_is_ignored(bar.total(), merged, sales)
  bar
}

fn sale_of(key: TradeKey, terms: Terms, kinds: Kinds) -> Sale {
  (_, time, number) = key
  tick = Tick { time, number, price: terms.price }
  Sale { tick, shares: terms.shares, effect: kinds.effect(terms.kind) }
}

// ## A new table of kinds

// The bars that are already here follow the new table as `recount_some` reaches them.
pub fn Charts.set_kinds(edit self, kinds: Kinds) {
  if kinds == @kinds { return }
  @kinds = kinds
  if @bars.size() > 0 { @recount = :not_begun }
}

pub fn Charts.is_recounting(self) -> Bool { @recount is not :done }

// Rebuilds the next minutes, until it has read about `max_rows` rows. New trades may be added
// between two calls, since they're counted by the new table already.
pub fn Charts.recount_some(edit self, max_rows: Size, version: Version) {
  minutes = @bars.all().under(Length.minute.key())
  remaining = match @recount {
    :not_begun => minutes
    :after(symbol, start) => minutes.after((Length.minute.key(), symbol, start))
    :done => return
  }

  var repairs = Repairs { length: :minute }, rows = 0, progress = Recount.done
  for row in remaining {
    (_, symbol, start) = row.key()
    repairs.add(symbol, start, :rebuild)
    rows += 1 + row.value().bar.trades
    if rows >= max_rows {
      progress = :after(symbol, start)
      break
    }
  }

  @repair_every_length(repairs, version)
  @recount = progress
}
