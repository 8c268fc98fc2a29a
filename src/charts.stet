// The trades that count, and every stock's bars at every length.
//
// A new trade is merged into its bars. A trade can't be taken out that way, since a bar doesn't
// know its second highest price. So then its minute is rebuilt from the trades that are left, and
// each longer bar from the shorter ones inside it.
import server/store
import ./bars { Bar, Sale, Tick }
import ./kinds { Kinds }
import ./periods { Length, shorter_than }
import ./trades { Kind, Number, Price, Revision, Shares, Symbol }
import ./visits { Version }

data Terms { price: Price, shares: Shares, kind: Kind }

// A bar stays here after its last trade has gone, so that charts can be told of that too.
pub data SavedBar { bar: Bar = Bar {}, changed_in: Version = 0 }

// How far the minutes' bars have been rebuilt, since the table of kinds last changed.
type Recount = not_begun | after(Symbol, Moment) | done

pub type Charts {
  pub readonly kinds: Kinds = Kinds {},
  recount: Recount = :done,
  trades: store.Table<(Symbol, Moment, Number), Terms, store.OnDisk> = store.Table(),

  // The key is the length's, the stock and the period's start.
  bars: store.Table<(Int, Symbol, Moment), SavedBar, store.OnDisk> = store.Table(),
}

pub Charts is store.Tables

pub fn Charts.new() -> Charts { Charts {} }

// Returns the bars that start from `from` up to but not including `to`, with their starts.
pub fn Charts.between(
  self,
  symbol: Symbol,
  length: Length,
  from: Moment,
  to: Moment,
) -> List<(Moment, SavedBar)> {
  rows = @bars.all().from((length.key(), symbol, from)).before((length.key(), symbol, to))
  rows.map(row => (row.key().2, row.value()))
}

// What has to be done to a bar.
type Repair = merge(Bar) | rebuild

// The repairs to the bars of one length, by stock and start.
data Repairs { length: Length, by_bar: Map<(Symbol, Moment), Repair> = Map() }

fn Repairs.add(edit self, symbol: Symbol, time: Moment, repair: Repair) {
  edit planned = @by_bar.get_or_insert((symbol, @length.start_of(time)), :merge(Bar {}))
  planned = match (planned, repair) {
    (:merge(earlier), :merge(later)) => :merge(earlier.merge(later))
    (:rebuild, _) | (_, :rebuild) => :rebuild
  }
}

// Repairs each bar once, however many of these revisions touch it.
pub fn Charts.revise(edit self, revisions: [Revision], version: Version) {
  var repairs = Repairs { length: :minute }
  for revision in revisions {
    number = revision.number
    if revision.before is some(trade) {
      @trades.remove((trade.symbol, trade.time, number))
      repairs.add(trade.symbol, trade.time, :rebuild)
    }

    if revision.after is some(trade) {
      terms = Terms { price: trade.price, shares: trade.shares, kind: trade.kind }
      repairs.add(trade.symbol, trade.time, :merge(@bar_of(trade.time, number, terms)))
      @trades.put((trade.symbol, trade.time, number), terms)
    }
  }

  @repair_every_length(repairs, version)
}

// The shortest bars go first, since longer ones may be rebuilt from them.
fn Charts.repair_every_length(edit self, minutes: Repairs, version: Version) {
  for length in Length.all {
    var repairs = Repairs { length }
    for (symbol, start), repair in minutes.by_bar { repairs.add(symbol, start, repair) }
    @repair(repairs, version)
  }
}

fn Charts.repair(edit self, repairs: Repairs, version: Version) {
  for (symbol, start), repair in repairs.by_bar {
    key = (repairs.length.key(), symbol, start)
    previous = @bars.get(key)?.bar else Bar {}
    bar = match repair {
      :merge(addition) => previous.merge(addition)
      :rebuild => @rebuilt(symbol, repairs.length, start)
    }

    if bar != previous { @bars.put(key, SavedBar { bar, changed_in: version }) }
  }
}

fn Charts.rebuilt(self, symbol: Symbol, length: Length, start: Moment) -> Bar {
  end = start + length.duration
  var bar = Bar {}
  if shorter_than(length) is some(shorter) {
    for (_, part) in @between(symbol, shorter, start, end) { bar = bar.merge(part.bar) }
  } else {
    for row in @trades.all().from((symbol, start)).before((symbol, end)) {
      (_, time, number) = row.key()
      bar = bar.merge(@bar_of(time, number, row.value()))
    }
  }

  bar
}

fn Charts.bar_of(self, time: Moment, number: Number, terms: Terms) -> Bar {
  tick = Tick { time, number, price: terms.price }
  Bar.of(Sale { tick, shares: terms.shares, effect: @kinds.effect(terms.kind) })
}

// ## A new table of kinds

// The bars that are already here follow the new table as `recount_some` reaches them.
pub fn Charts.set_kinds(edit self, kinds: Kinds) {
  if kinds == @kinds { return }
  @kinds = kinds
  if @bars.size() > 0 { @recount = :not_begun }
}

pub fn Charts.is_recounting(self) -> Bool { @recount is not :done }

// Rebuilds the next minutes, until it has read about `max_rows` rows. New trades may be added
// between two calls, since they're counted by the new table already.
pub fn Charts.recount_some(edit self, max_rows: Size, version: Version) {
  minutes = @bars.all().under(Length.minute.key())
  remaining = match @recount {
    :not_begun => minutes
    :after(symbol, start) => minutes.after((Length.minute.key(), symbol, start))
    :done => return
  }

  var repairs = Repairs { length: :minute }, rows = 0, progress = Recount.done
  for row in remaining {
    (_, symbol, start) = row.key()
    repairs.add(symbol, start, :rebuild)
    rows += 1 + row.value().bar.trades
    if rows >= max_rows {
      progress = :after(symbol, start)
      break
    }
  }

  @repair_every_length(repairs, version)
  @recount = progress
}
