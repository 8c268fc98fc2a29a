// The trades that count, and every stock's bars at every length.
import server/store
import ./bars { Bar, Sale, Tick }
import ./kinds { Kinds }
import ./periods { Length }
import ./trades { Kind, Number, Price, Shares, Symbol, Trade }

pub type Charts {
  pub readonly kinds: Kinds = Kinds {},

  // The key is the length's, the stock and the period's start.
  bars: store.Table<(Int, Symbol, Moment), Bar, store.OnDisk> = store.Table(),
}

pub Charts is store.Tables

pub fn Charts.new() -> Charts { Charts {} }

pub fn Charts.set_kinds(edit self, kinds: Kinds) { @kinds = kinds }

// Returns the bars that start from `from` up to but not including `to`, with their starts.
pub fn Charts.between(
  self,
  symbol: Symbol,
  length: Length,
  from: Moment,
  to: Moment,
) -> List<(Moment, Bar)> {
  rows = @bars.all().from((length.key(), symbol, from)).before((length.key(), symbol, to))
  rows.map(row => (row.key().2, row.value()))
}

// Writes each bar once, however many of these trades are in it.
pub fn Charts.add(edit self, trades: [(Number, Trade)]) {
  var additions = Map<(Symbol, Moment), Bar>()
  for (number, trade) in trades {
    tick = Tick { time: trade.time, number, price: trade.price }
    sale = Sale { tick, shares: trade.shares, effect: @kinds.effect(trade.kind) }
    edit total = additions.get_or_insert((trade.symbol, Length.minute.start_of(trade.time)), Bar {})
    total = total.merge(Bar.of(sale))
  }

  for length in Length.all {
    additions = group_by_period(additions, length)
    for (symbol, start), addition in additions {
      key = (length.key(), symbol, start)
      @bars.put(key, (@bars.get(key) else Bar {}).merge(addition))
    }
  }
}

fn group_by_period(
  additions: Map<(Symbol, Moment), Bar>,
  length: Length,
) -> Map<(Symbol, Moment), Bar> {
  var grouped = Map<(Symbol, Moment), Bar>()
  for (symbol, start), addition in additions {
    edit total = grouped.get_or_insert((symbol, length.start_of(start)), Bar {})
    total = total.merge(addition)
  }

  grouped
}
