// What the saved trades and bars in a stretch of time add up to, and how an edit changes that.
part of charts

type TradeTable = store.Table<TradeKey, Terms, store.OnDisk>
type BarTable = store.Table<BarKey, SavedBar, store.OnDisk>

spec fn has_sale(rows: TradeTable, kinds: Kinds, symbol: Symbol, sale: Sale) -> Bool {
  rows.row((symbol, sale.tick.time, sale.tick.number)) is some(terms)
    and sale.tick.price == terms.price
    and sale.shares == terms.shares
    and sale.effect == kinds.effect(terms.kind)
    and sale.is_in_doubt == terms.is_in_doubt
}

// One stock's trades from `from` up to `to`, each once.
spec fn sales_in(
  rows: TradeTable,
  kinds: Kinds,
  symbol: Symbol,
  from: Moment,
  to: Moment,
) -> [Sale] {
  opaque

  claim every sale: Sale {
    result.count_of(sale)
      == Int(from <= sale.tick.time < to and has_sale(rows, kinds, symbol, sale))
  }

  sales_under(rows.contents().keys(), rows, kinds, symbol, from, to)
}

spec fn sales_under(
  keys: [TradeKey],
  rows: TradeTable,
  kinds: Kinds,
  symbol: Symbol,
  from: Moment,
  to: Moment,
) -> [Sale] {
  claim every sale: Sale {
    result.count_of(sale) == Int(
      from <= sale.tick.time < to
        and has_sale(rows, kinds, symbol, sale)
        and keys.has((symbol, sale.tick.time, sale.tick.number))
    )
  }

  key = keys.last() else return []
  others = keys[..keys.size - 1]
  sales = sales_under(others, rows, kinds, symbol, from, to)
  if key.0 == symbol
      and from <= key.1 < to
      and not others.has(key)
      and rows.row(key) is some(terms) {
    return sales + [sale_of(key, terms, kinds)]
  }

  sales
}

spec fn total_at(rows: BarTable, key: BarKey) -> Total { (rows.row(key)?.bar else Bar {}).total() }

// The total of one stock's saved bars of one length that start from `from` up to `to`.
spec fn total_of_bars(
  rows: BarTable,
  length_key: Int,
  symbol: Symbol,
  from: Moment,
  to: Moment,
) -> Total {
  decreases to.micros() - from.micros()

  if to <= from { return Total {} }
  last = to - 1us
  total_of_bars(rows, length_key, symbol, from, last)
    .plus(total_at(rows, (length_key, symbol, last)))
}

proof fn no_bars_add_nothing(
  rows: BarTable,
  length_key: Int,
  symbol: Symbol,
  from: Moment,
  middle: Moment,
  to: Moment,
) {
  require middle <= to
  require every start: Moment {
    if middle <= start < to { rows.row((length_key, symbol, start)) is none }
  }

  decreases to.micros() - middle.micros()

  claim total_of_bars(rows, length_key, symbol, from, to)
    == total_of_bars(rows, length_key, symbol, from, middle)

  if middle < to {
    no_bars_add_nothing(rows, length_key, symbol, from, middle, to - 1us)
  }
}

// What's merged into a bar is added to the totals that it's in. No other total changes.
proof fn one_bar_changes(
  before: BarTable,
  after: BarTable,
  key: BarKey,
  addition: Total,
  length_key: Int,
  symbol: Symbol,
  from: Moment,
  to: Moment,
) {
  require after.differs_only_at(before, key)
  decreases to.micros() - from.micros()

  claim {
    spec was = total_of_bars(before, length_key, symbol, from, to)
    spec now = total_of_bars(after, length_key, symbol, from, to)
    if key.0 == length_key and key.1 == symbol and from <= key.2 < to {
      total_at(after, key) != total_at(before, key).plus(addition) or now == was.plus(addition)
    } else {
      now == was
    }
  }

  if from < to {
    last = to - 1us
    one_bar_changes(before, after, key, addition, length_key, symbol, from, last)
    bars.totals_add_in_any_order(
      total_of_bars(before, length_key, symbol, from, last),
      total_at(before, (length_key, symbol, last)),
      addition,
    )
  }
}

// ## The order of keys

spec fn bar_prefix(parts: store.Prefix<BarKey>) -> store.Prefix<BarKey> { parts }

spec fn trade_prefix(parts: store.Prefix<TradeKey>) -> store.Prefix<TradeKey> { parts }

proof fn bar_keys_go_by_time(edge: BarKey, key: BarKey) {
  claim bar_prefix((edge.0, edge.1)).covers(key) == (key.0 == edge.0 and key.1 == edge.1)
  claim if key.0 == edge.0 and key.1 == edge.1 { bar_prefix(edge).follows(key) == (key.2 < edge.2) }
}

proof fn trade_keys_go_by_time(symbol: Symbol, edge: Moment, key: TradeKey) {
  claim trade_prefix(symbol).covers(key) == (key.0 == symbol)
  claim if key.0 == symbol { trade_prefix((symbol, edge)).follows(key) == (key.1 < edge) }
}

// A walk that's narrowed by `after(reached)` keeps just the greater keys.
proof fn trade_keys_go_in_order(reached: TradeKey, key: TradeKey) {
  claim (trade_prefix(reached).follows(key) or trade_prefix(reached).covers(key))
    == (key <= reached)

  trade_keys_go_part_by_part(reached.0, reached.1, reached.2, key)
}

proof fn trade_keys_go_part_by_part(symbol: Symbol, time: Moment, number: Number, key: TradeKey) {
  claim trade_prefix((symbol, time, number)).follows(key) == (key < (symbol, time, number))

  prove symbol.size <= 32 and not symbol.bytes.has(0)
  prove key.0.size <= 32 and not key.0.bytes.has(0)
}
