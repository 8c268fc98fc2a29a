// What a bar says about a set of trades, and how two bars add up to one.
import bytes { Bytes }
import ./trades { Number, Price, Shares }

// What a trade does to its bar. One whose kind isn't in the table counts only toward the volume,
// and makes the bar incomplete, since it may have belonged in the prices.
pub type Effect = prices | volume | unknown

// A price, and its place in time. Trades at the same instant go in the order of their numbers.
pub data Tick { time: Moment, number: Number, price: Price }

// A trade, as its bar sees it.
pub data Sale { tick: Tick, shares: Shares, effect: Effect, is_in_doubt: Bool = false }

pub data Prices { first: Tick, high: Price, low: Price, last: Tick }

// `prices` is none if no trade in the bar affects prices. A trade is flagged if it's in doubt or
// of an unknown kind, and then its bar is incomplete.
pub data Bar { prices: Prices? = none, volume: Int = 0, trades: Int = 0, flagged_trades: Int = 0 }

// The saved name is from before format 5, when only an unknown kind flagged a trade.
pub Bar is Bytes { flagged_trades as "unknown_trades" }

// No two trades have the same number, so the price is only here to order all possible ticks.
fn Tick.is_before(self, other: Tick) -> Bool {
  if @time != other.time { return @time < other.time }
  if @number != other.number { return @number < other.number }
  @price < other.price
}

pub fn Bar.of(sale: Sale) -> Bar {
  claim describes(result, [sale])

  tick = sale.tick
  bar = Bar { volume: sale.shares, trades: 1, flagged_trades: Int(sale.is_in_doubt) }
  match sale.effect {
    :prices => Bar {
      ..bar,
      prices: Prices { first: tick, high: tick.price, low: tick.price, last: tick },
    }
    :volume => bar
    :unknown => Bar { ..bar, flagged_trades: 1 }
  }
}

// Returns the bar of both bars' trades. Their times may overlap, or be in either order.
pub fn Bar.merge(self, other: Bar) -> Bar {
  claim result.total() == @total().plus(other.total())

  Bar {
    prices: merge_prices(@prices, other.prices),
    volume: @volume + other.volume,
    trades: @trades + other.trades,
    flagged_trades: @flagged_trades + other.flagged_trades,
  }
}

fn merge_prices(left: Prices?, right: Prices?) -> Prices? {
  a = left else return right
  b = right else return left
  Prices {
    first: if b.first.is_before(a.first) { b.first } else { a.first },
    high: max(a.high, b.high),
    low: min(a.low, b.low),
    last: if a.last.is_before(b.last) { b.last } else { a.last },
  }
}

// ## What's proved

// A bar whose numbers can't overflow, for proofs to add up.
pub spec data Total {
  prices: Prices? = none,
  volume: Int = 0,
  trades: Int = 0,
  flagged_trades: Int = 0,
}

pub spec fn Bar.total(self) -> Total {
  Total { prices: @prices, volume: @volume, trades: @trades, flagged_trades: @flagged_trades }
}

pub spec fn Total.plus(self, other: Total) -> Total {
  opaque

  claim if other == Total {} { result == self }
  claim if self == Total {} { result == other }

  Total {
    prices: merge_prices(@prices, other.prices),
    volume: @volume + other.volume,
    trades: @trades + other.trades,
    flagged_trades: @flagged_trades + other.flagged_trades,
  }
}

pub spec fn describes(bar: Bar, sales: [Sale]) -> Bool { bar.total().describes(sales) }

// Says what the bar of these trades has to be.
pub spec fn Total.describes(self, sales: [Sale]) -> Bool {
  opaque

  @volume == sales.sum(sale => sale.shares)
    and @trades == sales.size
    and @flagged_trades == sales.count(sale => sale.effect is :unknown or sale.is_in_doubt)
    and match @prices {
      some(prices) => bounds_all(prices, sales) and were_traded(prices, sales)
      none => every sale in sales { sale.effect is not :prices }
    }
}

spec fn bounds_all(prices: Prices, sales: [Sale]) -> Bool {
  every sale in sales {
    if sale.effect is :prices {
      prices.low <= sale.tick.price <= prices.high
        and is_in_order(prices.first, sale.tick)
        and is_in_order(sale.tick, prices.last)
    }
  }
}

spec fn were_traded(prices: Prices, sales: [Sale]) -> Bool {
  (any sale in sales { sale.effect is :prices and sale.tick == prices.first })
    and (any sale in sales { sale.effect is :prices and sale.tick.price == prices.high })
    and (any sale in sales { sale.effect is :prices and sale.tick.price == prices.low })
    and (any sale in sales { sale.effect is :prices and sale.tick == prices.last })
}

spec fn is_in_order(a: Tick, b: Tick) -> Bool {
  a.time < b.time
    or (a.time == b.time and (a.number < b.number or (a.number == b.number and a.price <= b.price)))
}

pub proof fn an_empty_bar_has_no_trades() { claim describes(Bar {}, []) }

// With the claim on `Bar.merge`, this says that two bars merge into the bar of all their trades.
pub proof fn adding_describes_both(a: Total, a_sales: [Sale], b: Total, b_sales: [Sale]) {
  require a.describes(a_sales) and b.describes(b_sales)

  claim a.plus(b).describes(a_sales + b_sales)
}

pub proof fn totals_add_in_any_order(a: Total, b: Total, c: Total) {
  claim a.plus(b).plus(c) == a.plus(b.plus(c))
  claim a.plus(b).plus(c) == a.plus(c).plus(b)
}

pub proof fn the_order_of_sales_is_ignored(total: Total, sales: [Sale], reordered: [Sale]) {
  require every sale: Sale { sales.count_of(sale) == reordered.count_of(sale) }
  require total.describes(sales)

  claim total.describes(reordered)

  prove is_permutation(sales, reordered)
}

// The same trades can't have two different bars, so a canceled trade leaves no trace.
pub proof fn trades_have_one_bar(a: Bar, b: Bar, sales: [Sale]) {
  require describes(a, sales) and describes(b, sales)

  claim a == b
}

// So a bar that's rebuilt equals one that was added up as the same trades arrived, and a day's bar
// is the same whether it's made from hours or from trades.
pub proof fn order_and_grouping_are_ignored(a: Bar, b: Bar, c: Bar) {
  claim a.merge(b) == b.merge(a)
  claim a.merge(b).merge(c) == a.merge(b.merge(c))
  claim a.merge(Bar {}) == a
}

pub proof fn only_a_price_trade_moves_prices(bar: Bar, sale: Sale) {
  require sale.effect is not :prices

  claim bar.merge(Bar.of(sale)).prices == bar.prices
}

// A chart can't draw a bar whose first or last price is outside its range.
pub proof fn a_bar_can_be_drawn(bar: Bar, sales: [Sale]) {
  require describes(bar, sales)

  claim if bar.prices is some(p) {
    p.low <= p.first.price <= p.high and p.low <= p.last.price <= p.high
  }
}
