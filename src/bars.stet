// What a bar says about a set of trades, and how two bars add up to one.
import ./trades { Number, Price, Shares }

// What a trade does to its bar. One whose kind isn't in the table counts only toward the volume,
// and leaves the bar's prices in doubt.
pub type Effect = prices | volume | unknown

// A price, and its place in time. Trades at the same instant go in the order of their numbers.
pub data Tick { time: Moment, number: Number, price: Price }

// A trade, as its bar sees it.
pub data Sale { tick: Tick, shares: Shares, effect: Effect }

pub data Prices { first: Tick, high: Price, low: Price, last: Tick }

// `prices` is none if no trade in the bar affects prices.
pub data Bar { prices: Prices? = none, volume: Int = 0, trades: Int = 0, unknown_trades: Int = 0 }

// No two trades have the same number, so the price is only here to order all possible ticks.
fn Tick.is_before(self, other: Tick) -> Bool {
  if @time != other.time { return @time < other.time }
  if @number != other.number { return @number < other.number }
  @price < other.price
}

pub fn Bar.of(sale: Sale) -> Bar {
  tick = sale.tick
  bar = Bar { volume: sale.shares, trades: 1 }
  match sale.effect {
    :prices => Bar {
      ..bar,
      prices: Prices { first: tick, high: tick.price, low: tick.price, last: tick },
    }
    :volume => bar
    :unknown => Bar { ..bar, unknown_trades: 1 }
  }
}

// Returns the bar of both bars' trades. Their times may overlap, or be in either order.
pub fn Bar.merge(self, other: Bar) -> Bar {
  Bar {
    prices: merge_prices(@prices, other.prices),
    volume: @volume + other.volume,
    trades: @trades + other.trades,
    unknown_trades: @unknown_trades + other.unknown_trades,
  }
}

fn merge_prices(left: Prices?, right: Prices?) -> Prices? {
  a = left else return right
  b = right else return left
  Prices {
    first: if b.first.is_before(a.first) { b.first } else { a.first },
    high: max(a.high, b.high),
    low: min(a.low, b.low),
    last: if a.last.is_before(b.last) { b.last } else { a.last },
  }
}
