fn sale(second: u8, number: Number, price: Price, effect: Effect = :prices) -> Sale {
  Sale { tick: Tick { time: Moment.from_seconds(second), number, price }, shares: 10, effect }
}

fn bar_of(sales: [Sale]) -> Bar {
  var bar = Bar {}
  for each_sale in sales { bar = bar.merge(Bar.of(each_sale)) }

  bar
}

fn prices_of(sales: [Sale]) -> List<Price> {
  prices = bar_of(sales).prices else return []
  [prices.first.price, prices.high, prices.low, prices.last.price]
}

test "the first and last prices go by time, and then by number" {
  expect prices_of([sale(5, 1, 30), sale(9, 2, 20), sale(1, 3, 25), sale(7, 4, 10)])
    == [25, 30, 10, 20]
  expect prices_of([sale(5, 2, 10), sale(5, 1, 30), sale(5, 3, 20)]) == [30, 30, 10, 20]
}

test "a trade that affects only volume gives a bar no prices" {
  sales = [sale(1, 1, 99, :volume), sale(9, 2, 1, :unknown)]
  expect bar_of(sales) == Bar { volume: 20, trades: 2, flagged_trades: 1 }
  expect prices_of([sales[0], sale(5, 3, 50), sales[1]]) == [50, 50, 50, 50]
}

test "two bars merge into the bar of all their trades" (some_sales: [Sale], others: [Sale]) {
  expect bar_of(others).merge(bar_of(some_sales)) == bar_of(some_sales + others)
}
