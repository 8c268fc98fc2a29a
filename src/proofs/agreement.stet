// What follows from `has_right_bars`, for a bar of any length.
part of charts

pub proof fn a_bar_has_its_trades(charts: Charts, length: Length, symbol: Symbol, start: Moment) {
  require charts.has_right_bars() and not charts.is_recounting() and length.has_period_at(start)
  decreases (Int(length), 0)

  claim describes(
    charts.saved(length, symbol, start).bar,
    charts.sales(symbol, start, start + length.duration),
  )

  prove charts.is_right_after(length, symbol, start, none)

  if shorter_than(length) is some(shorter) {
    last = start + length.duration - shorter.duration
    periods.a_period_is_made_of_shorter_ones(length, shorter, start)
    bars_have_their_trades(charts, shorter, symbol, start, last)
  }
}

// The same, of the bars from the one at `first` through the one at `last`.
proof fn bars_have_their_trades(
  charts: Charts,
  length: Length,
  symbol: Symbol,
  first: Moment,
  last: Moment,
) {
  require charts.has_right_bars() and not charts.is_recounting()
  require length.has_period_at(first) and length.has_period_at(last) and first <= last
  decreases (Int(length), last.micros() - first.micros() + 1)

  claim charts.total(length, symbol, first, last + length.duration)
    .describes(charts.sales(symbol, first, last + length.duration))

  end = last + length.duration
  earlier = charts.sales(symbol, first, last)
  if first < last {
    periods.the_previous_period_is_adjacent(length, first, last)
    bars_have_their_trades(charts, length, symbol, first, last - length.duration)
  } else {
    bars.the_order_of_sales_is_ignored(Total {}, [], earlier)
  }

  a_bar_has_its_trades(charts, length, symbol, last)
  a_period_has_one_bar(charts, length, symbol, first, last)
  later = charts.sales(symbol, last, end)
  last_total = charts.saved(length, symbol, last).bar.total()
  bars.adding_describes_both(charts.total(length, symbol, first, last), earlier, last_total, later)
  bars.the_order_of_sales_is_ignored(
    charts.total(length, symbol, first, end),
    earlier + later,
    charts.sales(symbol, first, end),
  )
}

proof fn a_period_has_one_bar(
  charts: Charts,
  length: Length,
  symbol: Symbol,
  from: Moment,
  start: Moment,
) {
  require charts.has_bars_only_at_periods() and length.has_period_at(start) and from <= start

  claim charts.total(length, symbol, from, start + length.duration)
    == charts.total(length, symbol, from, start)
      .plus(charts.saved(length, symbol, start).bar.total())

  end = start + length.duration

  no_bars_add_nothing(charts.bars, length.key(), symbol, from, start + 1us, end)
}

// This holds during a recount too.
pub proof fn a_bar_agrees_with_its_parts(
  charts: Charts,
  length: Length,
  symbol: Symbol,
  start: Moment,
) {
  require charts.has_right_bars() and length.has_period_at(start)

  claim if shorter_than(length) is some(shorter) {
    charts.saved(length, symbol, start).bar.total()
      == charts.total(shorter, symbol, start, start + length.duration)
  }

  prove charts.is_right_after(length, symbol, start, none)
}
