// The total of some minutes' bars, and why a longer bar can stand in for the minutes inside it.
part of charts

pub spec fn Charts.total_of_minutes(self, symbol: Symbol, minutes: [Moment]) -> Total {
  last = minutes.last() else return Total {}
  @total_of_minutes(symbol, minutes[..minutes.size - 1])
    .plus(@saved(:minute, symbol, last).bar.total())
}

pub spec fn Charts.sales_of_minutes(self, symbol: Symbol, minutes: [Moment]) -> [Sale] {
  last = minutes.last() else return []
  @sales_of_minutes(symbol, minutes[..minutes.size - 1]) + @sales(symbol, last, last + 1m)
}

// The total is the bar of the minutes' trades, each counted once, and of no others.
pub proof fn minutes_have_their_trades(charts: Charts, symbol: Symbol, minutes: [Moment]) {
  require charts.has_right_bars() and not charts.is_recounting() and are_minutes(minutes)
  decreases minutes.size

  claim charts.total_of_minutes(symbol, minutes).describes(charts.sales_of_minutes(symbol, minutes))
  claim every sale: Sale {
    charts.sales_of_minutes(symbol, minutes).count_of(sale) == Int(
      has_sale(charts.trades, charts.kinds, symbol, sale)
        and minutes.has(Length.minute.start_of(sale.tick.time))
    )
  }

  claim charts.total_of_minutes(symbol, minutes).flagged_trades >= 0
  claim (charts.total_of_minutes(symbol, minutes).flagged_trades > 0)
    == any minute in minutes { charts.saved(:minute, symbol, minute).bar.flagged_trades > 0 }

  if minutes.last() is some(last) {
    earlier = minutes[..minutes.size - 1]
    minutes_have_their_trades(charts, symbol, earlier)
    a_bar_has_its_trades(charts, :minute, symbol, last)
    bars.adding_describes_both(
      charts.total_of_minutes(symbol, earlier),
      charts.sales_of_minutes(symbol, earlier),
      charts.saved(:minute, symbol, last).bar.total(),
      charts.sales(symbol, last, last + 1m),
    )
  }
}

// So a longer bar with HOURS is the total of any shorter ones that divide up its minutes.
pub proof fn minutes_add_up_in_groups(
  charts: Charts,
  symbol: Symbol,
  earlier: [Moment],
  later: [Moment],
) {
  decreases later.size

  claim charts.total_of_minutes(symbol, earlier + later)
    == charts.total_of_minutes(symbol, earlier).plus(charts.total_of_minutes(symbol, later))

  if later.last() is some(last) {
    others = later[..later.size - 1]
    minutes_add_up_in_groups(charts, symbol, earlier, others)
    bars.totals_add_in_any_order(
      charts.total_of_minutes(symbol, earlier),
      charts.total_of_minutes(symbol, others),
      charts.saved(:minute, symbol, last).bar.total(),
    )
  }
}

// The minutes from `first` up to `end` are all of one period. This holds during a recount too.
pub proof fn a_bar_stands_for_its_minutes(
  charts: Charts,
  length: Length,
  symbol: Symbol,
  minutes: [Moment],
  first: Int,
  end: Int,
) {
  require charts.has_right_bars() and are_minutes(minutes) and 0 <= first < end <= minutes.size
  require length.has_period_at(minutes[first]) and end == first + length.minute_count()
  require minutes[end - 1] == minutes[first] + length.duration - 1m

  claim charts.total_of_minutes(symbol, minutes[..end])
    == charts.total_of_minutes(symbol, minutes[..first])
      .plus(charts.saved(length, symbol, minutes[first]).bar.total())

  a_bar_is_the_total_of_its_minutes(charts, length, symbol, minutes[first])
  adjacent_minutes_add_up(charts, symbol, minutes, first, end - 1)
}

proof fn adjacent_minutes_add_up(
  charts: Charts,
  symbol: Symbol,
  minutes: [Moment],
  first: Int,
  last: Int,
) {
  require charts.has_right_bars() and are_minutes(minutes) and 0 <= first <= last < minutes.size
  require minutes[last].micros() - minutes[first].micros() == 60_000_000 * (last - first)
  decreases last - first

  claim charts.total_of_minutes(symbol, minutes[..last + 1])
    == charts.total_of_minutes(symbol, minutes[..first])
      .plus(charts.total(:minute, symbol, minutes[first], minutes[last] + 1m))

  a_period_has_one_bar(charts, :minute, symbol, minutes[first], minutes[last])
  if first < last {
    periods.minutes_are_a_minute_apart(minutes, first, last - 1)
    adjacent_minutes_add_up(charts, symbol, minutes, first, last - 1)
    bars.totals_add_in_any_order(
      charts.total_of_minutes(symbol, minutes[..first]),
      charts.total(:minute, symbol, minutes[first], minutes[last]),
      charts.saved(:minute, symbol, minutes[last]).bar.total(),
    )
  }
}

proof fn a_bar_is_the_total_of_its_minutes(
  charts: Charts,
  length: Length,
  symbol: Symbol,
  start: Moment,
) {
  require charts.has_right_bars() and length.has_period_at(start)
  decreases (Int(length), 0)

  claim charts.saved(length, symbol, start).bar.total()
    == charts.total(:minute, symbol, start, start + length.duration)

  if shorter_than(length) is some(shorter) {
    a_bar_agrees_with_its_parts(charts, length, symbol, start)
    periods.a_period_is_made_of_shorter_ones(length, shorter, start)
    bars_are_the_total_of_their_minutes(
      charts,
      shorter,
      symbol,
      start,
      start + length.duration - shorter.duration,
    )
  } else {
    a_period_has_one_bar(charts, length, symbol, start, start)
  }
}

// The same, of the bars from the one at `first` through the one at `last`.
proof fn bars_are_the_total_of_their_minutes(
  charts: Charts,
  length: Length,
  symbol: Symbol,
  first: Moment,
  last: Moment,
) {
  require charts.has_right_bars()
  require length.has_period_at(first) and length.has_period_at(last) and first <= last
  decreases (Int(length), last.micros() - first.micros() + 1)

  claim charts.total(length, symbol, first, last + length.duration)
    == charts.total(:minute, symbol, first, last + length.duration)

  if first < last {
    periods.the_previous_period_is_adjacent(length, first, last)
    bars_are_the_total_of_their_minutes(charts, length, symbol, first, last - length.duration)
  }

  a_bar_is_the_total_of_its_minutes(charts, length, symbol, last)
  a_period_has_one_bar(charts, length, symbol, first, last)
  a_total_can_be_split(
    charts.bars,
    Length.minute.key(),
    symbol,
    first,
    last,
    last + length.duration,
  )
}

proof fn a_total_can_be_split(
  rows: BarTable,
  length_key: Int,
  symbol: Symbol,
  from: Moment,
  middle: Moment,
  to: Moment,
) {
  require from <= middle <= to
  decreases to.micros() - middle.micros()

  claim total_of_bars(rows, length_key, symbol, from, to)
    == total_of_bars(rows, length_key, symbol, from, middle)
      .plus(total_of_bars(rows, length_key, symbol, middle, to))

  if middle < to {
    last = to - 1us
    a_total_can_be_split(rows, length_key, symbol, from, middle, last)
    bars.totals_add_in_any_order(
      total_of_bars(rows, length_key, symbol, from, middle),
      total_of_bars(rows, length_key, symbol, middle, last),
      total_at(rows, (length_key, symbol, last)),
    )
  }
}
