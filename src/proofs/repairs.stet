// Why the planned repairs are always the ones that the bars need.
part of charts

// Whether the bar is right once this repair is made, or as it stands if there's none.
spec fn Charts.is_right_after(
  self,
  length: Length,
  symbol: Symbol,
  start: Moment,
  repair: Repair?,
) -> Bool {
  opaque

  if not length.has_period_at(start) { return repair is none or may_have_bar(length, start) }
  total = total_at(@bars, (length.key(), symbol, start))
  match repair {
    none => @should_have(length, symbol, start, total)
    some(:merge(addition)) => @should_have(length, symbol, start, total.plus(addition.total()))
    some(:rebuild) => true
  }
}

// The repair for one bar, if these are the repairs for the length `own`.
spec fn Repairs.for_bar(
  self,
  own: Length?,
  length: Length,
  symbol: Symbol,
  start: Moment,
) -> Repair? {
  if own == length { @by_bar.get((symbol, start)) } else { none }
}

// Every bar is right, apart from these repairs to those of one length.
spec fn Charts.needs_only(self, own: Length, repairs: Repairs) -> Bool {
  @has_bars_only_at_periods() and every length: Length, symbol: Symbol, start: Moment {
    @is_right_after(length, symbol, start, repairs.for_bar(own, length, symbol, start))
  }
}

spec fn Charts.has_only_stamped_bars(self, earlier: Charts, version: Version) -> Bool {
  @differs_only_in_bars(earlier) and @is_stamped(earlier, version)
}

spec fn Charts.differs_only_in_bars(self, earlier: Charts) -> Bool {
  identical(@trades, earlier.trades)
    and identical(@kinds, earlier.kinds)
    and @recount == earlier.recount
}

spec fn Charts.differs_only_in_trades(self, earlier: Charts) -> Bool {
  identical(@bars, earlier.bars)
    and identical(@kinds, earlier.kinds)
    and @recount == earlier.recount
}

spec fn Repairs.has_added(self, earlier: Repairs, bar: (Symbol, Moment), repair: Repair) -> Bool {
  is_combined(@by_bar.get(bar), earlier.by_bar.get(bar), repair) and every other: (Symbol, Moment) {
    other == bar or @by_bar.get(other) == earlier.by_bar.get(other)
  }
}

// Whether `both` does the work of `earlier` and then `later`.
spec fn is_combined(both: Repair?, earlier: Repair?, later: Repair) -> Bool {
  match (earlier, later) {
    (none, _) => both == later
    (some(:merge(a)), :merge(b)) =>
      both is some(:merge(sum)) and sum.total() == a.total().plus(b.total())
    else => both is some(:rebuild)
  }
}

proof fn empty_charts_are_right(charts: Charts) {
  require every key: BarKey { charts.bars.row(key) is none }
  require every key: TradeKey { charts.trades.row(key) is none }

  claim charts.has_right_bars()

  prove every length: Length, symbol: Symbol, start: Moment {
    charts.is_right_after(length, symbol, start, none)
  } by {
    end = start + length.duration
    if shorter_than(length) is some(shorter) {
      no_bars_add_nothing(charts.bars, shorter.key(), symbol, start, start, end)
    }
  }
}

// One trade's row has changed, and the repair is a rebuild unless that trade is new.
spec fn Charts.has_one_edit(self, earlier: Charts, key: TradeKey, repair: Repair) -> Bool {
  @differs_only_in_trades(earlier)
    and @trades.differs_only_at(earlier.trades, key)
    and match repair {
      :merge(addition) => earlier.trades.row(key) is none
        and @trades.row(key) is some(terms)
        and describes(addition, [sale_of(key, terms, @kinds)])
      :rebuild => true
    }
}

proof fn a_trade_touches_one_minute(
  before: Charts,
  after: Charts,
  key: TradeKey,
  repair: Repair,
  planned: Repairs,
  both: Repairs,
) {
  require after.has_one_edit(before, key, repair)
  require both.has_added(planned, (key.0, Length.minute.start_of(key.1)), repair)
  require before.needs_only(:minute, planned)

  claim after.needs_only(:minute, both)

  prove every length: Length, symbol: Symbol, start: Moment {
    after.is_right_after(length, symbol, start, both.for_bar(:minute, length, symbol, start))
  } by {
    earlier = planned.for_bar(:minute, length, symbol, start)
    prove before.is_right_after(length, symbol, start, earlier)
    if length is :minute {
      a_minute_stays_right(
        before,
        after,
        key,
        repair,
        symbol,
        start,
        earlier,
        both.by_bar.get((symbol, start)),
      )
    }
  }
}

proof fn a_minute_stays_right(
  before: Charts,
  after: Charts,
  key: TradeKey,
  repair: Repair,
  symbol: Symbol,
  start: Moment,
  planned: Repair?,
  both: Repair?,
) {
  require after.has_one_edit(before, key, repair)
  require if (symbol, start) == (key.0, Length.minute.start_of(key.1)) {
    is_combined(both, planned, repair)
  } else {
    both == planned
  }

  require before.is_right_after(:minute, symbol, start, planned)

  claim after.is_right_after(:minute, symbol, start, both)

  if not Length.minute.has_period_at(start)
      or both is some(:rebuild)
      or before.awaits_recount(symbol, start) {
    return
  }

  were = sales_in(before.trades, before.kinds, symbol, start, start + 1m)
  are = sales_in(after.trades, after.kinds, symbol, start, start + 1m)
  saved = total_at(before.bars, (Length.minute.key(), symbol, start))
  pending = if planned is some(:merge(earlier)) { earlier.total() } else { Total {} }
  total = saved.plus(pending)
  if key.0 == symbol
      and start <= key.1 < start + 1m
      and repair is :merge(addition)
      and after.trades.row(key) is some(terms) {
    sale = sale_of(key, terms, after.kinds)
    bars.adding_describes_both(total, were, addition.total(), [sale])
    bars.the_order_of_sales_is_ignored(total.plus(addition.total()), were + [sale], are)
    bars.totals_add_in_any_order(saved, pending, addition.total())
  } else {
    bars.the_order_of_sales_is_ignored(total, were, are)
  }
}

// Saving one bar can only change what the bars of the next longer length should be.
proof fn other_lengths_are_unmoved(
  before: Charts,
  after: Charts,
  length: Length,
  symbol: Symbol,
  start: Moment,
  other: Length,
  stock: Symbol,
  time: Moment,
  total: Total,
) {
  require after.differs_only_in_bars(before)
  require after.bars.differs_only_at(before.bars, (length.key(), symbol, start))
  require after.bars.row((length.key(), symbol, start)) is not none
  require longer_than(length) != other and before.should_have(other, stock, time, total)

  claim after.should_have(other, stock, time, total)
}

// The longer bar around a repaired one needs the same repair, and the other longer bars need none.
proof fn a_repair_is_passed_up(
  before: Charts,
  after: Charts,
  length: Length,
  symbol: Symbol,
  start: Moment,
  repair: Repair,
  longer: Length,
  stock: Symbol,
  time: Moment,
  planned: Repair?,
  both: Repair?,
) {
  require longer_than(length) == longer
  require after.bars.differs_only_at(before.bars, (length.key(), symbol, start))
  require if repair is :merge(addition) {
    total_at(after.bars, (length.key(), symbol, start))
      == total_at(before.bars, (length.key(), symbol, start)).plus(addition.total())
  }

  require if (stock, time) == (symbol, longer.start_of(start)) {
    is_combined(both, planned, repair)
  } else {
    both == planned
  }

  require before.is_right_after(longer, stock, time, planned)

  claim after.is_right_after(longer, stock, time, both)

  periods.a_time_has_one_period(longer, start)
  added = if repair is :merge(addition) { addition.total() } else { Total {} }
  key = (length.key(), symbol, start)
  one_bar_changes(
    before.bars,
    after.bars,
    key,
    added,
    length.key(),
    stock,
    time,
    time + longer.duration,
  )
  if planned is some(:merge(earlier)) {
    bars.totals_add_in_any_order(
      total_at(before.bars, (longer.key(), stock, time)),
      earlier.total(),
      added,
    )
  }
}
