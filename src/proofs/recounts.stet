// Why a recount reaches every bar that the old table of kinds counted.
part of charts

// Whether the recount has yet to reach this minute's key.
spec fn Recount.is_before(self, key: BarKey) -> Bool {
  opaque

  match self {
    :not_begun => true
    :after(symbol, start) => (Length.minute.key(), symbol, start) < key
    :done => false
  }
}

// A walk that's narrowed by `after(reached)` keeps every greater key.
proof fn a_walk_resumes_in_order(reached: BarKey, key: BarKey) {
  require reached.0 == key.0 and reached < key

  claim not bar_prefix(reached).follows(key) and not bar_prefix(reached).covers(key)

  prove reached.1.size <= 32 and not reached.1.bytes.has(0)
  prove key.1.size <= 32 and not key.1.bytes.has(0)
}

spec fn Charts.only_rebuilds_saved_minutes(self, repairs: Repairs) -> Bool {
  every symbol: Symbol, start: Moment {
    if repairs.by_bar.get((symbol, start)) is some(repair) {
      repair is :rebuild and @bars.row((Length.minute.key(), symbol, start)) is not none
    }
  }
}

spec fn Charts.leaves_out_no_minute(self, repairs: Repairs, progress: Recount) -> Bool {
  every symbol: Symbol, start: Moment {
    if @awaits_recount(symbol, start) {
      repairs.by_bar.has((symbol, start))
        or progress.is_before((Length.minute.key(), symbol, start))
    }
  }
}

proof fn a_recount_skips_no_minute(before: Charts, after: Charts, repairs: Repairs) {
  require identical(after, Charts { ..before, recount: after.recount })
  require before.has_right_bars() and before.only_rebuilds_saved_minutes(repairs)
  require before.leaves_out_no_minute(repairs, after.recount)

  claim after.needs_only(:minute, repairs)

  prove every length: Length, symbol: Symbol, start: Moment {
    after.is_right_after(length, symbol, start, repairs.for_bar(:minute, length, symbol, start))
  }
}

// A minute with no row won't be recounted, but it has no trades under any table of kinds.
proof fn a_recount_excuses_old_bars(before: Charts, after: Charts) {
  require identical(after.bars, before.bars) and identical(after.trades, before.trades)
  require after.recount is :not_begun or every key: BarKey { after.bars.row(key) is none }
  require before.has_right_bars()

  claim after.has_right_bars()

  prove every length: Length, symbol: Symbol, start: Moment {
    after.is_right_after(length, symbol, start, none)
  } by {
    prove before.is_right_after(length, symbol, start, none)
    has_row = after.bars.row((length.key(), symbol, start)) is not none
    if length is :minute and length.has_period_at(start) and not has_row {
      were = sales_in(before.trades, before.kinds, symbol, start, start + 1m)
      are = sales_in(after.trades, after.kinds, symbol, start, start + 1m)
      prove were.size == 0
      prove every sale: Sale { are.count_of(sale) == 0 } by {
        key = (symbol, sale.tick.time, sale.tick.number)
        if before.trades.row(key) is some(terms) {
          prove were.count_of(sale_of(key, terms, before.kinds)) == 0
        }
      }

      bars.the_order_of_sales_is_ignored(Total {}, [], are)
    }
  }
}
