// The bars that a chart sees with HOURS. None of them is saved. Each is added up as it's asked for,
// from the plain bars in its trading hours and the bars of closing trades in its allowances. So a
// new calendar or allowance applies to every trade at once.
import ./bars { Bar, Sale, Total }
import ./calendar { Calendar }
import ./charts { Charts, SavedBar, a_bar_stands_for_its_minutes }
import ./hours { Minutes, Period }
import ./marks { Marks }
import ./periods { Length, are_minutes }
import ./requests { HoursWindow, Refusal, Window }
import ./state { State }
import ./trades { Symbol }
import ./views { View }
import ./visits { Cursor, Version }

// A period with no trades is left out, unless it's incomplete.
pub fn bars(state: State, calendar: Calendar, window: HoursWindow) -> List<View> fails Refusal {
  claim if succeeds and state.is_valid() {
    every view in result {
      any period in window.periods(calendar) {
        look_of(view) == look_in(state, window.symbol, period, period.minutes(calendar))
      }
    }
  }

  claim if succeeds and state.is_valid() {
    every period in window.periods(calendar) {
      spec look = look_in(state, window.symbol, period, period.minutes(calendar))
      lists(result, look) == (look.total.trades > 0 or look.is_incomplete)
    }
  }

  every_period(state, calendar, window).filter(view => view.bar.trades > 0 or view.is_incomplete)
}

// Includes the periods that have become empty. Returns none if the cursor is from other data, or
// from before the calendar last changed.
pub fn changes(state: State, calendar: Calendar, window: HoursWindow, since: Cursor) -> List<View>?
    fails Refusal {
  claim (succeeds and result is none) == not state.accepts_with_hours(since)
  claim if succeeds and result is some(listed) and state.is_valid() {
    every view in listed {
      any period in window.periods(calendar) {
        look_of(view) == look_in(state, window.symbol, period, period.minutes(calendar))
      }
    }
  }

  // The cursor was given under this calendar, and whatever looks different since then is listed.
  claim every earlier: State {
    if succeeds
        and result is some(listed)
        and state.is_valid()
        and earlier.is_valid()
        and state.follows(earlier)
        and since == earlier.history.now {
      state.calendar_digest == earlier.calendar_digest
        and every period in window.periods(calendar) {
          spec minutes = period.minutes(calendar)
          spec now = look_in(state, window.symbol, period, minutes)
          lists(listed, now) or now == look_in(earlier, window.symbol, period, minutes)
        }
    }
  }

  if not state.accepts_with_hours(since) { return none }
  every_period(state, calendar, window).filter(view => view.changed_in > since.version)
}

fn every_period(state: State, calendar: Calendar, window: HoursWindow) -> List<View> fails Refusal {
  claim if succeeds {
    spec covered = window.periods(calendar)
    result.size == covered.size and every index, period in covered {
      is_right(result[index], state, window.symbol, period, period.minutes(calendar))
    }
  }

  window.periods(calendar).map(period => view_of(state, calendar, window.symbol, period))
}

fn view_of(state: State, calendar: Calendar, symbol: Symbol, period: Period) -> View {
  claim is_right(result, state, symbol, period, period.minutes(calendar))

  minutes = period.minutes(calendar)
  in_hours = part_of(state.charts, state.marks, symbol, minutes.open)
  auction = part_of(state.closings.charts, state.marks, symbol, minutes.allowance)
  bar = in_hours.bar.merge(auction.bar)
  View {
    start: period.start,
    bar,
    // A message that's lost in the allowance may be the official close, so its mark counts too.
    is_incomplete: in_hours.is_marked or auction.is_marked or bar.flagged_trades > 0,
    changed_in: max(in_hours.changed_in, auction.changed_in),
  }
}

// What some minutes add to a period's bar.
data Part { bar: Bar, is_marked: Bool, changed_in: Version }

fn part_of(charts: Charts, marks: Marks, symbol: Symbol, minutes: [Moment]) -> Part {
  proved require are_minutes(minutes)

  claim every shown: Charts {
    if has_same_bars(charts, shown, result.changed_in) {
      result.bar.total() == shown.total_of_minutes(symbol, minutes)
    }
  }

  claim every shown: Marks {
    if has_same_marks(marks, shown, result.changed_in) {
      result.is_marked == has_mark(shown, minutes)
    }
  }

  saved = add_up(charts, symbol, minutes)
  found = marks.of_periods(:minute, minutes)
  Part {
    bar: saved.bar,
    is_marked: found.any(mark => mark.losses > 0),
    changed_in: max(saved.changed_in, found.map(mark => mark.changed_in).max() else 0),
  }
}

// Reading every minute's bar would be too slow for years of them. So this reads the fewest
// bars that cover exactly these minutes, which for a usual day is about ten.
fn add_up(charts: Charts, symbol: Symbol, minutes: [Moment]) -> SavedBar {
  proved require are_minutes(minutes)

  claim every shown: Charts {
    if has_same_bars(charts, shown, result.changed_in) {
      result.bar.total() == shown.total_of_minutes(symbol, minutes)
    }
  }

  var sum = SavedBar {}, done = 0
  while done < minutes.size {
    // The sum is the total of the minutes that are done, whichever bars were read for them.
    invariant every shown: Charts {
      if has_same_bars(charts, shown, sum.changed_in) {
        sum.bar.total() == shown.total_of_minutes(symbol, minutes[..done])
      }
    }

    length = longest_at_front(minutes[done..])
    part = charts.get(length, symbol, minutes[done])
    spec end = done + length.minute_count()
    prove every shown: Charts {
      if has_same_bars(charts, shown, part.changed_in) {
        shown.total_of_minutes(symbol, minutes[..end])
          == shown.total_of_minutes(symbol, minutes[..done]).plus(part.bar.total())
      }
    } by {
      a_bar_stands_for_its_minutes(shown, length, symbol, minutes, done, end)
    }

    sum = SavedBar {
      bar: sum.bar.merge(part.bar),
      changed_in: max(sum.changed_in, part.changed_in),
    }

    done += length.minute_count()
  }

  sum
}

// Returns the longest length that has a whole period at the front of these minutes.
fn longest_at_front(minutes: [Moment]) -> Length {
  claim 1 <= result.minute_count() <= minutes.size
  claim result.start_of(minutes[0]) == minutes[0]
  claim minutes[result.minute_count() - 1] == minutes[0] + result.duration - 1m

  start = minutes[0]
  Length.all.last_where(length => {
    last = minutes.get(length.minute_count() - 1)
    length.start_of(start) == start and last == start + length.duration - 1m
  }) else panic("a calendar's times are on whole minutes")
}

// ## What's proved

// What a chart sees of a bar.
spec data Look { start: Moment, total: Total, is_incomplete: Bool }

spec fn look_of(view: View) -> Look {
  Look { start: view.start, total: view.bar.total(), is_incomplete: view.is_incomplete }
}

spec fn lists(listed: [View], look: Look) -> Bool {
  any view in listed { look_of(view) == look }
}

// A period's bar is the total of its open minutes' plain bars, and of its allowances' bars of
// closing trades. It's marked if any of those minutes is.
spec fn look_in(state: State, symbol: Symbol, period: Period, minutes: Minutes) -> Look {
  total = state.charts.total_of_minutes(symbol, minutes.open)
    .plus(state.closings.charts.total_of_minutes(symbol, minutes.allowance))
  is_marked = has_mark(state.marks, minutes.open) or has_mark(state.marks, minutes.allowance)
  Look { start: period.start, total, is_incomplete: is_marked or total.flagged_trades > 0 }
}

spec fn has_mark(marks: Marks, minutes: [Moment]) -> Bool {
  any minute in minutes { marks.at(:minute, minute).losses > 0 }
}

// A bar has each trade that's dated in its period's trading hours, and each closing trade that's
// dated in its allowances, once, and no other.
pub proof fn a_bar_has_just_its_hours_and_auctions(
  state: State,
  calendar: Calendar,
  symbol: Symbol,
  period: Period,
) {
  require state.is_valid() and not state.charts.is_recounting()
  require calendar.allowance == 0s
    or (state.closings.is_complete() and not state.closings.charts.is_recounting())

  claim {
    spec minutes = period.minutes(calendar)
    spec sales = state.charts.sales_of_minutes(symbol, minutes.open)
      + state.closings.charts.sales_of_minutes(symbol, minutes.allowance)
    look_in(state, symbol, period, minutes).total.describes(sales) and every sale: Sale {
      spec dated = sale.tick.time
      spec is_closing = state.tape.counted(sale.tick.number)?.kind == "closing"
      sales.count_of(sale) == Int(
        state.counts(symbol, sale)
          and (period.is_open(calendar, dated) or (is_closing and period.allows(calendar, dated)))
      )
    }
  }

  minutes = period.minutes(calendar)
  closing = state.closings.charts
  charts.minutes_have_their_trades(state.charts, symbol, minutes.open)
  if calendar.allowance > 0s {
    charts.minutes_have_their_trades(closing, symbol, minutes.allowance)
  } else {
    prove minutes.allowance.size == 0
    bars.an_empty_bar_has_no_trades()
  }

  bars.adding_describes_both(
    state.charts.total_of_minutes(symbol, minutes.open),
    state.charts.sales_of_minutes(symbol, minutes.open),
    closing.total_of_minutes(symbol, minutes.allowance),
    closing.sales_of_minutes(symbol, minutes.allowance),
  )
  prove every sale: Sale {
    state.charts.sales_of_minutes(symbol, minutes.open).count_of(sale)
      == Int(state.counts(symbol, sale) and period.is_open(calendar, sale.tick.time))
  } by {
    hours.a_time_goes_with_its_minute(calendar, period, sale.tick.time)
  }

  prove every moment: Moment {
    not (period.allows(calendar, moment) and period.is_open(calendar, moment))
  } by {
    hours.a_time_goes_with_its_minute(calendar, period, moment)
  }

  prove every sale: Sale {
    closing.sales_of_minutes(symbol, minutes.allowance).count_of(sale) == Int(
      state.counts(symbol, sale)
        and state.tape.counted(sale.tick.number)?.kind == "closing"
        and period.allows(calendar, sale.tick.time)
    )
  } by {
    hours.a_time_goes_with_its_minute(calendar, period, sale.tick.time)
  }
}

// In an allowance, only a mark or a closing trade can make the bar incomplete.
pub proof fn a_bar_is_incomplete_when_a_minute_is(
  state: State,
  symbol: Symbol,
  period: Period,
  minutes: Minutes,
  plain: Window,
) {
  require state.is_valid() and not state.charts.is_recounting()
  require minutes.allowance.is_empty() or not state.closings.charts.is_recounting()
  require are_minutes(minutes.open) and are_minutes(minutes.allowance)
  require plain.symbol == symbol and plain.length is :minute

  claim look_in(state, symbol, period, minutes).is_incomplete
    == ((any minute in minutes.open { views.view_at(state, plain, minute).is_incomplete })
      or any minute in minutes.allowance {
        state.marks.at(:minute, minute).losses > 0
          or state.closings.charts.saved(:minute, symbol, minute).bar.flagged_trades > 0
      })

  charts.minutes_have_their_trades(state.charts, symbol, minutes.open)
  if not minutes.allowance.is_empty() {
    charts.minutes_have_their_trades(state.closings.charts, symbol, minutes.allowance)
  }
}

// A chart isn't told that a day's last bar is whole while its official close may have been lost.
pub proof fn a_lost_auction_marks_its_bar(
  saved: State,
  calendar: Calendar,
  symbol: Symbol,
  period: Period,
  dated: Moment,
) {
  require saved.is_valid() and saved.reach().is_valid()
  require saved.has_loss_at(dated) and period.allows(calendar, dated)

  claim look_in(saved, symbol, period, period.minutes(calendar)).is_incomplete

  hours.a_time_goes_with_its_minute(calendar, period, dated)
  state.a_period_with_a_loss_is_marked(saved, :minute, dated)
}

// The view is right for this state, and for any earlier one since which it says it hasn't changed.
spec fn is_right(
  view: View,
  state: State,
  symbol: Symbol,
  period: Period,
  minutes: Minutes,
) -> Bool {
  every shown: State {
    if is_as_it_was(state, shown, view.changed_in) {
      look_of(view) == look_in(shown, symbol, period, minutes)
    }
  }
}

// What `state` last changed in this version is the same in `shown`, which is either that state or
// an earlier one that had reached the version.
spec fn is_as_it_was(state: State, shown: State, changed_in: Version) -> Bool {
  shown.is_valid()
    and (identical(shown, state)
      or (state.follows(shown) and changed_in <= shown.history.now.version))
}

// Each bar that last changed in this version, or before it, is the same in `shown`.
spec fn has_same_bars(charts: Charts, shown: Charts, changed_in: Version) -> Bool {
  shown.has_right_bars() and every length: Length, symbol: Symbol, start: Moment {
    spec saved = charts.saved(length, symbol, start)
    saved.changed_in > changed_in or saved == shown.saved(length, symbol, start)
  }
}

spec fn has_same_marks(marks: Marks, shown: Marks, changed_in: Version) -> Bool {
  every start: Moment {
    spec mark = marks.at(:minute, start)
    mark.changed_in > changed_in or mark.looks_like(shown.at(:minute, start))
  }
}
