// The bars that a chart sees with HOURS. None of them is saved. Each is added up from plain bars as
// it's asked for, so a new calendar applies to every trade at once.
import ./calendar { Calendar }
import ./charts { Charts, SavedBar }
import ./periods { Length }
import ./requests { HoursWindow, Refusal }
import ./state { State }
import ./trades { Symbol }
import ./views { View }
import ./visits { Cursor }

// A period with no trades is left out, unless it's incomplete.
pub fn bars(state: State, calendar: Calendar, window: HoursWindow) -> List<View> fails Refusal {
  every_period(state, calendar, window).filter(view => view.bar.trades > 0 or view.is_incomplete)
}

// Includes the periods that have become empty. Returns none if the cursor is from other data, or
// from before the calendar last changed.
pub fn changes(state: State, calendar: Calendar, window: HoursWindow, since: Cursor) -> List<View>?
    fails Refusal {
  if not state.accepts_with_hours(since) { return none }
  every_period(state, calendar, window).filter(view => view.changed_in > since.version)
}

fn every_period(state: State, calendar: Calendar, window: HoursWindow) -> List<View> fails Refusal {
  window.periods(calendar).map(period => {
    view_of(state, window.symbol, period.start, period.open_minutes(calendar))
  })
}

fn view_of(state: State, symbol: Symbol, start: Moment, minutes: [Moment]) -> View {
  saved = add_up(state.charts, symbol, minutes)
  marks = state.marks.of_periods(:minute, minutes)
  View {
    start,
    bar: saved.bar,
    is_incomplete: marks.any(mark => mark.gaps > 0) or saved.bar.unknown_trades > 0,
    changed_in: max(saved.changed_in, marks.map(mark => mark.changed_in).max() else 0),
  }
}

// Reading every minute's bar would be too slow for years of them. So this reads the fewest plain
// bars that cover exactly these minutes, which for a usual day is about ten.
fn add_up(charts: Charts, symbol: Symbol, minutes: [Moment]) -> SavedBar {
  var sum = SavedBar {}, done = 0
  while done < minutes.size {
    length = longest_at_front(minutes[done..])
    part = charts.get(length, symbol, minutes[done])
    sum = SavedBar {
      bar: sum.bar.merge(part.bar),
      changed_in: max(sum.changed_in, part.changed_in),
    }

    done += length.minute_count()
  }

  sum
}

// Returns the longest length that has a whole period at the front of these minutes.
fn longest_at_front(minutes: [Moment]) -> Length {
  start = minutes[0]
  Length.all.last_where(length => {
    last = minutes.get(length.minute_count() - 1)
    length.start_of(start) == start and last == start + length.duration - 1m
  }) else panic("a calendar's times are on whole minutes")
}
