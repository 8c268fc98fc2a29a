// The bars as a chart sees them, each with its mark.
import ./bars { Bar }
import ./charts { SavedBar }
import ./requests { Window }
import ./state { State }
import ./visits { Cursor, Version }

pub data View { start: Moment, bar: Bar, is_incomplete: Bool, changed_in: Version }

// A period with no trades is left out, unless it's incomplete.
pub fn bars(state: State, window: Window) -> List<View> {
  claim are_current(result, state, window) and are_in_order(result)
  claim every start: Moment {
    if window.is_aligned() and window.has_period_at(start) {
      spec view = view_at(state, window, start)
      result.has(view) == (view.bar.trades > 0 or view.is_incomplete)
    }
  }

  every_period(state, window).filter(view => view.bar.trades > 0 or view.is_incomplete)
}

// Includes the periods that have become empty. Returns none if the cursor is from other data.
pub fn changes(state: State, window: Window, since: Cursor) -> List<View>? {
  claim (result is not none) == state.history.includes(since)
  claim if result is some(listed) { are_current(listed, state, window) and are_in_order(listed) }

  // Whatever looks different from when the cursor was given is listed.
  claim every earlier: State, start: Moment {
    if result is some(listed)
        and state.follows(earlier)
        and since == earlier.history.now
        and window.is_aligned()
        and window.has_period_at(start) {
      spec was = view_at(earlier, window, start)
      spec now = view_at(state, window, start)
      listed.has(now) or (now.bar == was.bar and now.is_incomplete == was.is_incomplete)
    }
  }

  if not state.history.includes(since) { return none }
  every_period(state, window).filter(view => view.changed_in > since.version)
}

fn every_period(state: State, window: Window) -> List<View> {
  claim are_current(result, state, window) and are_in_order(result)
  claim every start: Moment {
    if window.is_aligned() and window.has_period_at(start) {
      result.has(view_at(state, window, start))
    }
  }

  starts = window.starts()
  marks = state.marks.of_periods(window.length, starts)
  found = Map.of_pairs(state.charts.between(window.symbol, window.length, window.from, window.to))
  List.filled_by(starts.size, index => {
    saved = found.get(starts[index]) else SavedBar {}
    View {
      start: starts[index],
      bar: saved.bar,
      is_incomplete: marks[index].losses > 0 or saved.bar.flagged_trades > 0,
      changed_in: max(saved.changed_in, marks[index].changed_in),
    }
  })
}

// ## What's proved

pub spec fn view_at(state: State, window: Window, start: Moment) -> View {
  saved = state.charts.saved(window.length, window.symbol, start)
  mark = state.marks.at(window.length, start)
  View {
    start,
    bar: saved.bar,
    is_incomplete: mark.losses > 0 or saved.bar.flagged_trades > 0,
    changed_in: max(saved.changed_in, mark.changed_in),
  }
}

// No period is listed twice, which a chart could count twice.
spec fn are_in_order(listed: [View]) -> Bool { listed.strictly_sorted((a, b) => a.start < b.start) }

// Each is one of the window's periods, with the bar and the mark that are saved for it.
spec fn are_current(listed: [View], state: State, window: Window) -> Bool {
  not window.is_aligned() or every view in listed {
    window.has_period_at(view.start) and view == view_at(state, window, view.start)
  }
}
