// The bars as a chart sees them, each with its mark.
import ./bars { Bar }
import ./charts { SavedBar }
import ./requests { Window }
import ./state { State }
import ./visits { Cursor, Version }

pub data View { start: Moment, bar: Bar, is_incomplete: Bool, changed_in: Version }

// A period with no trades is left out, unless it's incomplete.
pub fn bars(state: State, window: Window) -> List<View> {
  every_period(state, window).filter(view => view.bar.trades > 0 or view.is_incomplete)
}

// Includes the periods that have become empty. Returns none if the cursor is from other data.
pub fn changes(state: State, window: Window, since: Cursor) -> List<View>? {
  if not state.history.includes(since) { return none }
  every_period(state, window).filter(view => view.changed_in > since.version)
}

fn every_period(state: State, window: Window) -> List<View> {
  starts = window.starts()
  marks = state.marks.of_periods(window.length, starts)
  found = Map.of_pairs(state.charts.between(window.symbol, window.length, window.from, window.to))
  List.filled_by(starts.size, index => {
    saved = found.get(starts[index]) else SavedBar {}
    View {
      start: starts[index],
      bar: saved.bar,
      is_incomplete: marks[index].gaps > 0 or saved.bar.unknown_trades > 0,
      changed_in: max(saved.changed_in, marks[index].changed_in),
    }
  })
}
