// Answers a request from one version of the state. README.md describes the replies.
import time
import ./bars { Bar }
import ./gaps { Gap }
import ./requests { Request, Window }
import ./state { State }
import ./trades { Price }

const max_listed_gaps = 500

pub fn answer(state: State, request: Request) -> Text {
  match request {
    :bars(window) => listing(bar_lines(state, window), " {as_of(state)}")
    :gaps => listing(state.tape.newest_gaps(max_listed_gaps).map(gap_line))
    :status => listing([
      "messages {state.tape.size()}",
      "highest {state.tape.highest_number()}",
      "gaps {state.tape.gap_count()}",
    ])
  }
}

fn listing(lines: [Text], heading: Str = "") -> Text {
  var text = "OK {lines.size}{heading}\n"
  for line in lines { text.add("{line}\n") }

  text
}

// The time that the feeds have reached. If both go silent, this is how a chart can tell.
fn as_of(state: State) -> Text { time_text(state.tape.latest?.sent else return "-") }

fn gap_line(gap: Gap) -> Text { "{gap.first()} {gap.last()} {time_text(gap.after.sent)}" }

// A period with no trades is listed only if it's incomplete.
fn bar_lines(state: State, window: Window) -> List<Text> {
  starts = window.starts()
  marks = state.marks.of_periods(window.length, starts)
  found = Map.of_pairs(state.charts.between(window.symbol, window.length, window.from, window.to))
  var lines = List<Text>()
  for index, start in starts {
    bar = found.get(start) else Bar {}
    is_incomplete = marks[index].gaps > 0 or bar.unknown_trades > 0
    if bar.trades > 0 or is_incomplete { lines.push(bar_line(start, bar, is_incomplete)) }
  }

  lines
}

fn bar_line(start: Moment, bar: Bar, is_incomplete: Bool) -> Text {
  prices = if bar.prices is some(p) {
    [p.first.price, p.high, p.low, p.last.price].map(price_text).join(" ")
  } else {
    "- - - -"
  }

  mark = if is_incomplete { "incomplete" } else { "ok" }
  "{time_text(start)} {prices} {bar.volume} {bar.trades} {mark}"
}

fn price_text(price: Price) -> Text { price.text().without_trailing_zeros() }

fn time_text(moment: Moment) -> Text { time.format(moment).replace(".000Z", "Z") }
