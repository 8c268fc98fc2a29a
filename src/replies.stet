// Answers a request from one version of the state. README.md describes the replies.
import ./calendar { Calendar, Row }
import ./gaps { Gap }
import ./hours_views
import ./monitor { Feed, FeedCounts }
import ./requests { Refusal, Request }
import ./state { State }
import ./timestamps { time_text }
import ./trades { Price }
import ./views { View }

const max_listed_gaps = 500

pub fn answer(
  state: State,
  calendar: Calendar,
  counts: [(Feed, FeedCounts)],
  request: Request,
) -> Text fails Refusal {
  match request {
    :bars(window) => bar_listing(state, views.bars(state, window))
    :changes(window, since) => {
      bar_listing(state, views.changes(state, window, since) else fail :stale)
    }
    :hours_bars(window) => bar_listing(state, hours_views.bars(state, calendar, window))
    :hours_changes(window, since) => {
      changed = hours_views.changes(state, calendar, window, since) else fail :stale
      bar_listing(state, changed)
    }
    :calendar(range) => listing(range.rows(calendar).map(row_line))
    :gaps => listing(state.tape.newest_gaps(max_listed_gaps).map(gap_line))
    :status => listing(status_lines(state, calendar, counts))
  }
}

pub fn refuse(refusal: Refusal) -> Text { "ERR {refusal.name}\n" }

fn status_lines(state: State, calendar: Calendar, counts: [(Feed, FeedCounts)]) -> List<Text> {
  var lines: List<Text> = [
    "messages {state.tape.size()}",
    "highest {state.tape.highest_number()}",
    "gaps {state.tape.gap_count()}",
    "conflicts {state.conflicts.number_count()}",
    "recounting {state.is_recounting()}",
  ]

  for (feed, count) in counts {
    lines.push("feed_{feed.name}_messages {count.messages}")
    lines.push("feed_{feed.name}_bad_lines {count.bad_lines}")
  }

  lines.push("calendar_end {calendar.end().map(end => time_text(end)) else "-"}")
  lines
}

fn listing(lines: [Text], heading: Str = "") -> Text {
  var text = "OK {lines.size}{heading}\n"
  for line in lines { text.add("{line}\n") }

  text
}

// The time that the feeds have reached. If both go silent, this is how a chart can tell.
fn as_of(state: State) -> Text { time_text(state.tape.latest?.sent else return "-") }

fn gap_line(gap: Gap) -> Text { "{gap.first()} {gap.last()} {time_text(gap.after.sent)}" }

fn row_line(row: Row) -> Text { "{row.day} {time_text(row.open)} {time_text(row.close)}" }

fn bar_listing(state: State, shown: [View]) -> Text {
  listing(shown.map(bar_line), " {state.history.now.word()} {as_of(state)}")
}

fn bar_line(view: View) -> Text {
  View { start, bar, is_incomplete, .. } = view
  prices = if bar.prices is some(p) {
    [p.first.price, p.high, p.low, p.last.price].map(price_text).join(" ")
  } else {
    "- - - -"
  }

  mark = if is_incomplete { "incomplete" } else { "ok" }
  "{time_text(start)} {prices} {bar.volume} {bar.trades} {mark}"
}

fn price_text(price: Price) -> Text { price.text().without_trailing_zeros() }
