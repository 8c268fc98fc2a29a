// Asks the server for bars, as a chart does.
import ./lines { at }
import ./server { ask }

// One stock's window. Its times are written as for `at`.
pub data Chart { from: Str, to: Str, symbol: Str = "ACME", has_hours: Bool = false }

pub const chart = Chart { from: "14:00:00", to: "15:00:00" }
pub const day_chart = Chart { from: "00:00:00", to: "09T00:00:00" }
pub const month_chart = Chart { from: "01T00:00:00", to: "2027-02-01T00:00:00Z" }
pub const day_hours = Chart { ..day_chart, has_hours: true }
pub const month_hours = Chart { ..month_chart, has_hours: true }

// These two expect their requests to succeed.
pub fn Chart.bars(self, length: Str) -> List<Text> { bars_in(@ask_bars(length)) }

pub fn Chart.changes(self, length: Str, cursor: Str) -> List<Text> {
  bars_in(@ask_changes(length, cursor))
}

// These two return the whole reply, as it was sent.
pub fn Chart.ask_bars(self, length: Str, connection: Str = "chart") -> List<Text> {
  ask("BARS {@window(length)}{@last_word()}", connection)
}

pub fn Chart.ask_changes(self, length: Str, cursor: Str) -> List<Text> {
  ask("CHANGES {@window(length)} {cursor}{@last_word()}")
}

pub fn Chart.window(self, length: Str) -> Text { "{@symbol} {length} {at(@from)} {at(@to)}" }

fn Chart.last_word(self) -> Str {
  if @has_hours { " HOURS" } else { "" }
}

// Returns a reply's bars. A start in January 2027 is shortened, as in "14:30" for Friday's and
// "11T14:30" for another day's.
pub fn bars_in(reply: [Text]) -> List<Text> {
  expect reply[0].starts_with("OK {reply.size - 1} ")
  reply[1..].map(line => {
    expect line[16..].starts_with(":00Z ")
    day_and_minute = line[..16].strip_prefix("2027-01-") else return line
    "{day_and_minute.trim_prefix("08T")}{line[20..]}"
  })
}

pub fn cursor_in(reply: [Text]) -> Text { reply[0].words().get(2) else panic("there's no cursor") }

pub fn cursor_now() -> Text { cursor_in(chart.ask_bars("1d")) }
