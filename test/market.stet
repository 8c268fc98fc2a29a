// A busy market for the built server, which has two cores. Each trade comes in its own datagram on
// both feeds, while charts ask for bars.
import cores
import io
import net
import random
import settings
import tasks
import time
import unix
import ./harness { Client, open_feed, send, start_server, stop_server }

const midnight = Moment.from_seconds(20_826 * 86_400)
const opening = midnight + 14h + 30m
const saved_minutes = 390
const saved_stocks = 50
const saved_count = saved_minutes * saved_stocks
const calendar_days = 365
const max_lag = 5s
const live_start = opening + 1m * saved_minutes

// What each chart does until the trades stop.
pub type Habit =
  | refetch  // It asks for its day again as soon as it has the reply.
  | follow   // It fetches its day, and then asks for the changes once a second.
  | wander   // It asks nonstop for windows of any cost, and may reconnect each time.

pub data Load {
  name: Literal,
  trades_per_second: Int,
  seconds: Int = 15,
  stocks: Int = saved_stocks,
  charts: Size = 0,
  habit: Habit = :refetch,
}

fn trade_line(number: Int, stock: Int, at: Moment) -> Text {
  "{number} {at} TRADE S{stock} {at} {10 + number % 7} 100 regular\n"
}

fn save_the_day(port: net.Port) {
  var client = Client(port)
  feed = open_feed(port, 1)
  for minute in 0..saved_minutes {
    before = minute * saved_stocks
    lines = List.filled_by(saved_stocks, stock => {
      trade_line(before + stock + 1, stock, opening + 1m * minute)
    })

    send(feed, lines.join(""))
    if minute % 30 == 29 { client.wait_for_status("messages {before + saved_stocks}") }
  }
}

// If this falls behind, it doesn't catch up in a burst, which would be a higher rate.
fn send_trades(port: net.Port, load: Load) {
  feeds = [open_feed(port, 1), open_feed(port, 2)]
  var due = Clock.monotonic()
  interval = 1s / load.trades_per_second
  for index in 0..load.trades_per_second * load.seconds {
    now = Clock.monotonic()
    if now < due { _ = tasks.sleep(due - now) }
    due = max(due, now - 20ms) + interval
    line = trade_line(saved_count + index + 1, index % load.stocks, live_start + interval * index)
    for feed in feeds { send(feed, line) }
  }
}

// Twelve breaks a day, on odd minutes, make a request with HOURS as slow as it gets.
fn calendar_text() -> Text {
  var text = "day,open,close\n"
  for days_ago in reverse 0..calendar_days {
    day = midnight - 24h * days_ago
    for hour in 10..23 {
      text.add("{time.date(day)},{day + 1h * hour + 1m},{day + 1h * hour + 59m}\n")
    }
  }

  text
}

// A chart keeps to one size of request, or the slowest would soon have every chart waiting for one.
fn random_request(edit rng: random.Rng, chart: Int, cursor: Str) -> Text {
  end = midnight + 24h
  (length, reach, hours) = match chart % 8 {
    0 => ("1m", 10_000m, "")
    1 => ("1m", 10_000m, " HOURS")
    2 => ("1d", 24h * calendar_days, " HOURS")
    3 => ("1w", 24h * 7, " HOURS")
    4 => ("5m", 24h, " HOURS")
    5 => ("1h", 24h, "")
    else => ("1m", 24h, "")
  }

  window = "S{rng.below(saved_stocks)} {length} {end - reach} {end}"
  if rng.below(2) == 0 { "BARS {window}{hours}" } else { "CHANGES {window} {cursor}{hours}" }
}

fn draw_chart(port: net.Port, load: Load, index: Int, began: MonotonicTime) {
  var client = Client(port), rng = random.new(u64(index))
  day = "S{index % saved_stocks} 1m {midnight} {midnight + 24h}"
  var request = "BARS {day}", reply_count = 0
  while Clock.monotonic() - began < 1s * load.seconds {
    asked = Clock.monotonic()
    [_, _, cursor, as_of] = client.exchange(request).heading else panic("a heading is wrong")
    reply_count += 1
    lag = live_start + (asked - began) - (time.parse(as_of) else panic("as_of isn't a time"))

    // Until the first new trade is saved, `as_of` is a minute before it.
    if lag > max_lag and asked - began > max_lag {
      Log.line("{load.name}: a reply was {lag} behind the feeds when it was asked for")
      panic("new trades didn't keep appearing")
    }

    match load.habit {
      :refetch => {}
      :follow => {
        request = "CHANGES {day} {cursor}"
        _ = tasks.sleep(asked + 1s - Clock.monotonic())
      }
      :wander => {
        request = random_request(edit rng, index, cursor)
        if index % 8 == 7 { client = Client(port) }
      }
    }
  }

  // A reply that outlasts its time slice waits behind the other slow ones, and wandering charts ask
  // for more of those than can be answered before the trades stop.
  if reply_count < 2 and load.habit is not :wander {
    panic("a chart was kept waiting until the trades had stopped")
  }
}

fn draw_charts(port: net.Port, load: Load) {
  began = Clock.monotonic()
  tasks.each_index(load.charts, index => draw_chart(port, load, index, began))
}

fn check_all_saved(port: net.Port, load: Load) {
  var client = Client(port)
  total = saved_count + load.trades_per_second * load.seconds
  deadline = Clock.monotonic() + 20s
  loop {
    status = client.ask("STATUS")
    if status.has("messages {total}") and status.has("gaps 0") { return }
    if Clock.monotonic() > deadline {
      Log.line("{load.name}: {total} were sent, and STATUS has {status[..3].join(", ")}")
      panic("trades were lost")
    }

    _ = tasks.sleep(50ms)
  }
}

pub fn run(load: Load) {
  port = settings.port("PORT") else panic("PORT isn't set")
  io.save("kinds.csv", "kind,affects\nregular,prices\n")
  io.save("calendar.csv", calendar_text())
  server = start_server(
    port,
    ["--look-back=1m", "--calendar=calendar.csv", "--data={load.name}"],
    cpus: copy unix.Process.cpus().first_items(2),
  )
  save_the_day(port)
  cores.each(2, core => if core == 0 { send_trades(port, load) } else { draw_charts(port, load) })
  check_all_saved(port, load)
  stop_server(server)
}
