// Runs the built server on real sockets: two lossy feeds at volume, a kill, the widest request,
// many charts at once, a long chain of corrections, and five years of trading hours, with and
// without the closing auction.
import exec
import io
import net
import settings
import tasks
import time
import ./harness { Client, open_feed, send, stop_server }

const minutes = 10_000  // The most that one request can cover.
const messages_per_minute = 10
const message_count = minutes * messages_per_minute
const messages_per_datagram = 100
const chart_count = 50
const chain_length = 50_000
const first_minute = Moment.from_seconds(20_000 * 86_400)
const trading_weeks = 261
const first_monday = Moment.from_seconds(18_001 * 86_400)

// Each minute has nine trades at $1 to $9. Its last message cancels the $9 trade of the minute
// before, or in the first minute that of the very last, which hasn't been sent yet.
fn message(number: Int) -> Text {
  sent = time.format(first_minute + 6s * (number - 1))
  price = number % messages_per_minute
  if price > 0 {
    return "{number} {sent} TRADE ACME {sent} {price} 100 regular\n"
  }

  "{number} {sent} CANCEL {(number - 1 - messages_per_minute).floor_mod(message_count)}\n"
}

// Each feed loses a different tenth of its datagrams.
fn send_feeds(port: net.Port) {
  var client = Client(port)
  feeds = [open_feed(port, 1), open_feed(port, 2)]
  for index in 0..message_count / messages_per_datagram {
    sent_before = index * messages_per_datagram
    datagram = List.filled_by(messages_per_datagram, i => message(sent_before + i + 1)).join("")
    for side in 0..2 {
      if index % 10 == 3 + side { continue }
      send(feeds[side], datagram)
    }

    // Without a pause, the system's buffer could overflow and lose a datagram on both feeds.
    if index % 10 == 9 {
      client.wait_for_status("messages {sent_before + messages_per_datagram}")
    }
  }
}

fn start_server(port: net.Port, closing_auction: Duration = 0s) -> exec.Child {
  harness.start_server(port, [
    "--calendar=calendar.csv",
    "--look-back=2m",
    "--closing-auction={closing_auction}",
  ])
}

fn check_chart(port: net.Port) {
  var client = Client(port)
  range = "{first_minute} {first_minute + 1m * minutes}"
  bars = client.ask("BARS ACME 1m {range}")
  if bars.size != minutes or not bars.all(bar => bar.ends_with("Z 1 8 1 8 800 8 ok")) {
    panic("the minutes' bars are wrong")
  }

  if client.ask("BARS ACME 1d {range}")[0] != "2024-10-04T00:00:00Z 1 8 1 8 1152000 11520 ok" {
    panic("the first day's bar is wrong")
  }
}

// Reverse order leaves no shortcuts, so the cancellation has to follow every link.
fn check_long_chain(port: net.Port) {
  var client = Client(port)
  feed = open_feed(port, 1)
  at = time.format(first_minute)
  last = message_count + chain_length
  send(feed, "{last} {at} HEARTBEAT\n{last + 1} {at} HEARTBEAT")  // The first is a stray.
  for index in 0..chain_length / messages_per_datagram {
    sent_before = index * messages_per_datagram
    send(
      feed,
      List
        .filled_by(messages_per_datagram, i => {
          number = last - sent_before - i
          body = if number == message_count + 1 { "TRADE" } else { "CORRECT {number - 1}" }
          "{number} {at} {body} BOLT {at} {number} 100 regular\n"
        })
        .join(""),
    )
    if index % 10 == 9 {
      client.wait_for_status("messages {message_count + 1 + sent_before + messages_per_datagram}")
    }
  }

  request = "BARS BOLT 1m {first_minute} {first_minute + 1m}"
  if client.ask(request) != ["2024-10-04T00:00:00Z {last} {last} {last} {last} 100 1 ok"] {
    panic("the chain didn't come to one trade")
  }

  send(feed, "{last + 2} {at} CANCEL {last}")
  client.wait_for_status("highest {last + 2}")
  if not client.ask(request).is_empty() { panic("the chain's trade wasn't canceled") }
}

// Each weekday has two rows. Their odd minutes make a day take many plain bars to cover.
fn trading_rows() -> List<(Moment, Moment)> {
  var rows = List<(Moment, Moment)>()
  for day in 0..trading_weeks * 7 {
    if day % 7 >= 5 { continue }
    midnight = first_monday + 24h * day
    rows.push((midnight + 9h + 31m, midnight + 11h + 59m))
    rows.push((midnight + 13h + 7m, midnight + 15h + 59m))
  }

  rows
}

// One stock trades in each of a day's 320 open minutes, and once more at each close. It also has a
// closing trade in each minute of the hour after a day's last close.
fn send_trading_years(port: net.Port) {
  var client = Client(port)
  feed = open_feed(port, 1)
  var number = message_count + chain_length + 2
  for index, (open, close) in trading_rows() {
    var datagram = "", minute = open
    while minute <= close {
      number += 1
      price = if minute == close { 99 } else { 1 + index % 2 }
      datagram.add("{number} {minute} TRADE YEARS {minute} {price} 100 regular\n")
      minute += 1m
    }

    for late in 0..60 * (index % 2) {
      number += 1
      dated = close + 1m * late
      datagram.add("{number} {dated} TRADE YEARS {dated} 3 100 closing\n")
    }

    send(feed, datagram)
    if index % 6 == 5 { client.wait_for_status("messages {number}") }
  }
}

fn check_trading_years(port: net.Port, prices: Str, trades_per_day: Int) {
  var client = Client(port)
  range = "{first_monday} {first_monday + 24h * 7 * trading_weeks}"
  for (length, days) in [("1d", 1), ("1w", 5)] {
    began = Clock.monotonic()
    bars = client.ask("BARS YEARS {length} {range} HOURS")
    if Clock.monotonic() - began > 1s { panic("five years of bars took over a second") }
    count = trades_per_day * days
    expected = "T09:31:00Z {prices} {100 * count} {count} ok"
    if bars.size * days != trading_weeks * 5 or not bars.all(bar => bar.ends_with(expected)) {
      panic("the bars with HOURS are wrong")
    }
  }

  // This is 31 trading days, and 80 minutes of the next.
  widest = "{first_monday} {first_monday + 24h * 43 + 10h + 51m}"
  if client.ask("BARS YEARS 1m {widest} HOURS").size != minutes {
    panic("the widest request with HOURS is wrong")
  }
}

fn main() {
  port = settings.port("PORT") else panic("PORT isn't set")
  io.save("kinds.csv", "kind,affects\nregular,prices\nclosing,prices\n")
  rows = trading_rows().map(((open, close)) => "{time.date(open)},{open},{close}\n")
  io.save("calendar.csv", "day,open,close\n{rows.join("")}")
  first_run = start_server(port)
  send_feeds(port)
  _ = exec.stop(first_run, :kill, 10s)

  second_run = start_server(port)
  tasks.each_index(chart_count, _ => check_chart(port))
  check_long_chain(port)
  send_trading_years(port)
  check_trading_years(port, "1 2 1 2", 320)
  stop_server(second_run)

  // This allowance takes the most bars to cover.
  third_run = start_server(port, closing_auction: 59m)
  check_trading_years(port, "1 3 1 3", 320 + 59)
  stop_server(third_run)
}
