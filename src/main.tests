// A scene runs the real main on a simulated network, disk and clock. These are the scenes of
// trades, cancellations and corrections. src/scenes has a file for each other feature, and the
// helpers.
import random
import server/scenarios { wait }
import ./trades { Dollars }
import ./scenes/helpers/charts { Chart, chart, cursor_now }
import ./scenes/helpers/lines { at, cancel, correct, heartbeat, trade }
import ./scenes/helpers/server { arguments, ask, feed, restart, with_server }

with scenarios

// ## Trades

test "trades from both feeds make bars at every length" {
  with_server(() => {
    expect chart.ask_bars("1m") == ["OK 0 {cursor_now()} -"]
    feed("A", [trade(1, "14:30:05", 10), trade(2, "14:30:40", 12), trade(3, "14:31:00", 9)])
    feed("B", [trade(3, "14:31:00", 9), trade(4, "14:35:00", 99, "odd_lot")])
    expect chart.bars("1m")
      == ["14:30 10 12 10 12 200 2 ok", "14:31 9 9 9 9 100 1 ok", "14:35 - - - - 100 1 ok"]
    expect chart.bars("5m") == ["14:30 10 12 9 9 300 3 ok", "14:35 - - - - 100 1 ok"]
    expect chart.bars("15m") == ["14:30 10 12 9 9 400 4 ok"]
    expect chart.bars("1h") == ["14:00 10 12 9 9 400 4 ok"]
    expect chart.bars("1d") == ["00:00 10 12 9 9 400 4 ok"]
  })
}

test "a trade that's reported late goes in the bar of its own time" {
  with_server(() => {
    feed("A", [trade(1, "14:30:05", 10)])
    feed("A", [trade(2, "14:50:00", 10.25, dated: "14:30:01", shares: 5)])
    expect chart.bars("1m") == ["14:30 10.25 10.25 10 10 105 2 ok"]
    expect chart.ask_bars("1m")[0].ends_with(at("14:50:00"))
  })
}

// ## Cancellations and corrections

test "a canceled trade leaves no trace, in whichever order the messages arrive" {
  lines = [trade(1, "14:30:05", 10), trade(2, "14:30:06", 99), cancel(3, "14:32:00", 2)]
  order = each([0, 1, 2], [0, 2, 1], [1, 0, 2], [1, 2, 0], [2, 0, 1], [2, 1, 0])
  with_server(() => {
    for index in order { feed("A", [lines[index]]) }

    expect chart.bars("1m") == ["14:30 10 10 10 10 100 1 ok"]
    expect chart.bars("1d") == ["00:00 10 10 10 10 100 1 ok"]
  })
}

test "a repaired hour keeps its other quarters, and a repaired day its other hours" {
  with_server(() => {
    feed("A", [
      trade(1, "00:00:00", 7),
      trade(2, "14:00:00", 10),
      trade(3, "14:20:00", 99),
      trade(4, "14:59:59.999999", 12),
      trade(5, "15:00:00", 20),
      trade(6, "23:59:59.999999", 8),
    ])
    feed("A", [cancel(7, "23:59:59.999999", 3)])
    expect chart.bars("1h") == ["14:00 10 12 10 12 200 2 ok"]
    expect chart.bars("1d") == ["00:00 7 20 7 8 500 5 ok"]
  })
}

test "a cancellation is final, and a bar whose only trade is canceled goes away" {
  with_server(() => {
    feed("A", [trade(1, "14:30:05", 10)])
    feed("A", [cancel(2, "14:31:00", 1)])
    feed("B", [trade(1, "14:30:05", 10), correct(3, "14:50:00", 1, 11, dated: "14:30:05")])
    expect chart.bars("1m") == []
    expect chart.bars("1d") == []
  })
}

test "the last correction that was sent wins, and can move a trade to another bar or stock" {
  with_server(() => {
    feed("A", [trade(1, "14:30:05", 10), trade(2, "14:30:06", 99)])
    feed("A", [correct(4, "14:50:00", 2, 12, dated: "14:36:00")])
    feed("B", [correct(3, "14:50:00", 2, 50, dated: "14:30:06")])
    expect chart.bars("5m") == ["14:30 10 10 10 10 100 1 ok", "14:35 12 12 12 12 100 1 ok"]
    expect chart.bars("1h") == ["14:00 10 12 10 12 200 2 ok"]

    feed("A", [correct(5, "14:50:00", 1, 10, dated: "14:30:05", symbol: "BOLT")])
    expect chart.bars("1h") == ["14:00 12 12 12 12 100 1 ok"]
    expect Chart { ..chart, symbol: "BOLT" }.bars("1h") == ["14:00 10 10 10 10 100 1 ok"]
  })
}

test "a correction of a correction is about the same trade, in whichever order they arrive" {
  lines = [
    trade(1, "14:30:05", 10),
    correct(2, "14:30:06", 1, 99, dated: "14:30:05"),
    correct(3, "14:30:07", 2, 11, dated: "14:30:05"),
  ]
  order = each([0, 1, 2], [0, 2, 1], [1, 0, 2], [1, 2, 0], [2, 0, 1], [2, 1, 0])
  with_server(look_back: "1m", () => {
    for index in order { feed("A", [lines[index]]) }

    expect chart.bars("1m") == ["14:30 11 11 11 11 100 1 ok"]
  })
}

test "a chain of 5,000 corrections comes to one trade, sent in order, in reverse or shuffled" {
  set_time_limit(120s)
  var lines = List.filled_by(4_999, index => {
    correct(index + 2, "14:30:06", index + 1, Dollars(1) * (index + 2), dated: "14:30:05")
  })

  var rng = random.new(1)
  match each("in order", "reversed", "shuffled") {
    "reversed" => lines.reverse()
    "shuffled" => rng.shuffle(edit lines)
    else => {}
  }

  with_server(look_back: "1m", () => {
    feed("A", [trade(1, "14:30:05", 10)])
    for datagram in lines.chunks(100) { feed("A", datagram, pause: 100ms) }

    wait(1s)
    expect chart.bars("1m") == ["14:30 5000 5000 5000 5000 100 1 ok"]
  })
}

test "canceling a correction cancels its trade, once that correction has arrived" {
  with_server(look_back: "1m", () => {
    feed("A", [trade(1, "14:30:05", 10), cancel(3, "14:30:07", 2)])
    expect chart.bars("1m")
      == ["14:29 - - - - 0 0 incomplete", "14:30 10 10 10 10 100 1 incomplete"]

    cursor = cursor_now()
    feed("A", [correct(2, "14:30:06", 1, 99, dated: "14:30:05")])
    expect chart.bars("1m") == []
    expect chart.changes("1m", cursor) == ["14:29 - - - - 0 0 ok", "14:30 - - - - 0 0 ok"]
  })
}

// ## Times and prices

test "times keep their microseconds when they're saved" {
  with_server(look_back: "1500us", () => {
    feed("A", [trade(1, "14:30:00.000002", 10), trade(2, "14:30:00.000001", 11)])
    feed("A", [trade(3, "14:30:59.999998", 12), trade(4, "14:30:59.999999", 13)])
    restart()
    feed("A", [cancel(5, "14:31:00.000001", 4)])
    expect chart.bars("1m") == ["14:30 11 12 10 12 300 3 ok"]
  })
}

test "the earliest and latest times, and the largest values, are saved like any others" {
  first = "0000-01-01T00:00:00Z"
  last = "9999-12-31T23:59:59.999999Z"
  with_server(() => {
    longest = "99999999h"
    restart(arguments(look_back: each("0s", longest)) + ["--look-ahead", each("0s", longest)])
    feed("A", [
      trade(2, first, 1000000000, dated: last, shares: 1000000000),
      heartbeat(999999999999999999, last),
      trade(1000000000000000000, last, 0.0001, dated: first, shares: 1),
    ])
    restart()
    expect Chart { from: "9999-12-31T00:00:00Z", to: last }.bars("1d") == [
      "9999-12-31T00:00:00Z 1000000000 1000000000 1000000000 1000000000 1000000000 1 incomplete",
    ]
    expect Chart { from: first, to: "0000-01-01T00:01:00Z" }.bars("1m")
      == ["{first} 0.0001 0.0001 0.0001 0.0001 1 1 incomplete"]
    expect chart.bars("1h") == ["14:00 - - - - 0 0 incomplete"]
  })
}

test "a price may have an exponent, a plus sign or no whole part" {
  with_server(() => {
    feed("A", [
      trade(1, "14:30:00", 10).replace(" 10 ", " 1e3 "),
      trade(2, "14:30:01", 10).replace(" 10 ", " +1 "),
      trade(3, "14:30:02", 10).replace(" 10 ", " .5 "),
    ])
    expect chart.bars("1m") == ["14:30 1000 1000 0.5 0.5 300 3 ok"]
  })
}

test "a leap second counts in the next day, if it ends June or December, and is otherwise a bad line" {
  (leap_second, bars) = each<(Str, List<Text>)>(
    ("2026-12-31T23:59:60Z", ["01T00:00 10 10 10 10 100 1 ok"]),
    ("2027-06-30T23:59:60Z", ["2027-07-01T00:00:00Z 10 10 10 10 100 1 ok"]),
    ("2027-01-08T23:59:60Z", []),
    ("2027-01-31T23:59:60Z", []),
  )
  with_server(() => {
    feed("A", [trade(1, leap_second, 10)])
    expect Chart { from: "2026-12-01T00:00:00Z", to: "2027-08-01T00:00:00Z" }.bars("1d") == bars
    expect ask("STATUS").has("feed_a_bad_lines {1 - bars.size}")
  })
}
