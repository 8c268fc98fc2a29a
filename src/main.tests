// These tests run the real main on a simulated network, disk and clock.
import random
import tasks
import time
import server/scenarios {
  becomes_true, checkpoint, power_loss, set_disk_fault, start, wait, write_file,
}
import ./messages { Message }
import ./model { Model, Shown }
import ./random_feeds { midnight, random_batches, skewed_feed, wild_feed, windows_near_trades }
import ./trades { Dollars, Price }
import ./scenes/helpers/charts {
  Chart, bars_in, chart, cursor_in, cursor_now, day_chart, day_hours, month_chart, month_hours,
}
import ./scenes/helpers/lines { at, cancel, correct, heartbeat, message_line, trade }
import ./scenes/helpers/server {
  arguments, ask, auction_kinds, feed, friday, kinds_csv, monday, restart, restart_with_calendar,
  thursday, with_old_data, with_server, write_calendar,
}

with scenarios

test "trades from both feeds make bars at every length" {
  with_server(() => {
    expect chart.ask_bars("1m") == ["OK 0 {cursor_now()} -"]
    feed("A", [trade(1, "14:30:05", 10), trade(2, "14:30:40", 12), trade(3, "14:31:00", 9)])
    feed("B", [trade(3, "14:31:00", 9), trade(4, "14:35:00", 99, "odd_lot")])
    expect chart.bars("1m")
      == ["14:30 10 12 10 12 200 2 ok", "14:31 9 9 9 9 100 1 ok", "14:35 - - - - 100 1 ok"]
    expect chart.bars("5m") == ["14:30 10 12 9 9 300 3 ok", "14:35 - - - - 100 1 ok"]
    expect chart.bars("15m") == ["14:30 10 12 9 9 400 4 ok"]
    expect chart.bars("1h") == ["14:00 10 12 9 9 400 4 ok"]
    expect chart.bars("1d") == ["00:00 10 12 9 9 400 4 ok"]
  })
}

test "a trade that's reported late goes in the bar of its own time" {
  with_server(() => {
    feed("A", [trade(1, "14:30:05", 10)])
    feed("A", [trade(2, "14:50:00", 10.25, dated: "14:30:01", shares: 5)])
    expect chart.bars("1m") == ["14:30 10.25 10.25 10 10 105 2 ok"]
    expect chart.ask_bars("1m")[0].ends_with(at("14:50:00"))
  })
}

test "a canceled trade leaves no trace, in whichever order the messages arrive" {
  lines = [trade(1, "14:30:05", 10), trade(2, "14:30:06", 99), cancel(3, "14:32:00", 2)]
  order = each([0, 1, 2], [0, 2, 1], [1, 0, 2], [1, 2, 0], [2, 0, 1], [2, 1, 0])
  with_server(() => {
    for index in order { feed("A", [lines[index]]) }

    expect chart.bars("1m") == ["14:30 10 10 10 10 100 1 ok"]
    expect chart.bars("1d") == ["00:00 10 10 10 10 100 1 ok"]
  })
}

test "a repaired hour keeps its other quarters, and a repaired day its other hours" {
  with_server(() => {
    feed("A", [
      trade(1, "00:00:00", 7),
      trade(2, "14:00:00", 10),
      trade(3, "14:20:00", 99),
      trade(4, "14:59:59.999999", 12),
      trade(5, "15:00:00", 20),
      trade(6, "23:59:59.999999", 8),
    ])
    feed("A", [cancel(7, "23:59:59.999999", 3)])
    expect chart.bars("1h") == ["14:00 10 12 10 12 200 2 ok"]
    expect chart.bars("1d") == ["00:00 7 20 7 8 500 5 ok"]
  })
}

test "a cancellation is final, and a bar whose only trade is canceled goes away" {
  with_server(() => {
    feed("A", [trade(1, "14:30:05", 10)])
    feed("A", [cancel(2, "14:31:00", 1)])
    feed("B", [trade(1, "14:30:05", 10), correct(3, "14:50:00", 1, 11, dated: "14:30:05")])
    expect chart.bars("1m") == []
    expect chart.bars("1d") == []
  })
}

test "the last correction that was sent wins, and can move a trade to another bar or stock" {
  with_server(() => {
    feed("A", [trade(1, "14:30:05", 10), trade(2, "14:30:06", 99)])
    feed("A", [correct(4, "14:50:00", 2, 12, dated: "14:36:00")])
    feed("B", [correct(3, "14:50:00", 2, 50, dated: "14:30:06")])
    expect chart.bars("5m") == ["14:30 10 10 10 10 100 1 ok", "14:35 12 12 12 12 100 1 ok"]
    expect chart.bars("1h") == ["14:00 10 12 10 12 200 2 ok"]

    feed("A", [correct(5, "14:50:00", 1, 10, dated: "14:30:05", symbol: "BOLT")])
    expect chart.bars("1h") == ["14:00 12 12 12 12 100 1 ok"]
    expect Chart { ..chart, symbol: "BOLT" }.bars("1h") == ["14:00 10 10 10 10 100 1 ok"]
  })
}

test "a correction of a correction is about the same trade, in whichever order they arrive" {
  lines = [
    trade(1, "14:30:05", 10),
    correct(2, "14:30:06", 1, 99, dated: "14:30:05"),
    correct(3, "14:30:07", 2, 11, dated: "14:30:05"),
  ]
  order = each([0, 1, 2], [0, 2, 1], [1, 0, 2], [1, 2, 0], [2, 0, 1], [2, 1, 0])
  with_server(look_back: "1m", () => {
    for index in order { feed("A", [lines[index]]) }

    expect chart.bars("1m") == ["14:30 11 11 11 11 100 1 ok"]
  })
}

test "a chain of 5,000 corrections comes to one trade, sent in order, in reverse or shuffled" {
  set_time_limit(120s)
  var lines = List.filled_by(4_999, index => {
    correct(index + 2, "14:30:06", index + 1, Dollars(1) * (index + 2), dated: "14:30:05")
  })

  var rng = random.new(1)
  match each("in order", "reversed", "shuffled") {
    "reversed" => lines.reverse()
    "shuffled" => rng.shuffle(edit lines)
    else => {}
  }

  with_server(look_back: "1m", () => {
    feed("A", [trade(1, "14:30:05", 10)])
    for datagram in lines.chunks(100) { feed("A", datagram, pause: 100ms) }

    wait(1s)
    expect chart.bars("1m") == ["14:30 5000 5000 5000 5000 100 1 ok"]
  })
}

test "canceling a correction cancels its trade, once that correction has arrived" {
  with_server(look_back: "1m", () => {
    feed("A", [trade(1, "14:30:05", 10), cancel(3, "14:30:07", 2)])
    expect chart.bars("1m")
      == ["14:29 - - - - 0 0 incomplete", "14:30 10 10 10 10 100 1 incomplete"]

    cursor = cursor_now()
    feed("A", [correct(2, "14:30:06", 1, 99, dated: "14:30:05")])
    expect chart.bars("1m") == []
    expect chart.changes("1m", cursor) == ["14:29 - - - - 0 0 ok", "14:30 - - - - 0 0 ok"]
  })
}

test "times keep their microseconds when they're saved" {
  with_server(look_back: "1500us", () => {
    feed("A", [trade(1, "14:30:00.000002", 10), trade(2, "14:30:00.000001", 11)])
    feed("A", [trade(3, "14:30:59.999998", 12), trade(4, "14:30:59.999999", 13)])
    restart()
    feed("A", [cancel(5, "14:31:00.000001", 4)])
    expect chart.bars("1m") == ["14:30 11 12 10 12 300 3 ok"]
  })
}

test "the earliest and latest times, and the largest values, are saved like any others" {
  first = "0000-01-01T00:00:00Z"
  last = "9999-12-31T23:59:59.999999Z"
  with_server(() => {
    longest = "99999999h"
    restart(arguments(look_back: each("0s", longest)) + ["--look-ahead", each("0s", longest)])
    feed("A", [
      trade(2, first, 1000000000, dated: last, shares: 1000000000),
      heartbeat(999999999999999999, last),
      trade(1000000000000000000, last, 0.0001, dated: first, shares: 1),
    ])
    restart()
    expect Chart { from: "9999-12-31T00:00:00Z", to: last }.bars("1d") == [
      "9999-12-31T00:00:00Z 1000000000 1000000000 1000000000 1000000000 1000000000 1 incomplete",
    ]
    expect Chart { from: first, to: "0000-01-01T00:01:00Z" }.bars("1m")
      == ["{first} 0.0001 0.0001 0.0001 0.0001 1 1 incomplete"]
    expect chart.bars("1h") == ["14:00 - - - - 0 0 incomplete"]
  })
}

// The last build that had no chains or look-ahead saved this, with `--look-back 1m`. It has a trade
// that was corrected twice at 14:30, one whose correction was canceled at 14:35, and a gap that
// ends at 14:40:59.999.
const format_1 = embed "../test/old-data/format-1/"

test "an earlier build's data opens, and its bars and marks are repaired" {
  with_old_data(format_1, "kind,affects\nregular,prices\n", () => {
    restart(arguments(look_back: "1m"))
    expect becomes_true(10s, () => ask("STATUS").has("recounting false"))
    expect chart.bars("1m") == [
      "14:30 11 11 11 11 100 1 ok",
      "14:39 - - - - 0 0 incomplete",
      "14:40 - - - - 0 0 incomplete",
      "14:41 - - - - 0 0 incomplete",
    ]
  })
}

test "new data isn't said to be recounting" {
  with_server(() => {
    set_disk_fault(:slow(200ms))  // Otherwise a recount would end before `start` returns.
    restart(arguments() + ["--data=elsewhere"])
    expect ask("STATUS").has("recounting false")
  })
}

// ## Trading hours

// Three New York days, with trades before, during and after Friday's hours.
fn with_new_york(scenario: fn()) {
  with_server(() => {
    restart_with_calendar([thursday, friday, monday])
    feed("A", [
      trade(1, "07T15:00:00", 98),
      trade(2, "08T13:00:00", 95),
      trade(3, "08T14:30:00", 100),
      trade(4, "08T15:29:59", 104),
      trade(5, "08T20:59:59.999999", 102),
      trade(6, "08T21:00:00", 90),
      trade(7, "09T00:30:00", 91),
      trade(8, "11T14:30:00", 103),
    ])
    scenario()
  })
}

test "days and weeks with HOURS count only the trades in trading hours" {
  with_new_york(() => {
    expect month_hours.bars("1d") == [
      "07T14:30 98 98 98 98 100 1 ok",
      "14:30 100 104 100 102 300 3 ok",
      "11T14:30 103 103 103 103 100 1 ok",
    ]
    expect month_hours.bars("1w")
      == ["07T14:30 98 104 98 102 400 4 ok", "11T14:30 103 103 103 103 100 1 ok"]
    expect month_chart.bars("1d")[1] == "00:00 95 104 90 90 500 5 ok"
    expect month_chart.ask_bars("1w") == ["ERR length"]
  })
}

test "a request with HOURS covers whole periods, and closed time doesn't count toward its limit" {
  with_new_york(() => {
    expect Chart { from: "15:00:00", to: "20:31:00", has_hours: true }.bars("1h")
      == ["14:30 100 104 100 104 200 2 ok", "20:30 102 102 102 102 100 1 ok"]
    expect Chart { from: "21:00:00", to: "11T14:30:00", has_hours: true }.ask_bars("1d")
      == ["OK 0 {cursor_now()} 2027-01-11T14:30:00Z"]
    expect month_hours.bars("1m").size == 5
    expect month_chart.ask_bars("1m") == ["ERR range"]
    expect Chart { from: "11T21:00:00", to: "31T00:00:00", has_hours: true }.ask_bars("1d")
      == ["ERR calendar"]
  })
}

test "a day may open on the day before in UTC, and each row's periods run from its own open" {
  with_server(() => {
    restart_with_calendar([
      "2027-01-08,2027-01-08T10:00:00+11:00,2027-01-08T16:00:00+11:00",
      "2027-01-11,2027-01-11T10:00:00+11:00,2027-01-11T12:00:00+11:00",
      "2027-01-11,2027-01-11T13:07:00+11:00,2027-01-11T16:00:00+11:00",
    ])
    feed("A", [
      trade(1, "08T04:00:00", 19),
      trade(2, "10T23:10:00", 20),
      trade(3, "11T01:30:00", 50),
      trade(4, "11T02:13:00", 21),
    ])
    for length in ["1d", "1w"] {
      expect month_hours.bars(length)
        == ["07T23:00 19 19 19 19 100 1 ok", "10T23:00 20 21 20 21 200 2 ok"]
    }

    expect month_hours.bars("5m").last() == "11T02:12 21 21 21 21 100 1 ok"
  })
}

test "a chart is told when a correction moves a trade out of hours, and not of one outside them" {
  with_new_york(() => {
    cursor = cursor_now()
    feed("A", [correct(9, "11T14:31:00", 5, 102, dated: "21:00:30")])
    expect month_hours.changes("1h", cursor) == ["20:30 - - - - 0 0 ok"]
    expect month_hours.changes("1d", cursor) == ["14:30 100 104 100 104 200 2 ok"]

    later = cursor_now()
    feed("A", [trade(10, "11T14:29:59.999999", 1), trade(11, "11T21:00:00", 1)])
    for length in ["1m", "1h", "1d", "1w"] { expect month_hours.changes(length, later) == [] }
  })
}

test "a gap that stays outside trading hours marks no bar with HOURS" {
  with_new_york(() => {
    feed("A", [heartbeat(9, "11T21:01:00"), heartbeat(11, "11T22:00:00")])
    expect month_hours.bars("1d")[2] == "11T14:30 103 103 103 103 100 1 ok"
    expect month_chart.bars("1d").last() == "11T00:00 103 103 103 103 100 1 incomplete"
  })
}

test "a gap that reaches the last open minute marks its bars with HOURS, until it's filled" {
  with_new_york(() => {
    feed("A", [heartbeat(9, "11T21:00:59"), heartbeat(11, "11T22:00:00")])
    opening = "11T14:30 103 103 103 103 100 1"
    closing = "11T20:30 - - - - 0 0"
    expect month_hours.bars("1d").last() == "{opening} incomplete"
    expect month_hours.bars("1w").last() == "{opening} incomplete"
    expect month_hours.bars("1h")[3..] == ["{opening} ok", "{closing} incomplete"]

    cursor = cursor_now()
    feed("B", [heartbeat(10, "11T21:30:00")])
    expect month_hours.changes("1d", cursor) == ["{opening} ok"]
    expect month_hours.changes("1w", cursor) == ["{opening} ok"]
    expect month_hours.changes("1h", cursor) == ["{closing} ok"]
  })
}

test "a new calendar applies at once, and makes earlier cursors stale only with HOURS" {
  with_new_york(() => {
    cursor = cursor_now()
    plain = month_chart.bars("1d")
    restart_with_calendar([
      "2027-01-07,2027-01-07T14:30:00Z,2027-01-07T21:00:00Z",
      "2027-01-08,2027-01-08T14:30:00Z,2027-01-08T21:00:00Z",
      "2027-01-11,2027-01-11T14:30:00Z,2027-01-11T21:00:00Z",
    ])
    expect month_hours.changes("1d", cursor) == []

    restart_with_calendar([thursday, friday.replace("16:00", "13:00"), monday])
    expect month_hours.bars("1d")[1] == "14:30 100 104 100 104 200 2 ok"
    expect month_hours.ask_changes("1d", cursor) == ["ERR stale"]
    expect month_chart.changes("1d", cursor) == []
    expect month_chart.bars("1d") == plain
    expect month_hours.changes("1d", cursor_in(month_hours.ask_bars("1d"))) == []

    restart(arguments(look_back: "1m"))
    newest = cursor_in(month_chart.ask_bars("1d"))
    expect month_hours.ask_bars("1d") == ["ERR calendar"]
    expect month_hours.ask_changes("1d", newest) == ["ERR calendar"]
    expect month_hours.ask_changes("1d", cursor) == ["ERR stale"]
    expect ask("CALENDAR {at("00:00:00")} {at("23:00:00")}") == ["ERR calendar"]
    expect ask("STATUS").has("calendar_end -")

    restart_with_calendar([thursday, friday, monday])
    for earlier in [cursor, newest] {
      expect month_hours.ask_changes("1d", earlier) == ["ERR stale"]
      expect month_chart.changes("1d", earlier) == []
    }
  })
}

test "while a correction moves a trade between two hours, charts with HOURS count it once" {
  with_new_york(() => {
    line = correct(9, "11T14:31:00", 5, 102, dated: "15:00:00")
    (_, replies) = simulate(
      only: [],
      () => tasks.all(
        () => tasks.map(["A", "B"], name => feed(name, [line])),
        () => tasks.map(["one", "two"], name => month_hours.ask_bars("1d", name)),
      ),
    )

    before = "14:30 100 104 100 102 300 3 ok"
    after = "14:30 100 104 100 104 300 3 ok"
    for reply in replies {
      shown = bars_in(reply)[1]
      news = month_hours.changes("1d", cursor_in(reply))
      expect (shown == before and news == [after]) or (shown == after and news == [])
    }
  })
}

test "whatever fails as a calendar changes, no cursor is accepted under another one" {
  set_time_limit(120s)
  with_new_york(() => {
    cursor = cursor_now()
    early: List<Str> = [thursday, "2027-01-08,2027-01-08T14:30:00Z,2027-01-08T18:00:00Z", monday]
    write_calendar(early)
    reply = simulate(() => {
      start([])
      month_hours.ask_bars("1d", "during")
    })

    is_restored = each(false, true)
    power_loss()
    if is_restored {
      restart_with_calendar([thursday, friday, monday])
    } else {
      restart_with_calendar(early)
    }

    was_shown = reply.size == 4
    if was_shown or not is_restored {
      expect month_hours.ask_changes("1d", cursor) == ["ERR stale"]
    }

    if was_shown {
      news = month_hours.ask_changes("1d", cursor_in(reply))
      expect news.size == 1 and news[0].starts_with(if is_restored { "ERR stale" } else { "OK 0 " })
    }

    expect month_chart.changes("1d", cursor) == []
  })
}

test "a calendar may hold the earliest and latest times" {
  with_server(() => {
    restart_with_calendar([
      "0000-01-01,0000-01-01T00:00:00Z,0000-01-02T00:00:00Z",
      "0000-01-03,0000-01-02T00:00:00Z,0000-01-03T00:00:00Z",
      "9999-12-31,9999-12-31T00:00:00Z,9999-12-31T23:59:00Z",
    ])
    feed("A", [trade(2, "9999-12-31T23:58:59Z", 10)])
    expect Chart { from: "0000-01-01T00:00:00Z", to: "9999-12-31T23:59:59Z", has_hours: true }.bars(
      "1w"
    )
      == [
        "0000-01-01T00:00:00Z - - - - 0 0 incomplete",
        "0000-01-02T00:00:00Z - - - - 0 0 incomplete",
        "9999-12-31T00:00:00Z 10 10 10 10 100 1 incomplete",
      ]
  })
}

test "CALENDAR lists the rows that overlap a range, and STATUS gives the last close" {
  with_new_york(() => {
    expect ask("CALENDAR 2027-01-07T21:00:00Z 2027-01-11T14:31:00Z") == [
      "OK 2",
      "2027-01-08 2027-01-08T14:30:00Z 2027-01-08T21:00:00Z",
      "2027-01-11 2027-01-11T14:30:00Z 2027-01-11T21:00:00Z",
    ]
    expect ask("CALENDAR 2027-01-08T21:00:00Z 2027-01-11T14:30:00Z") == ["OK 0"]
    expect ask("CALENDAR 2027-01-11T21:00:00Z 2027-02-01T00:00:00Z") == ["ERR calendar"]
    expect ask("STATUS").has("calendar_end 2027-01-11T21:00:00Z")
  })
}

test "a bad calendar stops the server, which names the line and leaves the data alone" {
  bad_row = each(
    friday.replace("09:30:00", "09:30:30"),
    friday.replace("16:00", "09:30"),
    friday.replace("2027-01-08,", "2027-01-06,"),
    friday.replace("2027-01-08,", "2027-01-07,"),
    "2027-01-08,2027-01-07T15:59:00-05:00,2027-01-07T16:59:00-05:00",
  )
  with_new_york(() => {
    cursor = cursor_now()
    since = checkpoint()
    restart_with_calendar([thursday, bad_row, monday])
    expect since.exit_codes() == [0, 2]
    expect since.was_logged("--calendar: line 3")

    restart_with_calendar([thursday, friday, monday])
    expect month_hours.changes("1m", cursor) == []
  })
}

test "the server doesn't start with a calendar that it can't read" {
  with_server(() => {
    since = checkpoint()
    restart(arguments() + ["--calendar=missing.csv"])
    expect since.exit_codes() == [0, 2]
    expect since.was_logged("--calendar")
  })
}

// ## The closing auction

fn send_auction_day() {
  feed("A", [
    trade(1, "14:30:00", 100),
    trade(2, "20:59:59", 102),
    trade(3, "21:00:00.4", 102.5, "closing", shares: 50000),
    trade(4, "21:00:02", 90),
  ])
}

// Friday has an auction just after the bell, and then an after-hours trade.
fn with_auction(scenario: fn()) {
  with_server(kinds: auction_kinds, () => {
    restart_with_calendar([friday, monday], allowance: "5m")
    send_auction_day()
    scenario()
  })
}

const with_the_auction = "14:30 100 102.5 100 102.5 50200 3 ok"
const without_the_auction = "14:30 100 102 100 102 200 2 ok"

test "the closing auction counts in the day's last bar of each length, and only with HOURS" {
  with_auction(() => {
    expect day_hours.bars("1d") == [with_the_auction] and day_hours.bars("1w") == [with_the_auction]
    for (length, last) in [("1m", "20:59"), ("5m", "20:55"), ("15m", "20:45"), ("1h", "20:30")] {
      expect day_hours.bars(length)
        == ["14:30 100 100 100 100 100 1 ok", "{last} 102 102.5 102 102.5 50100 2 ok"]
    }

    after_the_bell = Chart { from: "21:00:00", to: "22:00:00" }
    expect Chart { ..after_the_bell, has_hours: true }.bars("1m") == []
    expect after_the_bell.bars("1m") == ["21:00 102.5 102.5 90 90 50100 2 ok"]
  })
}

test "the allowance doesn't include its end" {
  with_auction(() => {
    feed("A", [trade(5, "21:04:59.999999", 103, "closing"), trade(6, "21:05:00", 104, "closing")])
    expect day_hours.bars("1d") == ["14:30 100 103 100 103 50300 4 ok"]
  })
}

test "a chart is told when the auction is canceled, and when a trade's kind is corrected" {
  with_auction(() => {
    cursor = cursor_now()
    feed("A", [cancel(5, "21:00:30", 3)])
    expect day_hours.changes("1d", cursor) == [without_the_auction]

    // This changes no plain bar, since both kinds affect prices.
    later = cursor_now()
    feed("A", [correct(6, "21:00:40", 4, 90, "closing", dated: "21:00:02")])
    expect day_hours.bars("1d") == ["14:30 100 102 90 90 300 3 ok"]
    expect day_hours.changes("1d", later) == ["14:30 100 102 90 90 300 3 ok"]
    expect day_chart.changes("1m", later) == []
  })
}

test "another kind of trade in the allowance doesn't touch a bar with HOURS, even if it's unknown" {
  with_auction(() => {
    cursor = cursor_now()
    feed("A", [trade(5, "21:00:03", 80), trade(6, "21:00:04", 70, "novel")])
    feed("A", [cancel(7, "21:00:05", 4)])
    expect day_hours.bars("1d") == [with_the_auction]
    for length in ["1m", "1h", "1d", "1w"] { expect day_hours.changes(length, cursor) == [] }
  })
}

test "the table of kinds says whether the auction affects prices, and charts hear of a new one" {
  with_server(kinds: "{kinds_csv}closing,volume\n", () => {
    restart_with_calendar([friday, monday], allowance: "5m")
    send_auction_day()
    expect day_hours.bars("1d") == ["14:30 100 102 100 102 50200 3 ok"]

    cursor = cursor_now()
    (new_kinds, expected) = each(
      (auction_kinds, with_the_auction),
      (kinds_csv, "14:30 100 102 100 102 50200 3 incomplete"),
    )
    write_file("kinds.csv", new_kinds)
    restart()
    expect becomes_true(10s, () => ask("STATUS").has("recounting false"))
    expect day_hours.changes("1d", cursor) == [expected]
  })
}

test "a new allowance applies at once, and makes earlier cursors stale only with HOURS" {
  with_server(kinds: auction_kinds, () => {
    restart_with_calendar([friday, monday])
    send_auction_day()
    expect day_hours.bars("1d") == [without_the_auction]
    cursor = cursor_now()
    plain = day_chart.bars("1m")
    restart_with_calendar([friday, monday], allowance: "0s")
    expect day_hours.changes("1d", cursor) == []

    restart_with_calendar([friday, monday], allowance: "5m")
    reply = day_hours.ask_bars("1d")
    expect bars_in(reply) == [with_the_auction]
    expect day_hours.ask_changes("1d", cursor) == ["ERR stale"]
    expect day_chart.changes("1m", cursor) == []
    expect day_chart.bars("1m") == plain

    restart_with_calendar([friday, monday], allowance: "300s")
    expect day_hours.changes("1d", cursor_in(reply)) == []

    restart_with_calendar([friday, monday])
    expect day_hours.bars("1d") == [without_the_auction]
    expect day_hours.ask_changes("1d", cursor_in(reply)) == ["ERR stale"]
  })
}

// The last build that had no --closing-auction saved this, from `send_auction_day` and under the
// same calendar and kinds as `with_auction`. Then it gave this cursor.
const format_3 = embed "../test/old-data/format-3/"
const hours_cursor = "fe0350f6b170-3"

test "an allowance applies to an earlier build's trades from the first reply" {
  with_old_data(format_3, auction_kinds, () => {
    restart_with_calendar([friday, monday], allowance: "5m")
    expect day_hours.bars("1d") == [with_the_auction]
    expect day_hours.ask_changes("1d", hours_cursor) == ["ERR stale"]

    cursor = cursor_now()
    feed("A", [cancel(5, "21:00:30", 3)])
    expect day_hours.changes("1d", cursor) == [without_the_auction]
  })
}

test "without an allowance an earlier build's cursor works, and later trades await one too" {
  with_old_data(format_3, auction_kinds, () => {
    restart_with_calendar([friday, monday])
    expect day_hours.changes("1d", hours_cursor) == []
    expect ask("STATUS").has("recounting false")
    feed("A", [cancel(5, "21:00:30", 3), trade(6, "21:00:31", 103, "closing")])

    restart_with_calendar([friday, monday], allowance: "5m")
    expect day_hours.bars("1d") == ["14:30 100 103 100 103 300 3 ok"]
  })
}

test "whatever fails as an earlier build's auction is copied, it counts once" {
  set_time_limit(120s)
  with_old_data(format_3, auction_kinds, () => {
    restart_with_calendar([friday, monday])
    reply = simulate(() => {
      restart_with_calendar([friday, monday], allowance: "5m")
      day_hours.ask_bars("1d", "during")
    })

    if reply.size == 2 { expect bars_in(reply) == [with_the_auction] }
    power_loss()
    restart_with_calendar([friday, monday], allowance: "5m")
    expect day_hours.bars("1d") == [with_the_auction]
  })
}

test "the allowance has no effect without a calendar" {
  with_server(() => {
    cursor = cursor_now()
    restart(arguments() + ["--closing-auction=5m"])
    expect day_hours.ask_changes("1d", cursor) == ["ERR calendar"]
  })
}

test "a lunch break has no allowance, and the next row's open ends one" {
  with_server(kinds: auction_kinds, () => {
    restart_with_calendar(
      [
        "2027-01-08,{at("14:30:00")},{at("17:00:00")}",
        "2027-01-08,{at("18:00:00")},{at("21:00:00")}",
        "2027-01-09,{at("21:02:00")},{at("22:00:00")}",
      ],
      allowance: "5m",
    )
    feed("A", [
      trade(1, "17:00:00", 10, "closing"),
      trade(2, "21:01:00", 11, "closing"),
      trade(3, "21:02:00", 12, "closing"),
      trade(4, "22:03:00", 13, "closing"),
    ])
    expect day_hours.bars("1m")
      == ["20:59 11 11 11 11 100 1 ok", "21:02 12 12 12 12 100 1 ok", "21:59 13 13 13 13 100 1 ok"]
    expect day_hours.bars("1d") == ["14:30 11 11 11 11 100 1 ok", "21:02 12 13 12 13 200 2 ok"]
    expect day_hours.bars("1w") == ["14:30 11 13 11 13 300 3 ok"]
  })
}

test "a gap that reaches only the allowance marks the day's last bars, until it's filled" {
  with_auction(() => {
    cursor = cursor_now()
    feed("A", [heartbeat(5, "21:05:59"), heartbeat(7, "21:06:00"), heartbeat(9, "21:30:00")])
    expect day_hours.changes("1m", cursor) == ["20:59 102 102.5 102 102.5 50100 2 incomplete"]
    expect day_hours.changes("1w", cursor) == ["14:30 100 102.5 100 102.5 50200 3 incomplete"]

    // The gap that's left reaches back to 21:05, where the allowance has ended.
    later = cursor_now()
    feed("B", [trade(6, "21:05:59", 103, "closing", dated: "21:04:59")])
    expect day_hours.changes("1d", later) == ["14:30 100 103 100 103 50300 4 ok"]
  })
}

test "while a correction moves the auction into trading hours, charts count it once" {
  with_auction(() => {
    line = correct(5, "21:00:30", 3, 102.5, "closing", dated: "20:59:58", shares: 50000)
    (_, replies) = simulate(
      only: [],
      () => tasks.all(
        () => tasks.map(["A", "B"], name => feed(name, [line])),
        () => tasks.map(["one", "two"], name => day_hours.ask_bars("1d", name)),
      ),
    )

    after = "14:30 100 102.5 100 102 50200 3 ok"
    for reply in replies {
      news = day_hours.changes("1d", cursor_in(reply))
      expect (bars_in(reply) == [with_the_auction] and news == [after])
        or (bars_in(reply) == [after] and news == [])
    }
  })
}

test "an allowance may run past the latest time" {
  with_server(kinds: auction_kinds, () => {
    restart_with_calendar(["9999-12-31,9999-12-31T00:00:00Z,9999-12-31T23:59:00Z"], allowance: "1h")
    last = "9999-12-31T23:59:59.999999Z"
    feed("A", [trade(1, last, 10, "closing")])
    expect Chart { from: "9999-12-31T00:00:00Z", to: last, has_hours: true }.bars("1d")
      == ["9999-12-31T00:00:00Z 10 10 10 10 100 1 ok"]
  })
}

test "the server starts only if the allowance is whole minutes from 0 to 1h" {
  (allowance, is_good) = each(
    ("-1m", false),
    ("90s", false),
    ("61m", false),
    ("60000001us", false),
    ("0s", true),
    ("120s", true),
    ("1h", true),
  )
  calendar_words: List<Text> = each([], ["--calendar=calendar.csv"])
  with_server(() => {
    write_calendar([friday])
    since = checkpoint()
    restart(arguments() + calendar_words + ["--closing-auction", allowance])
    if is_good {
      expect since.exit_codes() == [0] and ask("GAPS") == ["OK 0"]
    } else {
      expect since.exit_codes() == [0, 2] and since.was_logged("--closing-auction")
    }
  })
}

// ## The whole server against the model

fn read_bar(line: Str) -> Shown? {
  [begin, first, high, low, last, volume, count, mark] = line.words().list() else return none
  Shown {
    start: try time.parse(begin),
    prices: [first, high, low, last].filter_map(word => Price.of(try Dollars.read(word))),
    volume: try volume.to_int(),
    trades: try count.to_int(),
    is_incomplete: mark == "incomplete",
  }
}

fn compare_charts(model: Model, messages: [Message]) {
  for asked in windows_near_trades(messages) {
    reply = ask("BARS {asked.symbol} {asked.length.label} {asked.from} {asked.to}")
    expected = model.bars(asked.symbol, asked.length.duration, asked.from, asked.to)
    expect reply[0].starts_with("OK {expected.size} ")
    expect reply[1..].filter_map(line => read_bar(line)) == expected
  }
}

// This is what a customer relies on, and it doesn't depend on the model's rule for marks.
fn check_unmarked_bars(truth: Model, messages: [Message]) {
  for asked in windows_near_trades(messages) {
    reply = ask("BARS {asked.symbol} {asked.length.label} {asked.from} {asked.to}")
    shown = reply[1..].filter_map(line => read_bar(line))
    marked = shown.filter(bar => bar.is_incomplete).map(bar => bar.start)
    expected = truth.bars(asked.symbol, asked.length.duration, asked.from, asked.to)
    expect shown.filter(bar => not bar.is_incomplete)
      == expected.filter(bar => not marked.has(bar.start))
  }
}

test "a bar that says ok lacks no lost trade, though the clocks differ by a second" (seed: u64) {
  set_time_limit(120s)
  with_server(() => {
    var rng = random.new(seed)
    var truth = Model { price_kinds: ["regular"], volume_kinds: ["odd_lot"], look_back: 10s }
    messages = skewed_feed(edit rng)
    for message in messages { truth.deliver(message) }

    // The loss of the last message can't be noticed.
    lost = each(1..messages.size)
    feed("A", messages.filter(message => message.number != lost).map(message_line))
    check_unmarked_bars(truth, messages)
  })
}

test "a bar that says ok lacks no trade that came with a number already in use" (seed: u64) {
  set_time_limit(120s)
  with_server(() => {
    var rng = random.new(seed)
    var messages = List<Message>()
    for delay in [0m, 1m + 1m * rng.below(2), 72h] {
      restarted = skewed_feed(edit rng, around: midnight + delay)
      sent = if messages.is_empty() { restarted } else { restarted.filter(_ => rng.below(4) == 0) }
      feed(if rng.below(2) == 0 { "A" } else { "B" }, sent.map(message_line))
      messages.extend(sent)
    }

    // Here every trade has a number of its own.
    var truth = Model { price_kinds: ["regular"], volume_kinds: ["odd_lot"], look_back: 10s }
    for index, message in messages { truth.deliver(Message { ..message, number: index + 1 }) }

    check_unmarked_bars(truth, messages)
  })
}

// This reaches what the proofs don't: the datagrams, the inbox, the rows on disk and the replies.
test "a random feed gives the model's bars, through a power failure" (seed: u64) {
  set_time_limit(120s)
  with_server(() => {
    var rng = random.new(seed)
    var model = Model { price_kinds: ["regular"], volume_kinds: ["odd_lot"], look_back: 10s }
    messages = wild_feed(edit rng, :wide)
    batches = random_batches(edit rng, messages)
    last_before_failure = rng.below(batches.size)
    for index, batch in batches {
      feed(if rng.below(2) == 0 { "A" } else { "B" }, batch.map(message_line))
      model.deliver_together(batch)

      if index == last_before_failure {
        power_loss()
        restart()
      }
    }

    compare_charts(model, messages)
  })
}

// The model never hears of the strays. Each has the number after the last, but a real message comes
// between any two on one feed.
test "lone strays make no difference to the bars, whatever they say and wherever they come" (
  seed: u64,
) {
  set_time_limit(120s)
  with_server(() => {
    var rng = random.new(seed)
    var model = Model { price_kinds: ["regular"], volume_kinds: ["odd_lot"], look_back: 10s }
    messages = wild_feed(edit rng, :wide)
    var stray_number = each(messages.size + 10_001, 9_000_000_000)
    for batch in random_batches(edit rng, messages) + [copy messages] {
      var lines = batch.map(message_line)
      stray = Message { ..messages[rng.below(messages.size)], number: stray_number }
      lines.insert(rng.below(lines.size), message_line(stray))
      stray_number += 1
      feed(if rng.below(2) == 0 { "A" } else { "B" }, lines)
      for message in batch { model.deliver(message) }

      if rng.below(8) == 0 { restart() }
    }

    compare_charts(model, messages)
    expect ask("GAPS") == ["OK 0"]
  })
}

// The feeds disagree about every number, so the bars show which message was taken first.
test "saves that are slow or fail make no difference to the bars" (seed: u64) {
  set_time_limit(120s)
  with_server(() => {
    var rng = random.new(seed)
    var model = Model { price_kinds: ["regular"], volume_kinds: ["odd_lot"], look_back: 10s }
    var messages = wild_feed(edit rng, :wide) + wild_feed(edit rng, :wide)

    // If messages are sent out of order, a gap's marks depend on which were saved first. So then
    // the last batch fills every gap.
    is_sent_in_order = each(true, false)
    if is_sent_in_order {
      times = messages[..messages.size / 2].map(message => message.sent).sorted()
      for edit message in messages { message.sent = times[message.number - 1] }
    }

    var batches = random_batches(edit rng, messages)
    if not is_sent_in_order { batches.push(messages) }
    faults: List<scenarios.DiskFault> = [:ok, :slow(500ms), :error, :full]
    for batch in batches {
      set_disk_fault(faults[rng.below(faults.size)], optional: true)
      feed(if rng.below(2) == 0 { "A" } else { "B" }, batch.map(message_line), pause: 200ms)
      for message in batch { model.deliver(message) }
    }

    set_disk_fault(:ok)
    wait(1m)
    compare_charts(model, messages)
  })
}
