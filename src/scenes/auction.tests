// The closing auction, which counts in the day's last bar with HOURS.
import tasks
import server/scenarios { becomes_true, checkpoint, write_file }
import ./helpers/charts { Chart, bars_in, cursor_in, cursor_now, day_chart, day_hours }
import ./helpers/lines { at, cancel, correct, heartbeat, trade }
import ./helpers/server {
  arguments, ask, auction_kinds, feed, friday, kinds_csv, monday, restart, restart_with_calendar,
  with_server, write_calendar,
}

with scenarios

fn send_auction_day() {
  feed("A", [
    trade(1, "14:30:00", 100),
    trade(2, "20:59:59", 102),
    trade(3, "21:00:00.4", 102.5, "closing", shares: 50000),
    trade(4, "21:00:02", 90),
  ])
}

// Friday has an auction just after the bell, and then an after-hours trade.
fn with_auction(scenario: fn()) {
  with_server(kinds: auction_kinds, () => {
    restart_with_calendar([friday, monday], allowance: "5m")
    send_auction_day()
    scenario()
  })
}

pub const with_the_auction = "14:30 100 102.5 100 102.5 50200 3 ok"

pub const without_the_auction = "14:30 100 102 100 102 200 2 ok"

test "the closing auction counts in the day's last bar of each length, and only with HOURS" {
  with_auction(() => {
    expect day_hours.bars("1d") == [with_the_auction] and day_hours.bars("1w") == [with_the_auction]
    for (length, last) in [("1m", "20:59"), ("5m", "20:55"), ("15m", "20:45"), ("1h", "20:30")] {
      expect day_hours.bars(length)
        == ["14:30 100 100 100 100 100 1 ok", "{last} 102 102.5 102 102.5 50100 2 ok"]
    }

    after_the_bell = Chart { from: "21:00:00", to: "22:00:00" }
    expect Chart { ..after_the_bell, has_hours: true }.bars("1m") == []
    expect after_the_bell.bars("1m") == ["21:00 102.5 102.5 90 90 50100 2 ok"]
  })
}

test "the allowance doesn't include its end" {
  with_auction(() => {
    feed("A", [trade(5, "21:04:59.999999", 103, "closing"), trade(6, "21:05:00", 104, "closing")])
    expect day_hours.bars("1d") == ["14:30 100 103 100 103 50300 4 ok"]
  })
}

test "a chart is told when the auction is canceled, and when a trade's kind is corrected" {
  with_auction(() => {
    cursor = cursor_now()
    feed("A", [cancel(5, "21:00:30", 3)])
    expect day_hours.changes("1d", cursor) == [without_the_auction]

    // This changes no plain bar, since both kinds affect prices.
    later = cursor_now()
    feed("A", [correct(6, "21:00:40", 4, 90, "closing", dated: "21:00:02")])
    expect day_hours.bars("1d") == ["14:30 100 102 90 90 300 3 ok"]
    expect day_hours.changes("1d", later) == ["14:30 100 102 90 90 300 3 ok"]
    expect day_chart.changes("1m", later) == []
  })
}

test "another kind of trade in the allowance doesn't touch a bar with HOURS, even if it's unknown" {
  with_auction(() => {
    cursor = cursor_now()
    feed("A", [trade(5, "21:00:03", 80), trade(6, "21:00:04", 70, "novel")])
    feed("A", [cancel(7, "21:00:05", 4)])
    expect day_hours.bars("1d") == [with_the_auction]
    for length in ["1m", "1h", "1d", "1w"] { expect day_hours.changes(length, cursor) == [] }
  })
}

test "the table of kinds says whether the auction affects prices, and charts hear of a new one" {
  with_server(kinds: "{kinds_csv}closing,volume\n", () => {
    restart_with_calendar([friday, monday], allowance: "5m")
    send_auction_day()
    expect day_hours.bars("1d") == ["14:30 100 102 100 102 50200 3 ok"]

    cursor = cursor_now()
    (new_kinds, expected) = each(
      (auction_kinds, with_the_auction),
      (kinds_csv, "14:30 100 102 100 102 50200 3 incomplete"),
    )
    write_file("kinds.csv", new_kinds)
    restart()
    expect becomes_true(10s, () => ask("STATUS").has("recounting false"))
    expect day_hours.changes("1d", cursor) == [expected]
  })
}

test "a new allowance applies at once, and makes earlier cursors stale only with HOURS" {
  with_server(kinds: auction_kinds, () => {
    restart_with_calendar([friday, monday])
    send_auction_day()
    expect day_hours.bars("1d") == [without_the_auction]
    cursor = cursor_now()
    plain = day_chart.bars("1m")
    restart_with_calendar([friday, monday], allowance: "0s")
    expect day_hours.changes("1d", cursor) == []

    restart_with_calendar([friday, monday], allowance: "5m")
    reply = day_hours.ask_bars("1d")
    expect bars_in(reply) == [with_the_auction]
    expect day_hours.ask_changes("1d", cursor) == ["ERR stale"]
    expect day_chart.changes("1m", cursor) == []
    expect day_chart.bars("1m") == plain

    restart_with_calendar([friday, monday], allowance: "300s")
    expect day_hours.changes("1d", cursor_in(reply)) == []

    restart_with_calendar([friday, monday])
    expect day_hours.bars("1d") == [without_the_auction]
    expect day_hours.ask_changes("1d", cursor_in(reply)) == ["ERR stale"]
  })
}

test "the allowance has no effect without a calendar" {
  with_server(() => {
    cursor = cursor_now()
    restart(arguments() + ["--closing-auction=5m"])
    expect day_hours.ask_changes("1d", cursor) == ["ERR calendar"]
  })
}

test "a lunch break has no allowance, and the next row's open ends one" {
  with_server(kinds: auction_kinds, () => {
    restart_with_calendar(
      [
        "2027-01-08,{at("14:30:00")},{at("17:00:00")}",
        "2027-01-08,{at("18:00:00")},{at("21:00:00")}",
        "2027-01-09,{at("21:02:00")},{at("22:00:00")}",
      ],
      allowance: "5m",
    )
    feed("A", [
      trade(1, "17:00:00", 10, "closing"),
      trade(2, "21:01:00", 11, "closing"),
      trade(3, "21:02:00", 12, "closing"),
      trade(4, "22:03:00", 13, "closing"),
    ])
    expect day_hours.bars("1m")
      == ["20:59 11 11 11 11 100 1 ok", "21:02 12 12 12 12 100 1 ok", "21:59 13 13 13 13 100 1 ok"]
    expect day_hours.bars("1d") == ["14:30 11 11 11 11 100 1 ok", "21:02 12 13 12 13 200 2 ok"]
    expect day_hours.bars("1w") == ["14:30 11 13 11 13 300 3 ok"]
  })
}

test "a gap that reaches only the allowance marks the day's last bars, until it's filled" {
  with_auction(() => {
    cursor = cursor_now()
    feed("A", [heartbeat(5, "21:05:59"), heartbeat(7, "21:06:00"), heartbeat(9, "21:30:00")])
    expect day_hours.changes("1m", cursor) == ["20:59 102 102.5 102 102.5 50100 2 incomplete"]
    expect day_hours.changes("1w", cursor) == ["14:30 100 102.5 100 102.5 50200 3 incomplete"]

    // The gap that's left reaches back to 21:05, where the allowance has ended.
    later = cursor_now()
    feed("B", [trade(6, "21:05:59", 103, "closing", dated: "21:04:59")])
    expect day_hours.changes("1d", later) == ["14:30 100 103 100 103 50300 4 ok"]
  })
}

test "while a correction moves the auction into trading hours, charts count it once" {
  with_auction(() => {
    line = correct(5, "21:00:30", 3, 102.5, "closing", dated: "20:59:58", shares: 50000)
    (_, replies) = simulate(
      only: [],
      () => tasks.all(
        () => tasks.map(["A", "B"], name => feed(name, [line])),
        () => tasks.map(["one", "two"], name => day_hours.ask_bars("1d", name)),
      ),
    )

    after = "14:30 100 102.5 100 102 50200 3 ok"
    for reply in replies {
      news = day_hours.changes("1d", cursor_in(reply))
      expect (bars_in(reply) == [with_the_auction] and news == [after])
        or (bars_in(reply) == [after] and news == [])
    }
  })
}

test "an allowance may run past the latest time" {
  with_server(kinds: auction_kinds, () => {
    restart_with_calendar(["9999-12-31,9999-12-31T00:00:00Z,9999-12-31T23:59:00Z"], allowance: "1h")
    last = "9999-12-31T23:59:59.999999Z"
    feed("A", [trade(1, last, 10, "closing")])
    expect Chart { from: "9999-12-31T00:00:00Z", to: last, has_hours: true }.bars("1d")
      == ["9999-12-31T00:00:00Z 10 10 10 10 100 1 ok"]
  })
}

test "the server starts only if the allowance is whole minutes from 0 to 1h" {
  (allowance, is_good) = each(
    ("-1m", false),
    ("90s", false),
    ("61m", false),
    ("60000001us", false),
    ("0s", true),
    ("120s", true),
    ("1h", true),
  )
  calendar_words: List<Text> = each([], ["--calendar=calendar.csv"])
  with_server(() => {
    write_calendar([friday])
    since = checkpoint()
    restart(arguments() + calendar_words + ["--closing-auction", allowance])
    if is_good {
      expect since.exit_codes() == [0] and ask("GAPS") == ["OK 0"]
    } else {
      expect since.exit_codes() == [0, 2] and since.was_logged("--closing-auction")
    }
  })
}
