// Bars of trading hours alone, and the calendar that gives those hours.
import tasks
import server/scenarios { checkpoint, power_loss, start }
import ./helpers/charts { Chart, bars_in, cursor_in, cursor_now, month_chart, month_hours }
import ./helpers/lines { at, correct, heartbeat, trade }
import ./helpers/server {
  arguments, ask, feed, friday, monday, restart, restart_with_calendar, thursday, with_server,
  write_calendar,
}

with scenarios

// Three New York days, with trades before, during and after Friday's hours.
fn with_new_york(scenario: fn()) {
  with_server(() => {
    restart_with_calendar([thursday, friday, monday])
    feed("A", [
      trade(1, "07T15:00:00", 98),
      trade(2, "08T13:00:00", 95),
      trade(3, "08T14:30:00", 100),
      trade(4, "08T15:29:59", 104),
      trade(5, "08T20:59:59.999999", 102),
      trade(6, "08T21:00:00", 90),
      trade(7, "09T00:30:00", 91),
      trade(8, "11T14:30:00", 103),
    ])
    scenario()
  })
}

test "days and weeks with HOURS count only the trades in trading hours" {
  with_new_york(() => {
    expect month_hours.bars("1d") == [
      "07T14:30 98 98 98 98 100 1 ok",
      "14:30 100 104 100 102 300 3 ok",
      "11T14:30 103 103 103 103 100 1 ok",
    ]
    expect month_hours.bars("1w")
      == ["07T14:30 98 104 98 102 400 4 ok", "11T14:30 103 103 103 103 100 1 ok"]
    expect month_chart.bars("1d")[1] == "00:00 95 104 90 90 500 5 ok"
    expect month_chart.ask_bars("1w") == ["ERR length"]
  })
}

test "a request with HOURS covers whole periods, and closed time doesn't count toward its limit" {
  with_new_york(() => {
    expect Chart { from: "15:00:00", to: "20:31:00", has_hours: true }.bars("1h")
      == ["14:30 100 104 100 104 200 2 ok", "20:30 102 102 102 102 100 1 ok"]
    expect Chart { from: "21:00:00", to: "11T14:30:00", has_hours: true }.ask_bars("1d")
      == ["OK 0 {cursor_now()} 2027-01-11T14:30:00Z"]
    expect month_hours.bars("1m").size == 5
    expect month_chart.ask_bars("1m") == ["ERR range"]
    expect Chart { from: "11T21:00:00", to: "31T00:00:00", has_hours: true }.ask_bars("1d")
      == ["ERR calendar"]
  })
}

test "a day may open on the day before in UTC, and each row's periods run from its own open" {
  with_server(() => {
    restart_with_calendar([
      "2027-01-08,2027-01-08T10:00:00+11:00,2027-01-08T16:00:00+11:00",
      "2027-01-11,2027-01-11T10:00:00+11:00,2027-01-11T12:00:00+11:00",
      "2027-01-11,2027-01-11T13:07:00+11:00,2027-01-11T16:00:00+11:00",
    ])
    feed("A", [
      trade(1, "08T04:00:00", 19),
      trade(2, "10T23:10:00", 20),
      trade(3, "11T01:30:00", 50),
      trade(4, "11T02:13:00", 21),
    ])
    for length in ["1d", "1w"] {
      expect month_hours.bars(length)
        == ["07T23:00 19 19 19 19 100 1 ok", "10T23:00 20 21 20 21 200 2 ok"]
    }

    expect month_hours.bars("5m").last() == "11T02:12 21 21 21 21 100 1 ok"
  })
}

test "a chart is told when a correction moves a trade out of hours, and not of one outside them" {
  with_new_york(() => {
    cursor = cursor_now()
    feed("A", [correct(9, "11T14:31:00", 5, 102, dated: "21:00:30")])
    expect month_hours.changes("1h", cursor) == ["20:30 - - - - 0 0 ok"]
    expect month_hours.changes("1d", cursor) == ["14:30 100 104 100 104 200 2 ok"]

    later = cursor_now()
    feed("A", [trade(10, "11T14:29:59.999999", 1), trade(11, "11T21:00:00", 1)])
    for length in ["1m", "1h", "1d", "1w"] { expect month_hours.changes(length, later) == [] }
  })
}

test "a gap that stays outside trading hours marks no bar with HOURS" {
  with_new_york(() => {
    feed("A", [heartbeat(9, "11T21:01:00"), heartbeat(11, "11T22:00:00")])
    expect month_hours.bars("1d")[2] == "11T14:30 103 103 103 103 100 1 ok"
    expect month_chart.bars("1d").last() == "11T00:00 103 103 103 103 100 1 incomplete"
  })
}

test "a gap that reaches the last open minute marks its bars with HOURS, until it's filled" {
  with_new_york(() => {
    feed("A", [heartbeat(9, "11T21:00:59"), heartbeat(11, "11T22:00:00")])
    opening = "11T14:30 103 103 103 103 100 1"
    closing = "11T20:30 - - - - 0 0"
    expect month_hours.bars("1d").last() == "{opening} incomplete"
    expect month_hours.bars("1w").last() == "{opening} incomplete"
    expect month_hours.bars("1h")[3..] == ["{opening} ok", "{closing} incomplete"]

    cursor = cursor_now()
    feed("B", [heartbeat(10, "11T21:30:00")])
    expect month_hours.changes("1d", cursor) == ["{opening} ok"]
    expect month_hours.changes("1w", cursor) == ["{opening} ok"]
    expect month_hours.changes("1h", cursor) == ["{closing} ok"]
  })
}

test "a new calendar applies at once, and makes earlier cursors stale only with HOURS" {
  with_new_york(() => {
    cursor = cursor_now()
    plain = month_chart.bars("1d")
    restart_with_calendar([
      "2027-01-07,2027-01-07T14:30:00Z,2027-01-07T21:00:00Z",
      "2027-01-08,2027-01-08T14:30:00Z,2027-01-08T21:00:00Z",
      "2027-01-11,2027-01-11T14:30:00Z,2027-01-11T21:00:00Z",
    ])
    expect month_hours.changes("1d", cursor) == []

    restart_with_calendar([thursday, friday.replace("16:00", "13:00"), monday])
    expect month_hours.bars("1d")[1] == "14:30 100 104 100 104 200 2 ok"
    expect month_hours.ask_changes("1d", cursor) == ["ERR stale"]
    expect month_chart.changes("1d", cursor) == []
    expect month_chart.bars("1d") == plain
    expect month_hours.changes("1d", cursor_in(month_hours.ask_bars("1d"))) == []

    restart(arguments(look_back: "1m"))
    newest = cursor_in(month_chart.ask_bars("1d"))
    expect month_hours.ask_bars("1d") == ["ERR calendar"]
    expect month_hours.ask_changes("1d", newest) == ["ERR calendar"]
    expect month_hours.ask_changes("1d", cursor) == ["ERR stale"]
    expect ask("CALENDAR {at("00:00:00")} {at("23:00:00")}") == ["ERR calendar"]
    expect ask("STATUS").has("calendar_end -")

    restart_with_calendar([thursday, friday, monday])
    for earlier in [cursor, newest] {
      expect month_hours.ask_changes("1d", earlier) == ["ERR stale"]
      expect month_chart.changes("1d", earlier) == []
    }
  })
}

test "while a correction moves a trade between two hours, charts with HOURS count it once" {
  with_new_york(() => {
    line = correct(9, "11T14:31:00", 5, 102, dated: "15:00:00")
    (_, replies) = simulate(
      only: [],
      () => tasks.all(
        () => tasks.map(["A", "B"], name => feed(name, [line])),
        () => tasks.map(["one", "two"], name => month_hours.ask_bars("1d", name)),
      ),
    )

    before = "14:30 100 104 100 102 300 3 ok"
    after = "14:30 100 104 100 104 300 3 ok"
    for reply in replies {
      shown = bars_in(reply)[1]
      news = month_hours.changes("1d", cursor_in(reply))
      expect (shown == before and news == [after]) or (shown == after and news == [])
    }
  })
}

test "whatever fails as a calendar changes, no cursor is accepted under another one" {
  set_time_limit(120s)
  with_new_york(() => {
    cursor = cursor_now()
    early: List<Str> = [thursday, "2027-01-08,2027-01-08T14:30:00Z,2027-01-08T18:00:00Z", monday]
    write_calendar(early)
    reply = simulate(() => {
      start([])
      month_hours.ask_bars("1d", "during")
    })

    is_restored = each(false, true)
    power_loss()
    if is_restored {
      restart_with_calendar([thursday, friday, monday])
    } else {
      restart_with_calendar(early)
    }

    was_shown = reply.size == 4
    if was_shown or not is_restored {
      expect month_hours.ask_changes("1d", cursor) == ["ERR stale"]
    }

    if was_shown {
      news = month_hours.ask_changes("1d", cursor_in(reply))
      expect news.size == 1 and news[0].starts_with(if is_restored { "ERR stale" } else { "OK 0 " })
    }

    expect month_chart.changes("1d", cursor) == []
  })
}

test "a calendar may hold the earliest and latest times" {
  with_server(() => {
    restart_with_calendar([
      "0000-01-01,0000-01-01T00:00:00Z,0000-01-02T00:00:00Z",
      "0000-01-03,0000-01-02T00:00:00Z,0000-01-03T00:00:00Z",
      "9999-12-31,9999-12-31T00:00:00Z,9999-12-31T23:59:00Z",
    ])
    feed("A", [trade(2, "9999-12-31T23:58:59Z", 10)])
    expect Chart { from: "0000-01-01T00:00:00Z", to: "9999-12-31T23:59:59Z", has_hours: true }.bars(
      "1w"
    )
      == [
        "0000-01-01T00:00:00Z - - - - 0 0 incomplete",
        "0000-01-02T00:00:00Z - - - - 0 0 incomplete",
        "9999-12-31T00:00:00Z 10 10 10 10 100 1 incomplete",
      ]
  })
}

test "CALENDAR lists the rows that overlap a range, and STATUS gives the last close" {
  with_new_york(() => {
    expect ask("CALENDAR 2027-01-07T21:00:00Z 2027-01-11T14:31:00Z") == [
      "OK 2",
      "2027-01-08 2027-01-08T14:30:00Z 2027-01-08T21:00:00Z",
      "2027-01-11 2027-01-11T14:30:00Z 2027-01-11T21:00:00Z",
    ]
    expect ask("CALENDAR 2027-01-08T21:00:00Z 2027-01-11T14:30:00Z") == ["OK 0"]
    expect ask("CALENDAR 2027-01-11T21:00:00Z 2027-02-01T00:00:00Z") == ["ERR calendar"]
    expect ask("STATUS").has("calendar_end 2027-01-11T21:00:00Z")
  })
}

test "a bad calendar stops the server, which names the line and leaves the data alone" {
  bad_row = each(
    friday.replace("09:30:00", "09:30:30"),
    friday.replace("16:00", "09:30"),
    friday.replace("2027-01-08,", "2027-01-06,"),
    friday.replace("2027-01-08,", "2027-01-07,"),
    "2027-01-08,2027-01-07T15:59:00-05:00,2027-01-07T16:59:00-05:00",
  )
  with_new_york(() => {
    cursor = cursor_now()
    since = checkpoint()
    restart_with_calendar([thursday, bad_row, monday])
    expect since.exit_codes() == [0, 2]
    expect since.was_logged("--calendar: line 3")

    restart_with_calendar([thursday, friday, monday])
    expect month_hours.changes("1m", cursor) == []
  })
}

test "the server doesn't start with a calendar that it can't read" {
  with_server(() => {
    since = checkpoint()
    restart(arguments() + ["--calendar=missing.csv"])
    expect since.exit_codes() == [0, 2]
    expect since.was_logged("--calendar")
  })
}
