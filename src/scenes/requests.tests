// What a chart is told has changed, and which requests are refused.
import tasks
import server/scenarios { write_bytes }
import ./helpers/charts { bars_in, chart, cursor_in, cursor_now }
import ./helpers/lines { cancel, correct, heartbeat, trade }
import ./helpers/server { arguments, ask, feed, restart, with_server }

with scenarios

// ## Changes

test "a chart is told of just the bars that have changed, including one that's gone" {
  with_server(() => {
    feed("A", [trade(1, "14:10:00", 10), trade(2, "14:20:00", 11), trade(3, "14:30:00", 12)])
    cursor = cursor_now()
    feed("B", [trade(3, "14:30:00", 12), heartbeat(4, "14:35:00")])
    expect chart.changes("1m", cursor) == []

    // The hour's bar is the same after this correction, since 11.5 is no extreme.
    feed("A", [correct(5, "14:36:00", 2, 11.5, dated: "14:20:00")])
    expect chart.changes("1m", cursor) == ["14:20 11.5 11.5 11.5 11.5 100 1 ok"]
    expect chart.changes("1h", cursor) == []

    later = cursor_now()
    feed("A", [cancel(6, "14:37:00", 1)])
    expect chart.changes("1m", later) == ["14:10 - - - - 0 0 ok"]
    expect chart.changes("1h", later) == ["14:00 11.5 12 11.5 12 200 2 ok"]
  })
}

test "a chart is told when a bar becomes incomplete, and when it's whole again" {
  with_server(() => {
    feed("A", [trade(1, "14:30:30", 10)])
    cursor = cursor_now()
    feed("A", [heartbeat(4, "14:31:30")])
    expect chart.changes("1m", cursor)
      == ["14:30 10 10 10 10 100 1 incomplete", "14:31 - - - - 0 0 incomplete"]

    later = cursor_now()
    feed("B", [heartbeat(2, "14:30:40")])
    expect chart.changes("1m", later) == []
    feed("B", [heartbeat(3, "14:30:50")])
    expect chart.changes("1m", later) == ["14:30 10 10 10 10 100 1 ok", "14:31 - - - - 0 0 ok"]
  })
}

test "a cursor works after a restart, but not on other data" {
  with_server(() => {
    feed("A", [trade(1, "14:10:00", 10)])
    cursor = cursor_now()
    restart()
    feed("A", [trade(2, "14:20:00", 11)])
    expect chart.changes("1m", cursor) == ["14:20 11 11 11 11 100 1 ok"]

    restart(arguments() + ["--data=elsewhere"])
    feed("A", [trade(1, "14:40:00", 12)])
    expect chart.ask_changes("1m", cursor) == ["ERR stale"]
  })
}

test "while both feeds and two charts act at once, each trade counts once and no change is missed" {
  with_server(() => {
    feed("A", [trade(1, "14:30:05", 10)])
    lines = [trade(2, "14:30:06", 99), trade(3, "14:30:07", 12), cancel(4, "14:30:08", 2)]
    (_, replies) = simulate(
      only: [],
      () => tasks.all(
        () => tasks.map(["A", "B"], name => feed(name, lines)),
        () => tasks.map(["one", "two"], name => chart.ask_bars("1m", name)),
      ),
    )

    before: List<Text> = ["14:30 10 10 10 10 100 1 ok"]
    after: List<Text> = ["14:30 10 12 10 12 200 2 ok"]
    expect chart.bars("1m") == after
    for reply in replies {
      news = chart.changes("1m", cursor_in(reply))
      expect (bars_in(reply) == before and news == after)
        or (bars_in(reply) == after and news == [])
    }
  })
}

// ## Refusals

test "a request that's refused for its values leaves the connection open" {
  with_server(() => {
    expect ask("BARS {chart.window("2m")}\nGAPS") == ["ERR length", "OK 0"]
  })
}

test "a line that isn't a command closes the connection" {
  with_server(() => {
    reply = write_bytes("stranger", "HELLO\nSTATUS\n", 1s)
    expect reply.bytes() == "ERR command\n"
    expect reply.is_closed()
  })
}

test "a line that's too long closes the connection" {
  with_server(() => {
    reply = write_bytes("stranger", "{"x".repeat(300)}\n", 1s)
    expect reply.bytes() == "ERR command\n"
    expect reply.is_closed()
  })
}
