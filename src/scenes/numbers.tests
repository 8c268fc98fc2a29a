// Messages whose numbers are already in use, or are far above the rest.
import server/scenarios { checkpoint }
import ./helpers/charts { Chart, chart, cursor_now }
import ./helpers/lines { at, heartbeat, trade }
import ./helpers/server { ask, feed, restart, with_server }

with scenarios

// ## Conflicts

test "a message that's dropped for having another's number marks its bars for good" {
  with_server(look_back: "1m", () => {
    feed("A", [trade(1, "14:30:05", 10)])
    cursor = cursor_now()
    marked: List<Text> = ["14:29 - - - - 0 0 incomplete", "14:30 10 10 10 10 100 1 incomplete"]
    for step in ["first", "repeated", "restarted"] {
      if step == "restarted" { restart() } else { feed("B", [trade(1, "14:30:05", 100)]) }
      expect chart.bars("1m") == marked
      expect chart.changes("1m", cursor) == marked
      expect ask("GAPS") == ["OK 0"]
      expect ask("STATUS").has("conflicts 1")
    }
  })
}

test "a message that differs only in when it was sent is logged, and marks nothing" {
  with_server(() => {
    since = checkpoint()
    feed("A", [trade(1, "14:30:05", 10)])
    feed("B", [trade(1, "14:30:06", 10, dated: "14:30:05")])
    expect chart.bars("1m") == ["14:30 10 10 10 10 100 1 ok"]
    expect ask("STATUS").has("conflicts 0")
    expect since.was_logged("two different messages have number 1")
  })
}

test "if the numbers begin again on Monday, Monday's bars are marked and Friday's aren't" {
  with_server(look_back: "1m", () => {
    feed("A", [trade(1, "14:30:05", 10)])
    feed("A", [trade(1, "11T14:30:05", 20)])
    expect Chart { from: "00:00:00", to: "12T00:00:00" }.bars("1d")
      == ["00:00 10 10 10 10 100 1 ok", "11T00:00 - - - - 0 0 incomplete"]
  })
}

// ## Strays

test "a stray number is logged and counted as a bad line, and changes nothing else" {
  with_server(look_back: "1m", () => {
    since = checkpoint()
    feed("A", [trade(1, "14:30:05", 10)])
    feed("A", [heartbeat(9_000_000_000, "14:30:06")])
    feed("A", [trade(2, "14:40:05", 12)])
    expect chart.bars("1m") == ["14:30 10 10 10 10 100 1 ok", "14:40 12 12 12 12 100 1 ok"]
    expect chart.ask_bars("1m")[0].ends_with(at("14:40:05"))
    expect ask("GAPS") == ["OK 0"]
    status = ask("STATUS")
    expect status.has("highest 2")
    expect status.has("feed_a_messages 2") and status.has("feed_a_bad_lines 1")
    expect since.was_logged("9000000000")
  })
}

test "a jump of over 10,000 is believed from a feed's second message" {
  with_server(() => {
    feed("A", [trade(1, "14:30:05", 10), heartbeat(10_002, "14:35:00")])
    expect ask("GAPS") == ["OK 0"]
    feed("B", [heartbeat(10_003, "14:35:01")])
    expect ask("GAPS") == ["OK 0"]
    feed("A", ["nonsense", heartbeat(10_003, "14:35:01")])
    expect ask("GAPS") == ["OK 1", "2 10002 {at("14:35:01")}"]
  })
}

test "a jump of 10,000 is believed at once, from new data, a held message or a saved one" {
  with_server(() => {
    feed("A", [heartbeat(10_001, "14:30:00"), trade(1, "14:30:05", 10)])
    feed("A", [heartbeat(10_001, "14:35:00")])
    expect ask("GAPS") == ["OK 1", "2 10000 {at("14:35:00")}"]

    feed("A", [heartbeat(20_001, "14:36:00")], pause: 1ms)
    feed("B", [heartbeat(30_001, "14:37:00")])
    restart()
    feed("B", [heartbeat(40_002, "14:38:00"), heartbeat(40_001, "14:38:00")])
    status = ask("STATUS")
    expect status.has("messages 5") and status.has("highest 40001")
  })
}
