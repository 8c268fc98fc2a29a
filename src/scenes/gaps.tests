// Messages that neither feed has delivered, and the replays that bring them.
import server/scenarios { power_loss }
import ./helpers/charts { Chart, chart, cursor_now, day_chart }
import ./helpers/lines { at, cancel, heartbeat, trade }
import ./helpers/server { arguments, ask, feed, restart, with_server }

with scenarios

test "a gap in both feeds marks its bars, even empty ones, until either feed fills it" {
  with_server(() => {
    lines = [
      trade(1, "14:20:00", 9),
      trade(2, "14:30:30", 10),
      trade(5, "14:32:30", 11),
      trade(6, "14:40:00", 12),
    ]
    feed("A", lines)
    feed("B", lines)
    expect ask("GAPS") == ["OK 1", "3 4 {at("14:32:30")}"]
    expect chart.bars("1m") == [
      "14:20 9 9 9 9 100 1 ok",
      "14:30 10 10 10 10 100 1 incomplete",
      "14:31 - - - - 0 0 incomplete",
      "14:32 11 11 11 11 100 1 incomplete",
      "14:40 12 12 12 12 100 1 ok",
    ]
    expect chart.bars("15m") == ["14:15 9 9 9 9 100 1 ok", "14:30 10 12 10 12 300 3 incomplete"]

    feed("B", [heartbeat(3, "14:32:20")])
    expect chart.bars("1m")[1..3]
      == ["14:30 10 10 10 10 100 1 ok", "14:32 11 11 11 11 100 1 incomplete"]

    feed("A", [trade(4, "14:32:25", 8)])
    expect chart.bars("15m") == ["14:15 9 9 9 9 100 1 ok", "14:30 10 12 8 12 400 4 ok"]
    expect ask("GAPS") == ["OK 0"]
  })
}

test "if the feeds began before the server did, all earlier bars are incomplete" {
  with_server(() => {
    feed("A", [trade(500, "14:20:00", 9), trade(501, "14:30:00", 10)])
    expect chart.bars("15m") == [
      "14:00 - - - - 0 0 incomplete",
      "14:15 9 9 9 9 100 1 incomplete",
      "14:30 10 10 10 10 100 1 ok",
    ]
  })
}

test "a gap reaches back as far as the server was last told to" {
  with_server(() => {
    feed("A", [trade(1, "14:20:00", 9), heartbeat(2, "14:30:30"), heartbeat(4, "14:30:31")])
    expect chart.bars("15m") == ["14:15 9 9 9 9 100 1 ok", "14:30 - - - - 0 0 incomplete"]

    power_loss()
    restart(arguments(look_back: "15m"))
    expect chart.bars("15m") == ["14:15 9 9 9 9 100 1 incomplete", "14:30 - - - - 0 0 incomplete"]

    feed("B", [cancel(3, "14:30:30", 1)])
    expect chart.bars("15m") == []
  })
}

test "a gap marks the bar just after it, where a fast clock may have dated a lost trade" {
  with_server(look_back: "1m", () => {
    feed("A", [trade(1, "14:30:05", 10), heartbeat(3, "14:30:59.999"), trade(4, "14:31:05", 11)])
    expect chart.bars("1m").last() == "14:31 11 11 11 11 100 1 incomplete"

    cursor = cursor_now()
    restart(arguments(look_back: "1m") + ["--look-ahead", "0s"])
    expect chart.changes("1m", cursor) == ["14:31 11 11 11 11 100 1 ok"]
  })
}

test "GAPS lists the newest 500, newest first" {
  with_server(() => {
    feed("A", List.filled_by(501, index => heartbeat(2 * index + 2, "14:30:00")))
    reply = ask("GAPS")
    expect reply[0] == "OK 500"
    expect reply[1] == "1001 1001 {at("14:30:00")}" and reply[500] == "3 3 {at("14:30:00")}"
    expect ask("STATUS").has("gaps 501")
  })
}

// ## Replays

// Returns the hour and minute of each of Friday's 1m bars that's incomplete.
fn marked_minutes() -> List<Text> {
  day_chart.bars("1m").filter(bar => bar.ends_with("incomplete")).map(bar => copy bar[..5])
}

// This includes both ends.
fn minutes(first: Str, last: Str) -> List<Text> {
  List
    .filled_by(24 * 60, minute => "{(minute / 60).zero_pad(2)}:{(minute % 60).zero_pad(2)}")
    .filter(minute => first <= minute <= last)
}

// Messages 2 to 4 are missing, from between 14:30 and 14:50.
fn with_wide_gap(scenario: fn()) {
  with_server(look_back: "1m", () => {
    feed("A", [trade(1, "14:30:00", 10), heartbeat(5, "14:50:00")])
    scenario()
  })
}

test "a replay with a new sent leaves the marks of what's still missing" {
  with_wide_gap(() => {
    feed("A", [trade(2, "15:00:00", 11, dated: "14:31:00")])
    expect marked_minutes() == minutes("14:29", "15:00")
    restart()
    expect marked_minutes() == minutes("14:29", "15:00")
    feed("A", [heartbeat(3, "15:00:00")])
    expect marked_minutes() == minutes("14:29", "15:00")

    feed("A", [heartbeat(4, "15:00:00")])
    expect day_chart.bars("1m") == ["14:30 10 10 10 10 100 1 ok", "14:31 11 11 11 11 100 1 ok"]
  })
}

test "a replay that keeps its sent narrows the gap" {
  with_wide_gap(() => {
    feed("A", [trade(2, "14:31:00", 11)])
    expect marked_minutes() == minutes("14:30", "14:50")
  })
}

test "a replay doesn't narrow the part between it and a restamped one, under any look-back" {
  with_wide_gap(() => {
    feed("A", [heartbeat(2, "15:00:00")])
    feed("A", [heartbeat(4, "14:45:00")])
    expect ask("GAPS") == ["OK 1", "3 3 {at("14:45:00")}"]
    expect marked_minutes() == minutes("14:29", "15:00")
    restart(arguments(look_back: "5m"))
    expect marked_minutes() == minutes("14:25", "15:00")
  })
}

test "a restamped replay that fills one part of a gap passes that part's marks on to the next" {
  with_wide_gap(() => {
    feed("A", [heartbeat(3, "14:40:00")])
    feed("A", [heartbeat(2, "15:00:00")])
    expect ask("GAPS") == ["OK 1", "4 4 {at("14:50:00")}"]
    expect marked_minutes() == minutes("14:29", "14:50")
  })
}

test "a replay isn't restamped if it was sent just when the message that showed its gap was" {
  with_wide_gap(() => {
    feed("A", [heartbeat(2, "14:50:00")])
    expect chart.bars("1m")[0] == "14:30 10 10 10 10 100 1 ok"
    expect marked_minutes() == minutes("14:49", "14:50")
  })
}

test "a restamped replay of the feeds' first message leaves all earlier bars incomplete" {
  with_server(() => {
    feed("A", [heartbeat(3, "14:50:00")])
    feed("A", [heartbeat(1, "15:00:00")])
    restart(arguments(look_back: "5m"))
    expect marked_minutes() == minutes("00:00", "15:00")
    first_day = Chart { from: "0000-01-01T00:00:00Z", to: "0000-01-02T00:00:00Z" }
    expect first_day.bars("1d") == ["0000-01-01T00:00:00Z - - - - 0 0 incomplete"]

    feed("A", [heartbeat(2, "14:40:00")])
    expect marked_minutes() == [] and first_day.bars("1d") == []
  })
}
