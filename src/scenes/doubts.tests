// Corrected trades that are in doubt, while a number before their last correction is missing.
import server/scenarios { becomes_true, checkpoint, power_loss, set_disk_fault, wait, write_file }
import ./helpers/charts { Chart, chart, cursor_now, day_hours }
import ./helpers/lines { cancel, correct, heartbeat, trade }
import ./helpers/server {
  ask, auction_kinds, feed, friday, restart, restart_with_calendar, with_server,
}

with scenarios

// Message 2 is lost, just after the trade.
fn with_lost_amendment(scenario: fn()) {
  with_server(look_back: "1m", () => {
    feed("A", [trade(1, "14:30:10", 10), heartbeat(3, "14:30:21")])
    scenario()
  })
}

test "a corrected trade's bar is incomplete while its cancellation may be in a gap" {
  (lost, repaired) = each(
    (cancel(2, "14:30:20", 1), "14:31 - - - - 0 0 ok"),
    (heartbeat(2, "14:30:20"), "14:31 12 12 12 12 100 1 ok"),
  )
  with_lost_amendment(() => {
    feed("A", [correct(4, "14:31:05", 1, 12), trade(5, "14:31:10", 20, symbol: "BETA")])
    expect chart.bars("1m").last() == "14:31 12 12 12 12 100 1 incomplete"
    expect Chart { ..chart, symbol: "BETA" }.bars("1m").last() == "14:31 20 20 20 20 100 1 ok"

    cursor = cursor_now()
    feed("B", [lost])
    expect chart.changes("1m", cursor) == ["14:29 - - - - 0 0 ok", "14:30 - - - - 0 0 ok", repaired]
  })
}

test "a corrected trade's bar is incomplete while a link of its chain is missing" {
  with_lost_amendment(() => {
    feed("A", [correct(4, "14:31:05", 2, 12), cancel(5, "14:31:30", 1)])
    expect chart.bars("1m").last() == "14:31 12 12 12 12 100 1 incomplete"
    restart()
    expect chart.bars("1m").last() == "14:31 12 12 12 12 100 1 incomplete"

    feed("B", [correct(2, "14:30:20", 1, 11)])
    expect chart.bars("1m") == []
  })
}

test "a trade that's corrected again and again takes its mark along, with or without HOURS" {
  with_server(() => {
    restart_with_calendar([friday])
    feed("A", [trade(1, "14:34:10", 10), heartbeat(3, "14:34:21")])
    feed("A", [correct(4, "14:35:05", 1, 12), correct(5, "14:36:00", 4, 13)])
    for mark in ["incomplete", "ok"] {
      if mark == "ok" { feed("B", [heartbeat(2, "14:34:20")]) }
      for (length, begins) in [("1m", "14:36"), ("5m", "14:35")] {
        expect chart.bars(length).last() == "{begins} 13 13 13 13 100 1 {mark}"
        expect day_hours.bars(length).last() == "{begins} 13 13 13 13 100 1 {mark}"
      }
    }
  })
}

test "a gap before a trade or after its last correction doesn't put it in doubt" {
  with_server(look_back: "1m", () => {
    feed("A", [
      heartbeat(1, "14:20:00"),
      heartbeat(3, "14:20:10"),
      trade(4, "14:30:10", 10),
      correct(5, "14:31:05", 4, 12),
      heartbeat(6, "14:40:00"),
      heartbeat(8, "14:40:10"),
    ])
    expect chart.bars("1m") == [
      "14:19 - - - - 0 0 incomplete",
      "14:20 - - - - 0 0 incomplete",
      "14:31 12 12 12 12 100 1 ok",
      "14:39 - - - - 0 0 incomplete",
      "14:40 - - - - 0 0 incomplete",
    ]
  })
}

test "a conflict puts no trade in doubt" {
  with_server(look_back: "1m", () => {
    feed("A", [trade(1, "14:30:10", 10), heartbeat(2, "14:30:21"), correct(3, "14:31:05", 1, 12)])
    feed("A", [cancel(2, "14:30:21", 1)])
    expect ask("STATUS").has("conflicts 1") and ask("GAPS") == ["OK 0"]
    expect chart.bars("1m") == [
      "14:29 - - - - 0 0 incomplete",
      "14:30 - - - - 0 0 incomplete",
      "14:31 12 12 12 12 100 1 ok",
    ]
  })
}

test "a trade stays in doubt through a recount, until its gap is filled" {
  with_lost_amendment(() => {
    feed("A", [correct(4, "14:31:05", 1, 12)])
    write_file("kinds.csv", "kind,affects\nregular,volume\n")
    restart()
    expect becomes_true(10s, () => ask("STATUS").has("recounting false"))
    expect chart.bars("1m").last() == "14:31 - - - - 100 1 incomplete"

    feed("A", [heartbeat(2, "14:30:20")])
    expect chart.bars("1m") == ["14:31 - - - - 100 1 ok"]
  })
}

test "a closing trade that's in doubt marks its day, though the gap is past the allowance" {
  with_server(kinds: auction_kinds, () => {
    restart_with_calendar([friday], allowance: "5m")
    feed("A", [
      trade(1, "21:04:10", 10, "closing"),
      heartbeat(2, "21:10:00"),
      heartbeat(4, "21:10:10"),
    ])
    expect day_hours.bars("1d") == ["14:30 10 10 10 10 100 1 ok"]

    feed("A", [correct(5, "21:10:20", 1, 12, "closing", dated: "21:04:10")])
    expect day_hours.bars("1d") == ["14:30 12 12 12 12 100 1 incomplete"]

    cursor = cursor_now()
    feed("A", [heartbeat(3, "21:10:05")])
    expect day_hours.changes("1d", cursor) == ["14:30 12 12 12 12 100 1 ok"]
  })
}

// ## More doubts than one change can end

const doubted_bar = "14:31 12 12 12 12 250000 2500"

// One message has just ended 2,500 doubts, and a slow disk is saving the steps.
fn with_doubts_ending(scenario: fn()) {
  count = 2_500
  with_server(look_back: "1m", () => {
    lines = List.filled_by(count, index => trade(index + 1, "14:30:10", 10))
      + [heartbeat(count + 2, "14:30:21")]
      + List.filled_by(count, index => correct(count + index + 3, "14:31:05", index + 1, 12))
    for datagram in lines.chunks(500) { feed("A", datagram) }

    set_disk_fault(:slow(500ms))
    feed("B", [heartbeat(count + 1, "14:30:20")], pause: 700ms)
    expect chart.bars("1m") == ["{doubted_bar} incomplete"]
    scenario()
  })
}

test "one message ends any number of doubts, in steps that carry on after a power failure" {
  set_time_limit(120s)
  with_doubts_ending(() => {
    cursor = cursor_now()
    if each(false, true) {
      power_loss()
      restart()
    }

    wait(5s)
    expect chart.changes("1m", cursor) == ["{doubted_bar} ok"]
  })
}

test "doubts go on ending after a shutdown or a full disk, and aren't called a recount" {
  set_time_limit(120s)
  with_doubts_ending(() => {
    expect ask("STATUS").has("recounting false")
    since = checkpoint()
    if each(false, true) {
      restart()
      expect since.exit_codes() == [0] and not since.was_logged("can't")
    } else {
      set_disk_fault(:full)
      wait(3s)
      expect since.was_logged("can't save") and chart.bars("1m") == ["{doubted_bar} incomplete"]
      set_disk_fault(:ok)
    }

    wait(10s)
    expect chart.bars("1m") == ["{doubted_bar} ok"]
  })
}
