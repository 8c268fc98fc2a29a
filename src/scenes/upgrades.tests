// Data that was saved in an older format. README.md lists the formats.
import server/scenarios { becomes_true, checkpoint, power_loss, set_disk_fault }
import ./helpers/charts { bars_in, chart, cursor_now, day_chart, day_hours }
import ./helpers/lines { cancel, heartbeat, trade }
import ./helpers/server {
  arguments, ask, auction_kinds, feed, friday, kinds_csv, monday, restart, restart_with_calendar,
  with_old_data, with_server,
}
import ./auction { with_the_auction, without_the_auction }

with scenarios

test "new data isn't said to be recounting" {
  with_server(() => {
    set_disk_fault(:slow(200ms))  // Otherwise a recount would end before `start` returns.
    restart(arguments() + ["--data=elsewhere"])
    expect ask("STATUS").has("recounting false")
  })
}

// ## Format 1

// This was saved with `--look-back 1m`. It has a trade
// that was corrected twice at 14:30, one whose correction was canceled at 14:35, and a gap that
// ends at 14:40:59.999.
const format_1 = embed "../../test/old-data/format-1/"

test "an earlier build's data opens, and its bars and marks are repaired" {
  with_old_data(format_1, "kind,affects\nregular,prices\n", () => {
    restart(arguments(look_back: "1m"))
    expect becomes_true(10s, () => ask("STATUS").has("recounting false"))
    expect chart.bars("1m") == [
      "14:30 11 11 11 11 100 1 ok",
      "14:39 - - - - 0 0 incomplete",
      "14:40 - - - - 0 0 incomplete",
      "14:41 - - - - 0 0 incomplete",
    ]
  })
}

// ## Format 3

// This was saved from `send_auction_day` and under the
// same calendar and kinds as `with_auction`. Then the server gave the cursor below.
const format_3 = embed "../../test/old-data/format-3/"
const format_3_cursor = "fe0350f6b170-3"

test "an allowance applies to an earlier build's trades from the first reply" {
  with_old_data(format_3, auction_kinds, () => {
    restart_with_calendar([friday, monday], allowance: "5m")
    expect day_hours.bars("1d") == [with_the_auction]
    expect day_hours.ask_changes("1d", format_3_cursor) == ["ERR stale"]

    cursor = cursor_now()
    feed("A", [cancel(5, "21:00:30", 3)])
    expect day_hours.changes("1d", cursor) == [without_the_auction]
  })
}

test "without an allowance an earlier build's cursor works, and later trades await one too" {
  with_old_data(format_3, auction_kinds, () => {
    restart_with_calendar([friday, monday])
    expect day_hours.changes("1d", format_3_cursor) == []
    expect ask("STATUS").has("recounting false")
    feed("A", [cancel(5, "21:00:30", 3), trade(6, "21:00:31", 103, "closing")])

    restart_with_calendar([friday, monday], allowance: "5m")
    expect day_hours.bars("1d") == ["14:30 100 103 100 103 300 3 ok"]
  })
}

test "whatever fails as an earlier build's auction is copied, it counts once" {
  set_time_limit(120s)
  with_old_data(format_3, auction_kinds, () => {
    restart_with_calendar([friday, monday])
    reply = simulate(() => {
      restart_with_calendar([friday, monday], allowance: "5m")
      day_hours.ask_bars("1d", "during")
    })

    if reply.size == 2 { expect bars_in(reply) == [with_the_auction] }
    power_loss()
    restart_with_calendar([friday, monday], allowance: "5m")
    expect day_hours.bars("1d") == [with_the_auction]
  })
}

// ## Format 5

// This is today's format, so this checks that a field which is renamed keeps its saved name. It was
// saved with `--look-back 1m` from these messages, and then the server gave the cursor below.
//
//     1 14:30 TRADE at 10, and 5 14:50 HEARTBEAT
//     2 15:00 HEARTBEAT, which is a restamped replay
//     6 16:10 CORRECT 1 to 12, which is in doubt
//     7 17:10 TRADE of an unknown kind
//     8 18:10 HEARTBEAT, and 10 18:20 CANCEL 9
//     8 19:10 CANCEL 7, which is a conflict
const format_5 = embed "../../test/old-data/format-5/"
const format_5_cursor = "7aeb6f89fe3c-6"

test "saved gaps, replays, doubts, conflicts and cursors carry on as they were" {
  with_old_data(format_5, kinds_csv, () => {
    restart(arguments(look_back: "1m"))
    expect day_chart.changes("1m", format_5_cursor) == []
    expect day_chart.bars("1h") == [
      "14:00 - - - - 0 0 incomplete",
      "15:00 - - - - 0 0 incomplete",
      "16:00 12 12 12 12 100 1 incomplete",
      "17:00 - - - - 100 1 incomplete",
      "18:00 - - - - 0 0 incomplete",
      "19:00 - - - - 0 0 incomplete",
    ]

    feed("A", [heartbeat(4, "14:45:00")])
    expect day_chart.changes("1m", format_5_cursor) == []

    since = checkpoint()
    feed("A", [heartbeat(3, "14:40:00"), trade(9, "18:15:00", 10)])
    expect since.was_logged("a message about trade 9 is outside --look-back")
    expect day_chart.changes("1h", format_5_cursor) == [
      "14:00 - - - - 0 0 ok",
      "15:00 - - - - 0 0 ok",
      "16:00 12 12 12 12 100 1 ok",
      "18:00 - - - - 0 0 ok",
    ]
  })
}
