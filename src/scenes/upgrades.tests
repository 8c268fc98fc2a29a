// Data that was saved in an older format. README.md lists the formats.
import server/scenarios { becomes_true, power_loss, set_disk_fault }
import ./helpers/charts { bars_in, chart, cursor_now, day_hours }
import ./helpers/lines { cancel, trade }
import ./helpers/server {
  arguments, ask, auction_kinds, feed, friday, monday, restart, restart_with_calendar,
  with_old_data, with_server,
}
import ./auction { with_the_auction, without_the_auction }

with scenarios

test "new data isn't said to be recounting" {
  with_server(() => {
    set_disk_fault(:slow(200ms))  // Otherwise a recount would end before `start` returns.
    restart(arguments() + ["--data=elsewhere"])
    expect ask("STATUS").has("recounting false")
  })
}

// ## Format 1

// The last build that had no chains or look-ahead saved this, with `--look-back 1m`. It has a trade
// that was corrected twice at 14:30, one whose correction was canceled at 14:35, and a gap that
// ends at 14:40:59.999.
const format_1 = embed "../../test/old-data/format-1/"

test "an earlier build's data opens, and its bars and marks are repaired" {
  with_old_data(format_1, "kind,affects\nregular,prices\n", () => {
    restart(arguments(look_back: "1m"))
    expect becomes_true(10s, () => ask("STATUS").has("recounting false"))
    expect chart.bars("1m") == [
      "14:30 11 11 11 11 100 1 ok",
      "14:39 - - - - 0 0 incomplete",
      "14:40 - - - - 0 0 incomplete",
      "14:41 - - - - 0 0 incomplete",
    ]
  })
}

// ## Format 3

// The last build that had no --closing-auction saved this, from `send_auction_day` and under the
// same calendar and kinds as `with_auction`. Then it gave this cursor.
const format_3 = embed "../../test/old-data/format-3/"

const hours_cursor = "fe0350f6b170-3"

test "an allowance applies to an earlier build's trades from the first reply" {
  with_old_data(format_3, auction_kinds, () => {
    restart_with_calendar([friday, monday], allowance: "5m")
    expect day_hours.bars("1d") == [with_the_auction]
    expect day_hours.ask_changes("1d", hours_cursor) == ["ERR stale"]

    cursor = cursor_now()
    feed("A", [cancel(5, "21:00:30", 3)])
    expect day_hours.changes("1d", cursor) == [without_the_auction]
  })
}

test "without an allowance an earlier build's cursor works, and later trades await one too" {
  with_old_data(format_3, auction_kinds, () => {
    restart_with_calendar([friday, monday])
    expect day_hours.changes("1d", hours_cursor) == []
    expect ask("STATUS").has("recounting false")
    feed("A", [cancel(5, "21:00:30", 3), trade(6, "21:00:31", 103, "closing")])

    restart_with_calendar([friday, monday], allowance: "5m")
    expect day_hours.bars("1d") == ["14:30 100 103 100 103 300 3 ok"]
  })
}

test "whatever fails as an earlier build's auction is copied, it counts once" {
  set_time_limit(120s)
  with_old_data(format_3, auction_kinds, () => {
    restart_with_calendar([friday, monday])
    reply = simulate(() => {
      restart_with_calendar([friday, monday], allowance: "5m")
      day_hours.ask_bars("1d", "during")
    })

    if reply.size == 2 { expect bars_in(reply) == [with_the_auction] }
    power_loss()
    restart_with_calendar([friday, monday], allowance: "5m")
    expect day_hours.bars("1d") == [with_the_auction]
  })
}
