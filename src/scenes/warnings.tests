// What the log tells an operator.
import random
import time
import server/scenarios { checkpoint }
import ../random_feeds { random_batches, wild_feed }
import ./helpers/charts { chart, day_chart, month_hours }
import ./helpers/lines { cancel, correct, heartbeat, message_line, trade }
import ./helpers/server {
  arguments, ask, feed, restart, restart_with_calendar, thursday, with_server,
}

with scenarios

test "a bad line becomes a gap, and is counted and logged once a minute" {
  with_server(() => {
    since = checkpoint()
    feed("B", [heartbeat(1, "14:30:30"), trade(2, "14:30:31", 0), heartbeat(3, "14:30:32")])
    feed("B", ["nonsense"])
    expect chart.bars("1m") == ["14:30 - - - - 0 0 incomplete"]
    expect since.log_lines().count(line => line.contains("feed B sent")) == 1
    expect ask("STATUS") == [
      "OK 10",
      "messages 2",
      "highest 3",
      "gaps 1",
      "conflicts 0",
      "recounting false",
      "feed_a_messages 0",
      "feed_a_bad_lines 0",
      "feed_b_messages 2",
      "feed_b_bad_lines 2",
      "calendar_end -",
    ]
  })
}

test "the log tells of feeds that disagree, an unknown kind and a look-back that's too short" {
  with_server(() => {
    since = checkpoint()
    feed("A", [trade(1, "14:30:05", 10)])
    feed("B", [trade(1, "14:30:05", 10)])
    expect since.log_lines().is_empty()

    feed("B", [trade(1, "14:30:05", 11)])
    expect since.was_logged("two different messages have number 1")
    expect chart.bars("1m")
      == ["14:29 - - - - 0 0 incomplete", "14:30 10 10 10 10 100 1 incomplete"]

    feed("A", [trade(2, "14:30:06", 10, "novel"), cancel(3, "14:30:15", 1)])
    expect since.was_logged("novel") and not since.was_logged("--look-back")
    feed("A", [cancel(4, "14:30:17", 2)])
    expect since.was_logged("trade 2 is outside --look-back")
  })
}

test "an amendment from beyond the look-back is logged, even if it arrives before its trade" {
  (amendment, is_logged, bars) = each<(Text, Bool, List<Text>)>(
    (cancel(2, "15:30:00", 1), true, []),
    (correct(2, "15:30:00", 1, 11), true, ["15:00 11 11 11 11 100 1 ok"]),
    (cancel(2, "14:30:30", 1), false, []),
  )
  is_restarted = each(false, true)
  with_server(look_back: "1m", () => {
    since = checkpoint()
    feed("A", [amendment])
    if is_restarted { restart() }
    feed("A", [trade(1, "14:30:00", 10)])
    expect since.was_logged("a message about trade 1 is outside --look-back") == is_logged
    expect day_chart.bars("1h") == bars
  })
}

test "a trade that's dated ahead of its message counts, and is logged if it's past --look-ahead" {
  with_server(() => {
    since = checkpoint()
    feed("A", [trade(1, "14:30:59", 10, dated: "14:31:00")])
    expect since.log_lines().is_empty()

    feed("A", [trade(2, "14:30:59", 11, dated: "14:31:00.000001")])
    expect since.was_logged("trade 2 is outside --look-back or --look-ahead")
    expect chart.bars("1m") == ["14:31 10 11 10 11 200 2 ok"]
  })
}

test "the log says when the feeds have passed the calendar's end, at most once a minute" {
  with_server(() => {
    restart_with_calendar([thursday])
    since = checkpoint()
    feed("A", [trade(1, "07T15:00:00", 10)])
    expect since.log_lines().is_empty()

    feed("A", [trade(2, "08T15:00:00", 20)])
    feed("A", [trade(3, "08T15:00:01", 21)])
    expect since.log_lines() is [line] and line.contains("2027-01-07T21:00:00Z")
    expect month_hours.bars("1w") == ["07T14:30 10 10 10 10 100 1 ok"]

    restart(arguments())
    without = checkpoint()
    feed("A", [trade(4, "08T15:00:02", 22)])
    expect without.log_lines().is_empty()
  })
}

test "any message that's saved from past the calendar's end is logged, and no other" (seed: u64) {
  set_time_limit(120s)
  with_server(() => {
    var rng = random.new(seed), saved = Set<Int>(), batches_since_warning = 3
    messages = wild_feed(edit rng, :narrow)[..8]
    close = messages[0].sent.round_down(1m)
    restart_with_calendar(["{time.date(close)},{close - 1h},{close}"])
    for batch in random_batches(edit rng, messages) {
      since = checkpoint()

      // Three of these pauses make a minute, and two don't.
      feed("A", batch.map(message_line), pause: 25s)
      batches_since_warning += 1
      is_due = batches_since_warning >= 3
        and batch.any(message => message.sent > close and not saved.has(message.number))
      expect since.log_lines().count(line => line.contains("--calendar")) == Int(is_due)
      if is_due { batches_since_warning = 0 }
      for message in batch { saved.add(message.number) }
    }
  })
}
