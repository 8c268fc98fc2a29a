// How messages get from the feeds to the disk, and what survives a fault.
import random
import server/scenarios { checkpoint, power_loss, send_sigterm, set_disk_fault, wait }
import ./helpers/charts { chart, cursor_in, cursor_now }
import ./helpers/lines { cancel, heartbeat, trade }
import ./helpers/server { ask, feed, restart, with_server }

with scenarios

// ## Two feeds

test "a message is kept once, whichever feeds deliver it, and outlasts a power failure" {
  with_server(() => {
    feed("A", [heartbeat(1, "14:30:00"), heartbeat(2, "14:30:01")])
    feed("B", [heartbeat(2, "14:30:01"), heartbeat(3, "14:30:02")])
    expect ask("STATUS").has("messages 3")

    power_loss()
    restart()
    feed("A", [heartbeat(3, "14:30:02")])
    expect ask("STATUS").has("messages 3")
  })
}

test "a loss in one feed marks nothing if the other is just behind" {
  with_server(() => {
    feed("A", [trade(1, "14:30:05", 10), trade(3, "14:30:07", 12)], pause: 50ms)
    expect chart.bars("1m") == ["14:30 10 10 10 10 100 1 ok"]
    feed("B", [trade(1, "14:30:05", 10), trade(2, "14:30:06", 9)])
    expect chart.bars("1m") == ["14:30 10 12 9 12 300 3 ok"]
  })
}

test "after a restart, the next number isn't held" {
  with_server(() => {
    feed("A", [heartbeat(1, "14:30:00")])
    restart()
    feed("A", [heartbeat(2, "14:30:01"), heartbeat(4, "14:30:03")], pause: 50ms)
    expect ask("STATUS").has("messages 2")
  })
}

test "a gap is marked in time, though messages keep arriving in reverse order" {
  with_server(() => {
    feed("A", [trade(1, "14:30:15", 10)])
    for number in reverse 10..20 { feed("A", [trade(number, "14:30:20", 10)], pause: 200ms) }

    expect chart.bars("1m") == ["14:30 10 10 10 10 1100 11 incomplete"]
  })
}

test "in whatever order messages arrive, each is saved once its 250 ms are over" (seed: u64) {
  set_time_limit(120s)
  with_server(() => {
    var rng = random.new(seed), numbers = List.filled_by(20, index => index + 1)
    var arrivals = List<MonotonicTime>()
    rng.shuffle(edit numbers)
    for number in numbers {
      arrivals.push(Clock.monotonic())
      feed("A", [heartbeat(number, "14:30:00")], pause: 10ms * (1 + rng.below(15)))

      // The other 30 ms are for the pause between batches, and the save.
      due = arrivals.count(arrived => Clock.monotonic() - arrived > 280ms)
      saved = ask("STATUS")[1].trim_prefix("messages ").to_int()
      expect saved is some(count) and count >= due
    }
  })
}

// ## Backlogs

// Sends the numbers 1 to 1,000 on feed A, this many times.
fn replay_on_a(times: Size) {
  lines = List.filled_by(1_000, index => heartbeat(index + 1, "14:00:00"))
  for _ in 0..times { feed("A", lines, pause: 1ms) }
}

test "a new trade doesn't wait behind old messages that are being sent again" {
  set_time_limit(120s)
  with_server(() => {
    replay_on_a(1)
    wait(1s)
    set_disk_fault(:full)  // This lets a backlog build up.
    replay_on_a(30)
    feed("B", [trade(1_001, "14:30:05", 10)], pause: 1ms)
    set_disk_fault(:slow(500ms))
    wait(8s)
    expect chart.bars("1m") == ["14:30 10 10 10 10 100 1 ok"]
  })
}

// The old messages may be repeats, fill an open gap, or lie between the tape's end and the new
// ones.
test "new messages keep up, whatever old ones arrive faster than they can be saved" {
  set_time_limit(120s)
  (highest_saved, step) = each((1_000, 0), (99_999, 1_000), (1, 1_000))
  live_feed = each("A", "B")
  with_server(() => {
    // A long jump is only believed after the number just below it, which is dropped.
    if highest_saved > 10_000 { feed("A", [heartbeat(highest_saved - 1, "14:00:00")]) }
    feed("A", [heartbeat(highest_saved, "14:00:00")])
    feed(live_feed, [heartbeat(99_999, "14:00:00")])
    set_disk_fault(:slow(200ms))
    for round in 0..30 {
      feed(live_feed, [heartbeat(100_000 + round, "14:30:00")], pause: 50ms)
      replay = List.filled_by(1_000, index => heartbeat(round * step + index + 1, "14:00:00"))
      feed("A", replay, pause: 50ms)
    }

    wait(500ms)
    expect ask("STATUS").has("highest 100029")

    wait(1m)
    saved = if step == 0 { 1_030 } else { 30_030 + Int(highest_saved > 30_000) }
    expect ask("STATUS").has("messages {saved}")
  })
}

test "one feed's backlog doesn't stop the other from being read" {
  set_time_limit(120s)
  with_server(() => {
    set_disk_fault(:full)
    replay_on_a(201)
    for number in 1_001..=1_003 { feed("B", [heartbeat(number, "14:30:00")], pause: 1ms) }

    status = ask("STATUS")
    expect status.has("feed_a_messages 201000") and status.has("feed_b_messages 3")
    power_loss()  // A shutdown would fail, since the disk is full.
  })
}

// ## Shutdowns and faults

test "a shutdown saves the messages that were being held" {
  with_server(() => {
    feed("A", [heartbeat(2, "14:30:00")], pause: 10ms)
    since = checkpoint()
    send_sigterm()
    expect since.exit_codes() == [0]
    restart()
    expect ask("STATUS").has("messages 1")
  })
}

test "a shutdown waits for a batch that's on its way to a slow disk" {
  with_server(() => {
    set_disk_fault(:slow(1s))
    feed("A", [heartbeat(1, "14:30:00")], pause: 10ms)
    since = checkpoint()
    send_sigterm()
    expect since.exit_codes() == [0] and not since.was_logged("can't save")

    set_disk_fault(:ok)
    restart()
    expect ask("STATUS").has("messages 1")
  })
}

test "a shutdown that can't save its messages fails, and they show as a gap" {
  with_server(() => {
    feed("A", [trade(1, "14:30:15", 10)])
    set_disk_fault(:full)
    feed("A", [cancel(2, "14:30:16", 1)])
    since = checkpoint()
    send_sigterm()
    expect since.exit_codes() == [1]

    set_disk_fault(:ok)
    restart()
    feed("A", [heartbeat(3, "14:30:17")])
    expect chart.bars("1m") == ["14:30 10 10 10 10 100 1 incomplete"]
  })
}

test "messages that arrive while the disk is full are saved once it has room" {
  with_server(() => {
    set_disk_fault(:full)
    feed("A", [trade(1, "14:30:05", 10)])
    feed("A", [trade(2, "14:30:06", 11)])
    expect chart.bars("1m") == []

    set_disk_fault(:ok)
    wait(10s)
    expect chart.bars("1m") == ["14:30 10 11 10 11 200 2 ok"]
  })
}

test "the first of two messages with one number is kept, though its save failed" {
  with_server(() => {
    set_disk_fault(:full)

    // The first fills a batch, so the second stays in the inbox.
    filler = List.filled_by(999, index => heartbeat(index + 1, "14:30:00"))
    feed("A", filler + [trade(1_000, "14:30:05", 10), trade(1_000, "14:30:05", 99)])
    wait(each(500ms, 1500ms))  // The save is tried again each second.
    set_disk_fault(:ok)
    wait(10s)
    expect chart.bars("1m")
      == ["14:29 - - - - 0 0 incomplete", "14:30 10 10 10 10 100 1 incomplete"]
  })
}

// This runs many times, each with a crash, a power loss or a disk fault at a different step.
test "whatever fails, a repair reaches all lengths or none, and one that was shown is kept" {
  with_server(() => {
    feed("A", [trade(1, "14:30:05", 10), trade(2, "14:30:06", 99)])
    cursor = cursor_now()
    reply = simulate(() => {
      feed("A", [cancel(3, "14:30:07", 2)])
      chart.ask_bars("1m", "during")
    })

    power_loss()
    restart()
    was_shown = reply.any(line => line.ends_with("10 10 10 10 100 1 ok"))
    minute = chart.bars("1m")
    expect minute == ["14:30 10 10 10 10 100 1 ok"]
      or (minute == ["14:30 10 99 10 99 200 2 ok"] and not was_shown)
    expect chart.bars("1d") == [minute[0].replace("14:30", "00:00")]

    feed("B", [cancel(3, "14:30:07", 2)])
    expect chart.changes("1m", cursor) == ["14:30 10 10 10 10 100 1 ok"]
  })
}

test "whatever fails, a gap and its marks go together, and a cursor that was given still works" {
  with_server(() => {
    feed("A", [trade(1, "14:30:15", 10), heartbeat(3, "14:30:17")])
    reply = simulate(() => {
      feed("A", [heartbeat(2, "14:30:16")])
      chart.ask_bars("1m", "during")
    })

    power_loss()
    restart()
    whole = "14:30 10 10 10 10 100 1 ok"
    is_open = ask("GAPS") != ["OK 0"]
    expect chart.bars("1m") == [if is_open { "14:30 10 10 10 10 100 1 incomplete" } else { whole }]

    feed("B", [heartbeat(2, "14:30:16")])
    if reply.any(line => line.ends_with(" ok")) {
      expect not is_open and chart.changes("1m", cursor_in(reply)) == []
    } else if reply.any(line => line.ends_with(" incomplete")) {
      expect chart.changes("1m", cursor_in(reply)) == [whole]
    }
  })
}
