// These tests run the real main on a simulated network, disk and clock.
import random
import time
import server/scenarios { power_loss, set_disk_fault, wait }
import ./messages { Message }
import ./model { Model, Shown }
import ./random_feeds { midnight, random_batches, skewed_feed, wild_feed, windows_near_trades }
import ./trades { Dollars, Price }
import ./scenes/helpers/charts { Chart, chart, cursor_now }
import ./scenes/helpers/lines { at, cancel, correct, heartbeat, message_line, trade }
import ./scenes/helpers/server { arguments, ask, feed, restart, with_server }

with scenarios

test "trades from both feeds make bars at every length" {
  with_server(() => {
    expect chart.ask_bars("1m") == ["OK 0 {cursor_now()} -"]
    feed("A", [trade(1, "14:30:05", 10), trade(2, "14:30:40", 12), trade(3, "14:31:00", 9)])
    feed("B", [trade(3, "14:31:00", 9), trade(4, "14:35:00", 99, "odd_lot")])
    expect chart.bars("1m")
      == ["14:30 10 12 10 12 200 2 ok", "14:31 9 9 9 9 100 1 ok", "14:35 - - - - 100 1 ok"]
    expect chart.bars("5m") == ["14:30 10 12 9 9 300 3 ok", "14:35 - - - - 100 1 ok"]
    expect chart.bars("15m") == ["14:30 10 12 9 9 400 4 ok"]
    expect chart.bars("1h") == ["14:00 10 12 9 9 400 4 ok"]
    expect chart.bars("1d") == ["00:00 10 12 9 9 400 4 ok"]
  })
}

test "a trade that's reported late goes in the bar of its own time" {
  with_server(() => {
    feed("A", [trade(1, "14:30:05", 10)])
    feed("A", [trade(2, "14:50:00", 10.25, dated: "14:30:01", shares: 5)])
    expect chart.bars("1m") == ["14:30 10.25 10.25 10 10 105 2 ok"]
    expect chart.ask_bars("1m")[0].ends_with(at("14:50:00"))
  })
}

test "a canceled trade leaves no trace, in whichever order the messages arrive" {
  lines = [trade(1, "14:30:05", 10), trade(2, "14:30:06", 99), cancel(3, "14:32:00", 2)]
  order = each([0, 1, 2], [0, 2, 1], [1, 0, 2], [1, 2, 0], [2, 0, 1], [2, 1, 0])
  with_server(() => {
    for index in order { feed("A", [lines[index]]) }

    expect chart.bars("1m") == ["14:30 10 10 10 10 100 1 ok"]
    expect chart.bars("1d") == ["00:00 10 10 10 10 100 1 ok"]
  })
}

test "a repaired hour keeps its other quarters, and a repaired day its other hours" {
  with_server(() => {
    feed("A", [
      trade(1, "00:00:00", 7),
      trade(2, "14:00:00", 10),
      trade(3, "14:20:00", 99),
      trade(4, "14:59:59.999999", 12),
      trade(5, "15:00:00", 20),
      trade(6, "23:59:59.999999", 8),
    ])
    feed("A", [cancel(7, "23:59:59.999999", 3)])
    expect chart.bars("1h") == ["14:00 10 12 10 12 200 2 ok"]
    expect chart.bars("1d") == ["00:00 7 20 7 8 500 5 ok"]
  })
}

test "a cancellation is final, and a bar whose only trade is canceled goes away" {
  with_server(() => {
    feed("A", [trade(1, "14:30:05", 10)])
    feed("A", [cancel(2, "14:31:00", 1)])
    feed("B", [trade(1, "14:30:05", 10), correct(3, "14:50:00", 1, 11, dated: "14:30:05")])
    expect chart.bars("1m") == []
    expect chart.bars("1d") == []
  })
}

test "the last correction that was sent wins, and can move a trade to another bar or stock" {
  with_server(() => {
    feed("A", [trade(1, "14:30:05", 10), trade(2, "14:30:06", 99)])
    feed("A", [correct(4, "14:50:00", 2, 12, dated: "14:36:00")])
    feed("B", [correct(3, "14:50:00", 2, 50, dated: "14:30:06")])
    expect chart.bars("5m") == ["14:30 10 10 10 10 100 1 ok", "14:35 12 12 12 12 100 1 ok"]
    expect chart.bars("1h") == ["14:00 10 12 10 12 200 2 ok"]

    feed("A", [correct(5, "14:50:00", 1, 10, dated: "14:30:05", symbol: "BOLT")])
    expect chart.bars("1h") == ["14:00 12 12 12 12 100 1 ok"]
    expect Chart { ..chart, symbol: "BOLT" }.bars("1h") == ["14:00 10 10 10 10 100 1 ok"]
  })
}

test "a correction of a correction is about the same trade, in whichever order they arrive" {
  lines = [
    trade(1, "14:30:05", 10),
    correct(2, "14:30:06", 1, 99, dated: "14:30:05"),
    correct(3, "14:30:07", 2, 11, dated: "14:30:05"),
  ]
  order = each([0, 1, 2], [0, 2, 1], [1, 0, 2], [1, 2, 0], [2, 0, 1], [2, 1, 0])
  with_server(look_back: "1m", () => {
    for index in order { feed("A", [lines[index]]) }

    expect chart.bars("1m") == ["14:30 11 11 11 11 100 1 ok"]
  })
}

test "a chain of 5,000 corrections comes to one trade, sent in order, in reverse or shuffled" {
  set_time_limit(120s)
  var lines = List.filled_by(4_999, index => {
    correct(index + 2, "14:30:06", index + 1, Dollars(1) * (index + 2), dated: "14:30:05")
  })

  var rng = random.new(1)
  match each("in order", "reversed", "shuffled") {
    "reversed" => lines.reverse()
    "shuffled" => rng.shuffle(edit lines)
    else => {}
  }

  with_server(look_back: "1m", () => {
    feed("A", [trade(1, "14:30:05", 10)])
    for datagram in lines.chunks(100) { feed("A", datagram, pause: 100ms) }

    wait(1s)
    expect chart.bars("1m") == ["14:30 5000 5000 5000 5000 100 1 ok"]
  })
}

test "canceling a correction cancels its trade, once that correction has arrived" {
  with_server(look_back: "1m", () => {
    feed("A", [trade(1, "14:30:05", 10), cancel(3, "14:30:07", 2)])
    expect chart.bars("1m")
      == ["14:29 - - - - 0 0 incomplete", "14:30 10 10 10 10 100 1 incomplete"]

    cursor = cursor_now()
    feed("A", [correct(2, "14:30:06", 1, 99, dated: "14:30:05")])
    expect chart.bars("1m") == []
    expect chart.changes("1m", cursor) == ["14:29 - - - - 0 0 ok", "14:30 - - - - 0 0 ok"]
  })
}

test "times keep their microseconds when they're saved" {
  with_server(look_back: "1500us", () => {
    feed("A", [trade(1, "14:30:00.000002", 10), trade(2, "14:30:00.000001", 11)])
    feed("A", [trade(3, "14:30:59.999998", 12), trade(4, "14:30:59.999999", 13)])
    restart()
    feed("A", [cancel(5, "14:31:00.000001", 4)])
    expect chart.bars("1m") == ["14:30 11 12 10 12 300 3 ok"]
  })
}

test "the earliest and latest times, and the largest values, are saved like any others" {
  first = "0000-01-01T00:00:00Z"
  last = "9999-12-31T23:59:59.999999Z"
  with_server(() => {
    longest = "99999999h"
    restart(arguments(look_back: each("0s", longest)) + ["--look-ahead", each("0s", longest)])
    feed("A", [
      trade(2, first, 1000000000, dated: last, shares: 1000000000),
      heartbeat(999999999999999999, last),
      trade(1000000000000000000, last, 0.0001, dated: first, shares: 1),
    ])
    restart()
    expect Chart { from: "9999-12-31T00:00:00Z", to: last }.bars("1d") == [
      "9999-12-31T00:00:00Z 1000000000 1000000000 1000000000 1000000000 1000000000 1 incomplete",
    ]
    expect Chart { from: first, to: "0000-01-01T00:01:00Z" }.bars("1m")
      == ["{first} 0.0001 0.0001 0.0001 0.0001 1 1 incomplete"]
    expect chart.bars("1h") == ["14:00 - - - - 0 0 incomplete"]
  })
}

// ## The whole server against the model

fn read_bar(line: Str) -> Shown? {
  [begin, first, high, low, last, volume, count, mark] = line.words().list() else return none
  Shown {
    start: try time.parse(begin),
    prices: [first, high, low, last].filter_map(word => Price.of(try Dollars.read(word))),
    volume: try volume.to_int(),
    trades: try count.to_int(),
    is_incomplete: mark == "incomplete",
  }
}

fn compare_charts(model: Model, messages: [Message]) {
  for asked in windows_near_trades(messages) {
    reply = ask("BARS {asked.symbol} {asked.length.label} {asked.from} {asked.to}")
    expected = model.bars(asked.symbol, asked.length.duration, asked.from, asked.to)
    expect reply[0].starts_with("OK {expected.size} ")
    expect reply[1..].filter_map(line => read_bar(line)) == expected
  }
}

// This is what a customer relies on, and it doesn't depend on the model's rule for marks.
fn check_unmarked_bars(truth: Model, messages: [Message]) {
  for asked in windows_near_trades(messages) {
    reply = ask("BARS {asked.symbol} {asked.length.label} {asked.from} {asked.to}")
    shown = reply[1..].filter_map(line => read_bar(line))
    marked = shown.filter(bar => bar.is_incomplete).map(bar => bar.start)
    expected = truth.bars(asked.symbol, asked.length.duration, asked.from, asked.to)
    expect shown.filter(bar => not bar.is_incomplete)
      == expected.filter(bar => not marked.has(bar.start))
  }
}

test "a bar that says ok lacks no lost trade, though the clocks differ by a second" (seed: u64) {
  set_time_limit(120s)
  with_server(() => {
    var rng = random.new(seed)
    var truth = Model { price_kinds: ["regular"], volume_kinds: ["odd_lot"], look_back: 10s }
    messages = skewed_feed(edit rng)
    for message in messages { truth.deliver(message) }

    // The loss of the last message can't be noticed.
    lost = each(1..messages.size)
    feed("A", messages.filter(message => message.number != lost).map(message_line))
    check_unmarked_bars(truth, messages)
  })
}

test "a bar that says ok lacks no trade that came with a number already in use" (seed: u64) {
  set_time_limit(120s)
  with_server(() => {
    var rng = random.new(seed)
    var messages = List<Message>()
    for delay in [0m, 1m + 1m * rng.below(2), 72h] {
      restarted = skewed_feed(edit rng, around: midnight + delay)
      sent = if messages.is_empty() { restarted } else { restarted.filter(_ => rng.below(4) == 0) }
      feed(if rng.below(2) == 0 { "A" } else { "B" }, sent.map(message_line))
      messages.extend(sent)
    }

    // Here every trade has a number of its own.
    var truth = Model { price_kinds: ["regular"], volume_kinds: ["odd_lot"], look_back: 10s }
    for index, message in messages { truth.deliver(Message { ..message, number: index + 1 }) }

    check_unmarked_bars(truth, messages)
  })
}

// This reaches what the proofs don't: the datagrams, the inbox, the rows on disk and the replies.
test "a random feed gives the model's bars, through a power failure" (seed: u64) {
  set_time_limit(120s)
  with_server(() => {
    var rng = random.new(seed)
    var model = Model { price_kinds: ["regular"], volume_kinds: ["odd_lot"], look_back: 10s }
    messages = wild_feed(edit rng, :wide)
    batches = random_batches(edit rng, messages)
    last_before_failure = rng.below(batches.size)
    for index, batch in batches {
      feed(if rng.below(2) == 0 { "A" } else { "B" }, batch.map(message_line))
      model.deliver_together(batch)

      if index == last_before_failure {
        power_loss()
        restart()
      }
    }

    compare_charts(model, messages)
  })
}

// The model never hears of the strays. Each has the number after the last, but a real message comes
// between any two on one feed.
test "lone strays make no difference to the bars, whatever they say and wherever they come" (
  seed: u64,
) {
  set_time_limit(120s)
  with_server(() => {
    var rng = random.new(seed)
    var model = Model { price_kinds: ["regular"], volume_kinds: ["odd_lot"], look_back: 10s }
    messages = wild_feed(edit rng, :wide)
    var stray_number = each(messages.size + 10_001, 9_000_000_000)
    for batch in random_batches(edit rng, messages) + [copy messages] {
      var lines = batch.map(message_line)
      stray = Message { ..messages[rng.below(messages.size)], number: stray_number }
      lines.insert(rng.below(lines.size), message_line(stray))
      stray_number += 1
      feed(if rng.below(2) == 0 { "A" } else { "B" }, lines)
      for message in batch { model.deliver(message) }

      if rng.below(8) == 0 { restart() }
    }

    compare_charts(model, messages)
    expect ask("GAPS") == ["OK 0"]
  })
}

// The feeds disagree about every number, so the bars show which message was taken first.
test "saves that are slow or fail make no difference to the bars" (seed: u64) {
  set_time_limit(120s)
  with_server(() => {
    var rng = random.new(seed)
    var model = Model { price_kinds: ["regular"], volume_kinds: ["odd_lot"], look_back: 10s }
    var messages = wild_feed(edit rng, :wide) + wild_feed(edit rng, :wide)

    // If messages are sent out of order, a gap's marks depend on which were saved first. So then
    // the last batch fills every gap.
    is_sent_in_order = each(true, false)
    if is_sent_in_order {
      times = messages[..messages.size / 2].map(message => message.sent).sorted()
      for edit message in messages { message.sent = times[message.number - 1] }
    }

    var batches = random_batches(edit rng, messages)
    if not is_sent_in_order { batches.push(messages) }
    faults: List<scenarios.DiskFault> = [:ok, :slow(500ms), :error, :full]
    for batch in batches {
      set_disk_fault(faults[rng.below(faults.size)], optional: true)
      feed(if rng.below(2) == 0 { "A" } else { "B" }, batch.map(message_line), pause: 200ms)
      for message in batch { model.deliver(message) }
    }

    set_disk_fault(:ok)
    wait(1m)
    compare_charts(model, messages)
  })
}
