// Random feeds through the whole server, compared with the model.
import random
import time
import server/scenarios { power_loss, set_disk_fault, wait }
import ../messages { Message }
import ../model { Model, Shown }
import ../random_feeds { midnight, random_batches, skewed_feed, wild_feed, windows_near_trades }
import ../trades { Dollars, Price }
import ./helpers/lines { message_line }
import ./helpers/server { ask, feed, restart, with_server }

with scenarios

// This has the settings of `with_server`.
fn new_model() -> Model {
  Model { price_kinds: ["regular"], volume_kinds: ["odd_lot"], look_back: 10s }
}

fn either_feed(edit rng: random.Rng) -> Str {
  if rng.below(2) == 0 { "A" } else { "B" }
}

fn read_bar(line: Str) -> Shown? {
  [begin, first, high, low, last, volume, count, mark] = line.words().list() else return none
  Shown {
    start: try time.parse(begin),
    prices: [first, high, low, last].filter_map(word => Price.of(try Dollars.read(word))),
    volume: try volume.to_int(),
    trades: try count.to_int(),
    is_incomplete: mark == "incomplete",
  }
}

fn compare_charts(model: Model, messages: [Message]) {
  for asked in windows_near_trades(messages) {
    reply = ask("BARS {asked.symbol} {asked.length.label} {asked.from} {asked.to}")
    expected = model.bars(asked.symbol, asked.length.duration, asked.from, asked.to)
    expect reply[0].starts_with("OK {expected.size} ")
    expect reply[1..].filter_map(line => read_bar(line)) == expected
  }
}

// This is what a customer relies on, and it doesn't depend on the model's rule for marks.
fn check_unmarked_bars(truth: Model, messages: [Message]) {
  for asked in windows_near_trades(messages) {
    reply = ask("BARS {asked.symbol} {asked.length.label} {asked.from} {asked.to}")
    shown = reply[1..].filter_map(line => read_bar(line))
    marked = shown.filter(bar => bar.is_incomplete).map(bar => bar.start)
    expected = truth.bars(asked.symbol, asked.length.duration, asked.from, asked.to)
    expect shown.filter(bar => not bar.is_incomplete)
      == expected.filter(bar => not marked.has(bar.start))
  }
}

test "a bar that says ok lacks no lost trade, though the clocks differ by a second" (seed: u64) {
  set_time_limit(120s)
  with_server(() => {
    var rng = random.new(seed)
    var truth = new_model()
    messages = skewed_feed(edit rng)
    for message in messages { truth.deliver(message) }

    // The loss of the last message can't be noticed.
    lost = each(1..messages.size)
    feed("A", messages.filter(message => message.number != lost).map(message_line))
    check_unmarked_bars(truth, messages)
  })
}

test "a bar that says ok lacks no trade that came with a number already in use" (seed: u64) {
  set_time_limit(120s)
  with_server(() => {
    var rng = random.new(seed)
    var messages = List<Message>()
    for delay in [0m, 1m + 1m * rng.below(2), 72h] {
      restarted = skewed_feed(edit rng, around: midnight + delay)
      sent = if messages.is_empty() { restarted } else { restarted.filter(_ => rng.below(4) == 0) }
      feed(either_feed(edit rng), sent.map(message_line))
      messages.extend(sent)
    }

    // Here every trade has a number of its own.
    var truth = new_model()
    for index, message in messages { truth.deliver(Message { ..message, number: index + 1 }) }

    check_unmarked_bars(truth, messages)
  })
}

// This reaches what the proofs don't: the datagrams, the inbox, the rows on disk and the replies.
test "a random feed gives the model's bars, through a power failure" (seed: u64) {
  set_time_limit(120s)
  with_server(() => {
    var rng = random.new(seed)
    var model = new_model()
    messages = wild_feed(edit rng, :wide)
    batches = random_batches(edit rng, messages)
    last_before_failure = rng.below(batches.size)
    for index, batch in batches {
      feed(either_feed(edit rng), batch.map(message_line))
      model.deliver_together(batch)

      if index == last_before_failure {
        power_loss()
        restart()
      }
    }

    compare_charts(model, messages)
  })
}

// The model never hears of the strays. Each has the number after the last, but a real message comes
// between any two on one feed.
test "lone strays make no difference to the bars, whatever they say and wherever they come" (
  seed: u64,
) {
  set_time_limit(120s)
  with_server(() => {
    var rng = random.new(seed)
    var model = new_model()
    messages = wild_feed(edit rng, :wide)
    var stray_number = each(messages.size + 10_001, 9_000_000_000)
    for batch in random_batches(edit rng, messages) + [copy messages] {
      var lines = batch.map(message_line)
      stray = Message { ..messages[rng.below(messages.size)], number: stray_number }
      lines.insert(rng.below(lines.size), message_line(stray))
      stray_number += 1
      feed(either_feed(edit rng), lines)
      for message in batch { model.deliver(message) }

      if rng.below(8) == 0 { restart() }
    }

    compare_charts(model, messages)
    expect ask("GAPS") == ["OK 0"]
  })
}

// The feeds disagree about every number, so the bars show which message was taken first.
test "saves that are slow or fail make no difference to the bars" (seed: u64) {
  set_time_limit(120s)
  with_server(() => {
    var rng = random.new(seed)
    var model = new_model()
    var messages = wild_feed(edit rng, :wide) + wild_feed(edit rng, :wide)

    // If messages are sent out of order, a gap's marks depend on which were saved first. So then
    // the last batch fills every gap.
    is_sent_in_order = each(true, false)
    if is_sent_in_order {
      times = messages[..messages.size / 2].map(message => message.sent).sorted()
      for edit message in messages { message.sent = times[message.number - 1] }
    }

    var batches = random_batches(edit rng, messages)
    if not is_sent_in_order { batches.push(messages) }
    faults: List<scenarios.DiskFault> = [:ok, :slow(500ms), :error, :full]
    for batch in batches {
      set_disk_fault(faults[rng.below(faults.size)], optional: true)
      feed(either_feed(edit rng), batch.map(message_line), pause: 200ms)
      for message in batch { model.deliver(message) }
    }

    set_disk_fault(:ok)
    wait(1m)
    compare_charts(model, messages)
  })
}
