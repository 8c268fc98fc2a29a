// These tests deliver random feeds with losses, repeats and shuffling, and compare what charts see
// with the model. The trades are around a midnight, where a period of every length begins.
import random
import ./kinds
import ./messages { Body }
import ./model { Model, Shown }
import ./periods { Length }
import ./requests { Window }
import ./trades { Dollars, Price, Trade }
import ./views { View }

const midnight = Moment.from_seconds(20_000 * 86_400)
const message_count = 24
const symbols: [Str] = ["A", "AA"]
const kind_names: [Str] = ["regular", "regular", "regular", "regular", "odd_lot", "novel"]

// A narrow feed stays within ten minutes of midnight. A wide one uses two days, two hours of each
// day, two quarters of each hour and so on, so that a bar of any length has trades in two parts.
type Spread = narrow | wide

// Few choices give many ties, and the jitter gives times just beside a period's edge.
fn random_time(edit rng: random.Rng, spread: Spread) -> Moment {
  var time = midnight + 1us * (rng.below(3) - 1)
  match spread {
    :narrow => time += 30s * (rng.below(40) - 20)
    :wide => for step in [-24h, 13h, 30m, 5m, 2m] { time += step * rng.below(2) }
  }

  time
}

fn random_trade(edit rng: random.Rng, time: Moment) -> Trade {
  Trade {
    symbol: symbols[rng.below(symbols.size)],
    time,
    price: Dollars.units(1 + rng.below(9)),
    shares: 1 + rng.below(9),
    kind: kind_names[rng.below(kind_names.size)],
  }
}

// Nothing about this feed is in order, and it may cancel or correct any number at all.
fn wild_feed(edit rng: random.Rng, spread: Spread) -> List<Message> {
  List.filled_by(message_count, index => {
    trade = random_trade(edit rng, random_time(edit rng, spread))
    target = 1 + rng.below(message_count)
    body: Body = match rng.below(8) {
      0 => :heartbeat
      1 => :cancel(target)
      2 | 3 => :correct(target, trade)
      else => :trade(trade)
    }

    Message { number: index + 1, sent: random_time(edit rng, spread), body }
  })
}

// This one sends a message every 45 seconds, and none reaches back more than three minutes.
fn orderly_feed(edit rng: random.Rng) -> List<Message> {
  var feed = List<Message>()
  for number in 1..=message_count {
    sent = midnight - 9m + 45s * number
    trade = random_trade(edit rng, sent - 30s * rng.below(4))
    target = number - 1 - rng.below(2)
    can_amend = feed.get(target - 1)?.body is some(:trade(_))
    body: Body = match rng.below(4) {
      0 if can_amend => :cancel(target)
      1 if can_amend => :correct(target, trade)
      else => :trade(trade)
    }

    feed.push(Message { number, sent, body })
  }

  feed
}

// Each of two feeds loses about a quarter of the messages.
fn random_batches(edit rng: random.Rng, feed: [Message]) -> List<List<Message>> {
  var deliveries = (feed + feed).filter(_ => rng.below(4) > 0)
  rng.shuffle(edit deliveries)
  deliveries.chunks(2 + rng.below(10)).map(batch => copy batch)
}

fn configure(edit state: State, model: Model) {
  rows =
    model.price_kinds.map(kind => "{kind},prices") + model.volume_kinds.map(kind => "{kind},volume")
  state.set_kinds(kinds.parse("kind,affects\n{rows.join("\n")}"))
  state.set_look_back(model.look_back)
}

fn start(look_back: Duration) -> (State, Model) {
  model = Model { price_kinds: ["regular"], volume_kinds: ["odd_lot"], look_back }
  var state = State()
  state.begin_run("test")
  configure(edit state, model)
  (state, model)
}

fn deliver(edit state: State, edit model: Model, batch: [Message]) {
  _ = state.apply(batch)
  for message in batch { model.deliver(message) }
}

fn windows_near_midnight() -> List<Window> {
  symbols.flat_map(symbol => Length.all.map(length => {
    reach = max(length.duration, 15m)
    Window { symbol, length, from: midnight - reach, to: midnight + reach }
  }))
}

// A wide feed has too many periods to check them all, so these are the ones around each trade.
fn windows_near_trades(feed: [Message]) -> List<Window> {
  var windows = List<Window>()
  for message in feed {
    :trade(trade) | :correct(_, trade) = message.body else continue
    for length in Length.all {
      from = trade.time.round_down(length.duration) - length.duration
      to = from + length.duration * 3
      windows.push_unique(Window { symbol: trade.symbol, length, from, to })
    }
  }

  windows
}

fn windows_for(feed: [Message], spread: Spread) -> List<Window> {
  match spread {
    :narrow => windows_near_midnight()
    :wide => windows_near_trades(feed)
  }
}

fn as_shown(view: View) -> Shown {
  View { start, bar, is_incomplete, .. } = view
  prices: List<Price> = if bar.prices is some(p) {
    [p.first.price, p.high, p.low, p.last.price]
  } else {
    []
  }

  Shown { start, prices, volume: bar.volume, trades: bar.trades, is_incomplete }
}

fn fetch(state: State, window: Window) -> List<Shown> { views.bars(state, window).map(as_shown) }

fn Model.window(self, window: Window) -> List<Shown> {
  @bars(window.symbol, window.length.duration, window.from, window.to)
}

// Returns what a chart has after it fetches a window from `before`, and then asks `after` for the
// changes.
fn updated_chart(before: State, after: State, window: Window) -> List<Shown> {
  var chart = Map.of(fetch(before, window), bar => (bar.start, bar))
  changes = views.changes(after, window, before.history.now) else panic("the cursor is stale")
  for view in changes { chart[view.start] = as_shown(view) }

  chart.values().filter(bar => bar.trades > 0 or bar.is_incomplete).sorted_by(bar => bar.start)
}

fn compare_after_each_batch(edit rng: random.Rng, feed: List<Message>, windows: [Window]) {
  var (state, model) = start(look_back: 30s * rng.below(4))
  var visits: List<State> = [copy state]

  // The last batch fills every gap.
  for batch in random_batches(edit rng, feed) + [feed] {
    deliver(edit state, edit model, batch)
    last_visit = visits[rng.below(visits.size)]
    for window in windows {
      expected = model.window(window)
      expect fetch(state, window) == expected
      expect updated_chart(last_visit, state, window) == expected
    }

    visits.push(copy state)
  }

  expect state.tape.gap_count() == 0
}

test "the bars agree with the model, and a chart that asks for changes keeps up" (seed: u64) {
  set_time_limit(120s)
  var rng = random.new(seed)
  feed = if rng.below(2) == 0 { wild_feed(edit rng, :narrow) } else { orderly_feed(edit rng) }
  compare_after_each_batch(edit rng, feed, windows_near_midnight())
}

test "the bars and changes agree with the model across quarters, hours and days" (seed: u64) {
  set_time_limit(120s)
  var rng = random.new(seed)
  feed = wild_feed(edit rng, :wide)
  compare_after_each_batch(edit rng, feed, windows_near_trades(feed))
}

test "a bar that isn't marked is what it would be if nothing had been lost" (seed: u64) {
  var rng = random.new(seed)
  var (state, model) = start(look_back: 3m)
  feed = orderly_feed(edit rng)
  for message in feed { model.deliver(message) }

  // The loss of the last message can't be noticed.
  for batch in random_batches(edit rng, feed) + [copy feed.last_items(1)] { _ = state.apply(batch) }

  for window in windows_near_midnight() {
    shown = fetch(state, window)
    marked = shown.filter(bar => bar.is_incomplete).map(bar => bar.start)
    expect shown.filter(bar => not bar.is_incomplete)
      == model.window(window).filter(bar => not marked.has(bar.start))
  }
}

test "new settings reach every bar, though messages arrive during the recount" (seed: u64) {
  set_time_limit(120s)
  var rng = random.new(seed)
  var (state, model) = start(look_back: 1m)
  spread = each(Spread.all)
  feed = wild_feed(edit rng, spread)
  batches = random_batches(edit rng, feed)
  for batch in batches[..batches.size / 2] { deliver(edit state, edit model, batch) }

  last_visit = copy state
  model = Model {
    ..model,
    price_kinds: ["odd_lot", "novel"],
    volume_kinds: ["regular"],
    look_back: 30s * rng.below(5),
  }

  configure(edit state, model)
  for batch in batches[batches.size / 2..] {
    state.recount_some(3)
    deliver(edit state, edit model, batch)
  }

  while state.charts.is_recounting() { state.recount_some(3) }

  for window in windows_for(feed, spread) {
    expect fetch(state, window) == model.window(window)
    expect updated_chart(last_visit, state, window) == model.window(window)
  }
}
