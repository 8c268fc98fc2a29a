// These tests deliver random feeds, and compare what charts see with the model.
import random
import time
import ./bars { Bar }
import ./calendar { Allowance, Calendar, Row }
import ./hours { HoursLength }
import ./hours_views
import ./kinds
import ./messages { Body, Message }
import ./model { Model, Shown }
import ./periods { Length }
import ./random_feeds {
  Naming, Spread, calendar_text, chained_feed, drifting_feed, midnight, orderly_feed,
  random_batches, random_rows, symbols, wild_feed, windows_near_trades, with_closings,
  with_conflicts,
}
import ./requests { HoursWindow, Range, Window }
import ./trades { Dollars, Number, Price, Reach, Trade }
import ./views { View }
import ./visits { Cursor }

fn configure(edit state: State, model: Model) {
  rows =
    model.price_kinds.map(kind => "{kind},prices") + model.volume_kinds.map(kind => "{kind},volume")
  state.set_kinds(kinds.parse("kind,affects\n{rows.join("\n")}"))
  state.set_reach(Reach { back: model.look_back, ahead: model.look_ahead })
}

fn start(look_back: Duration, look_ahead: Duration = 1s) -> (State, Model) {
  model = Model { price_kinds: ["regular"], volume_kinds: ["odd_lot"], look_back, look_ahead }
  var state = State()
  state.begin_run("test")
  configure(edit state, model)
  (state, model)
}

fn deliver(edit state: State, edit model: Model, batch: [Message]) {
  _ = state.apply(batch)
  for message in batch { model.deliver(message) }
}

fn windows_near_midnight() -> List<Window> {
  symbols.flat_map(symbol => Length.all.map(length => {
    reach = max(length.duration, 15m)
    Window { symbol, length, from: midnight - reach, to: midnight + reach }
  }))
}

fn windows_for(feed: [Message], spread: Spread) -> List<Window> {
  match spread {
    :narrow => windows_near_midnight()
    :wide => windows_near_trades(feed)
  }
}

fn as_shown(view: View) -> Shown {
  View { start, bar, is_incomplete, .. } = view
  prices: List<Price> = if bar.prices is some(p) {
    [p.first.price, p.high, p.low, p.last.price]
  } else {
    []
  }

  Shown { start, prices, volume: bar.volume, trades: bar.trades, is_incomplete }
}

fn fetch(state: State, window: Window) -> List<Shown> { views.bars(state, window).map(as_shown) }

fn Model.window(self, window: Window) -> List<Shown> {
  @bars(window.symbol, window.length.duration, window.from, window.to)
}

// Returns what a chart has once it has applied these changes to its bars.
fn updated(fetched: [Shown], changes: [View]) -> List<Shown> {
  var chart = Map.of(fetched, bar => (bar.start, bar))
  for view in changes { chart[view.start] = as_shown(view) }

  chart.values().filter(bar => bar.trades > 0 or bar.is_incomplete).sorted_by(bar => bar.start)
}

// Compares each window, both as it's fetched and as a chart has it once it has asked for the
// changes since its last visit.
fn compare(state: State, last_visit: State, model: Model, windows: [Window]) {
  for window in windows {
    expected = model.window(window)
    expect fetch(state, window) == expected
    expect views.changes(state, window, last_visit.history.now) is some(changes)
      and updated(fetch(last_visit, window), changes) == expected
  }
}

// ## Plain bars

fn compare_after_each_batch(edit rng: random.Rng, feed: List<Message>, windows: [Window]) {
  var (state, model) = start(look_back: 30s * rng.below(4), look_ahead: 30s * rng.below(3))
  var visits: List<State> = [copy state]

  // The last batch fills every gap.
  for batch in random_batches(edit rng, feed) + [feed] {
    deliver(edit state, edit model, batch)
    last_visit = visits[rng.below(visits.size)]
    compare(state, last_visit, model, windows)
    visits.push(copy state)
  }

  expect state.tape.gap_count() == 0
}

test "the bars agree with the model, and a chart that asks for changes keeps up" (seed: u64) {
  set_time_limit(120s)
  var rng = random.new(seed)
  feed = if rng.below(2) == 0 { wild_feed(edit rng, :narrow) } else { orderly_feed(edit rng) }
  compare_after_each_batch(edit rng, feed, windows_near_midnight())
}

test "the bars and changes agree with the model across quarters, hours and days" (seed: u64) {
  set_time_limit(120s)
  var rng = random.new(seed)
  feed = wild_feed(edit rng, :wide)
  compare_after_each_batch(edit rng, feed, windows_near_trades(feed))
}

test "the bars and changes agree with the model while chains of corrections join up" (seed: u64) {
  set_time_limit(120s)
  var rng = random.new(seed)
  feed = chained_feed(edit rng)
  compare_after_each_batch(edit rng, feed, windows_near_trades(feed))
}

fn naming(message: Message, target: Number) -> Message {
  match message.body {
    :cancel(_) => Message { ..message, body: :cancel(target) }
    :correct(_, trade) => Message { ..message, body: :correct(target, trade) }
    :trade(_) | :heartbeat => message
  }
}

// This doesn't use the model, so it doesn't share any rule for following a chain.
test "it makes no difference which of a trade's numbers a message names" (seed: u64) {
  set_time_limit(120s)
  var rng = random.new(seed)
  var numbers_by_trade = List<List<Number>>(), plain = List<Message>(), chained = List<Message>()
  for message in chained_feed(edit rng) {
    if message.body is :trade(_) { numbers_by_trade.push([message.number]) }
    edit numbers = numbers_by_trade[rng.below(numbers_by_trade.size)]
    plain.push(naming(message, numbers[0]))
    chained.push(naming(message, numbers[rng.below(numbers.size)]))
    if message.body is :correct(_, _) { numbers.push(message.number) }
  }

  var (expected, _) = start(look_back: 1m)
  var state = copy expected
  _ = expected.apply(plain)
  for batch in random_batches(edit rng, chained) + [copy chained] { _ = state.apply(batch) }

  for window in windows_near_midnight() { expect fetch(state, window) == fetch(expected, window) }
}

test "the marks of conflicts agree with the model, and follow new settings" (seed: u64) {
  set_time_limit(120s)
  var rng = random.new(seed)
  var (state, model) = start(look_back: 1m)
  spread = each(Spread.all)
  feed = with_conflicts(edit rng, wild_feed(edit rng, spread), spread)
  batches = random_batches(edit rng, feed) + [copy feed]
  for batch in batches {
    last_visit = copy state
    deliver(edit state, edit model, batch)
    model = Model { ..model, look_back: 30s * rng.below(3), look_ahead: 30s * rng.below(2) }
    configure(edit state, model)
    expect state.conflicts.number_count() == model.conflict_count()
    compare(state, last_visit, model, windows_for(feed, spread))
  }
}

test "a bar that isn't marked is what it would be if nothing had been lost" (seed: u64) {
  var rng = random.new(seed)
  var (state, model) = start(look_back: 3m)
  feed = orderly_feed(edit rng)
  for message in feed { model.deliver(message) }

  // The loss of the last message can't be noticed.
  for batch in random_batches(edit rng, feed) + [copy feed.last_items(1)] { _ = state.apply(batch) }

  for window in windows_near_midnight() {
    shown = fetch(state, window)
    marked = shown.filter(bar => bar.is_incomplete).map(bar => bar.start)
    expect shown.filter(bar => not bar.is_incomplete)
      == model.window(window).filter(bar => not marked.has(bar.start))
  }
}

// ## Replays

fn marked_minutes(state: State) -> Set<Moment> {
  window = Window { symbol: "NONE", length: :minute, from: midnight - 1h, to: midnight + 1h }
  Set.of(fetch(state, window).map(bar => bar.start))
}

// This doesn't use the model. All but the first and last messages are lost, or all but the last.
test "a replay never unmarks a message that's missing, whatever later sent it has" (seed: u64) {
  set_time_limit(120s)
  var rng = random.new(seed)
  var (state, _) = start(look_back: 30s * rng.below(3))
  var missing = orderly_feed(edit rng).map(message => Message { ..message, body: :heartbeat })
  last = missing.remove(missing.size - 1)
  if rng.below(4) > 0 { _ = state.apply([missing.remove(0)]) }
  _ = state.apply([last])

  rng.shuffle(edit missing)
  while missing.pop() is some(message) {
    before = marked_minutes(state)
    is_restamped = rng.below(2) == 0
    sent = if is_restamped { last.sent + 1us + 5m * rng.below(4) } else { message.sent }
    _ = state.apply([Message { ..message, sent }])

    after = marked_minutes(state)
    expect missing.all(lost => after.has(lost.sent.round_down(1m)))
    if missing.is_empty() {
      expect after.is_empty()
    } else if is_restamped {
      expect after.has_all(before)
    }
  }
}

// ## Catching up

test "new settings reach every bar, though messages arrive during the recount" (seed: u64) {
  set_time_limit(120s)
  var rng = random.new(seed)
  var (state, model) = start(look_back: 1m)
  spread = each(Spread.all)
  feed = wild_feed(edit rng, spread)
  batches = random_batches(edit rng, feed)
  for batch in batches[..batches.size / 2] { deliver(edit state, edit model, batch) }

  last_visit = copy state
  model = Model {
    ..model,
    price_kinds: ["odd_lot", "novel"],
    volume_kinds: ["regular"],
    look_back: 30s * rng.below(5),
    look_ahead: 30s * rng.below(3),
  }

  configure(edit state, model)
  for batch in batches[batches.size / 2..] {
    state.recount_some(3)
    deliver(edit state, edit model, batch)
  }

  while state.charts.is_recounting() { state.recount_some(3) }

  compare(state, last_visit, model, windows_for(feed, spread))
}

test "an earlier build's bars are repaired, though messages arrive meanwhile" (seed: u64) {
  set_time_limit(120s)
  var rng = random.new(seed)
  var (_, model) = start(look_back: 1m)
  feed = chained_feed(edit rng)
  batches = random_batches(edit rng, feed)
  old_count = rng.below(batches.size + 1)
  var state = State()
  configure(edit state, model)
  for batch in batches[..old_count] {
    consequences = tape.record_without_links(edit state.tape, batch)
    state.charts.revise(consequences.revisions, 0)
    opened = spans(consequences.opened, [], state.reach())
    state.marks.update(opened, spans(consequences.closed, [], state.reach()), 0)
    for message in batch { model.deliver(message) }
  }

  state.begin_run("upgraded")
  last_visit = copy state
  for batch in batches[old_count..] {
    state.merge_some(rng.below(3))
    deliver(edit state, edit model, batch)
  }

  while state.is_recounting() { state.merge_some(3) }

  compare(state, last_visit, model, windows_near_trades(feed))
}

// ## Messages that reach too far

fn reaches_too_far(batches: [List<Message>], look_back: Duration) -> Bool {
  var (state, _) = start(look_back)
  batches.flat_map(batch => state.apply(batch)).any(warning => warning is :out_of_reach(_))
}

test "a look-back that's too short is logged in any order, and an ample one in none" (seed: u64) {
  var rng = random.new(seed)
  var (_, model) = start(look_back: 0s)
  feed = drifting_feed(edit rng, each(Naming.original, Naming.latest))[..2 + rng.below(8)]
  for message in feed { model.deliver(message) }

  needed = model.longest_reach()
  shuffled = random_batches(edit rng, feed) + [copy feed]
  if needed > 0s { expect reaches_too_far(shuffled, needed - 1us) }
  expect not reaches_too_far([copy feed], needed)

  // While a correction is missing, the message after it seems to reach further than it does.
  expect not reaches_too_far(shuffled, 1h)
}

// ## Trading hours

const hours_labels: [Str] = ["1m", "5m", "15m", "1h", "1d", "1w"]

fn calendar_for(rows: [Row], allowance: Allowance = 0s) -> Calendar {
  calendar.parse(calendar_text(rows), allowance)
}

// Half of these are the whole calendar. The others begin just beside a row's open, or well past it.
fn random_range(edit rng: random.Rng, exchange: Calendar) -> Range {
  if rng.below(2) == 0 { return Range { from: midnight - 48h, to: midnight + 48h } }
  row = exchange.rows[rng.below(exchange.rows.size)]
  from = row.open + (row.close - row.open) / 2 * rng.below(2) + 1us * (rng.below(3) - 1)
  Range { from, to: from + 1us + 1m * rng.below(30) }
}

fn hours_window(symbol: Str, label: Str, range: Range) -> HoursWindow {
  HoursWindow { symbol, length: HoursLength.from_label(label) else panic("that's a length"), range }
}

fn fetch_hours(state: State, exchange: Calendar, window: HoursWindow) -> List<Shown> {
  hours_views.bars(state, exchange, window).map(as_shown)
}

// Compares a random window of each length, both as it's fetched and as a chart has it once it has
// asked for the changes since its last visit. The `stale` cursors have to be refused.
fn compare_hours(
  edit rng: random.Rng,
  state: State,
  last_visit: State,
  model: Model,
  rows: [Row],
  stale: [Cursor] = [],
) {
  exchange = calendar_for(rows, model.closing_auction)
  for label in hours_labels {
    range = random_range(edit rng, exchange)
    window = hours_window(symbols[rng.below(symbols.size)], label, range)
    expected = model.hours_bars(rows, window.symbol, label, range.from, range.to)
    expect fetch_hours(state, exchange, window) == expected
    expect hours_views.changes(state, exchange, window, last_visit.history.now) is some(changes)
      and updated(fetch_hours(last_visit, exchange, window), changes) == expected
    for cursor in stale {
      expect hours_views.changes(state, exchange, window, cursor) is none
    }
  }
}

test "the bars and changes with HOURS agree with the model, as calendars change" (seed: u64) {
  set_time_limit(120s)
  var rng = random.new(seed)
  var (state, model) = start(look_back: 30s * rng.below(4), look_ahead: 30s * rng.below(3))
  spread = each(Spread.all)
  feed = with_conflicts(edit rng, wild_feed(edit rng, spread), spread)
  var rows = List<Row>(), visits = List<State>(), stale = List<Cursor>()
  for batch in random_batches(edit rng, feed) + [copy feed] {
    if rows.is_empty() or rng.below(4) == 0 {
      replacement = random_rows(edit rng, spread)
      if replacement != rows {
        stale += visits.map(visit => visit.history.now) + [state.history.now]
        visits.clear()
      }

      rows = replacement
    }

    state.set_calendar(calendar_for(rows).digest())
    visits.push(copy state)
    deliver(edit state, edit model, batch)
    if rng.below(4) == 0 {
      model.look_back = 30s * rng.below(4)
      configure(edit state, model)
    }

    last_visit = visits[rng.below(visits.size)]
    compare_hours(edit rng, state, last_visit, model, rows, stale)
  }
}

// This doesn't use the model, since a recount leaves some minutes under each table of kinds.
test "a bar with HOURS totals the plain 1m bars in its hours, even during a recount" (seed: u64) {
  set_time_limit(120s)
  var rng = random.new(seed)
  var (state, model) = start(look_back: 0s)
  deliver(edit state, edit model, wild_feed(edit rng, :wide))
  configure(edit state, Model { ..model, price_kinds: ["novel"], volume_kinds: ["regular"] })
  state.recount_some(rng.below(30))

  exchange = calendar_for(random_rows(edit rng, :wide))
  range = Range { from: midnight - 48h, to: midnight + 48h }
  plain = views.bars(state, Window { symbol: "A", length: :minute, from: range.from, to: range.to })
    .filter(view => exchange.rows.any(row => row.open <= view.start < row.close))
  for label in hours_labels {
    shown = hours_views.bars(state, exchange, hours_window("A", label, range))
    expect shown.sum(view => view.bar.trades) == plain.sum(view => view.bar.trades)
    for index, view in shown {
      end = shown.get(index + 1)?.start else range.to
      inside = plain.filter(minute => view.start <= minute.start < end)
      var total = Bar {}
      for minute in inside { total = total.merge(minute.bar) }

      expect view.bar == total and view.is_incomplete == inside.any(minute => minute.is_incomplete)
    }
  }
}

// ## The closing auction

// A correction to another kind takes a trade out of these bars, and one to `closing` puts it in.
test "the bars of closing trades follow each correction, and a new table of kinds" {
  var (state, model) = start(look_back: 1m)
  closing = Trade { symbol: "A", time: midnight, price: 10, shares: 1, kind: "closing" }
  regular = Trade { ..closing, shares: 20, kind: "regular" }
  steps: List<(Body, Int)> = [
    (:trade(closing), 1),
    (:trade(regular), 1),
    (:correct(2, Trade { ..regular, kind: "closing" }), 21),
    (:correct(1, regular), 20),
    (:trade(Trade { ..closing, kind: "Closing" }), 20),
    (:trade(closing), 21),
    (:cancel(3), 1),
  ]
  for index, (body, volume) in steps {
    _ = state.apply([Message { number: index + 1, sent: midnight, body }])
    for length in Length.all {
      expect state.closings.charts.get(length, "A", midnight).bar.volume == volume
    }
  }

  expect state.closings.charts.get(:day, "A", midnight).bar.flagged_trades == 1
  configure(edit state, Model { ..model, price_kinds: ["closing"] })
  while state.is_recounting() { state.recount_some(3) }

  expect state.closings.charts.get(:day, "A", midnight).bar.prices?.high == closing.price
}

const allowances: [Allowance] = [0s, 1m, 2m, 5m, 31m, 1h]

// The table of kinds may say anything of `closing`, or lack it.
fn change_kinds(edit rng: random.Rng, edit state: State, edit model: Model) {
  choice = rng.below(4)
  model.price_kinds = if choice < 2 { ["regular", "closing"] } else { ["regular"] }
  model.volume_kinds = if choice == 2 { ["odd_lot", "closing"] } else { ["odd_lot"] }
  configure(edit state, model)
}

test "the bars and changes with an allowance agree with the model, as kinds change" (seed: u64) {
  set_time_limit(120s)
  var rng = random.new(seed)
  var (state, model) = start(look_back: 30s * rng.below(4), look_ahead: 30s * rng.below(3))
  spread = each(Spread.all)
  feed = with_closings(edit rng, wild_feed(edit rng, spread))
  rows = random_rows(edit rng, spread)
  model.closing_auction = allowances[rng.below(allowances.size)]
  var visits: List<State> = [copy state]
  for batch in random_batches(edit rng, feed) + [copy feed] {
    if rng.below(3) == 0 { change_kinds(edit rng, edit state, edit model) }
    state.recount_some(3)
    deliver(edit state, edit model, batch)
    visits.push(copy state)
    while state.is_recounting() { state.recount_some(3) }

    last_visit = visits[rng.below(visits.size)]
    compare_hours(edit rng, state, last_visit, model, rows)
  }
}

test "an earlier build's closing trades are copied, though messages arrive meanwhile" (seed: u64) {
  set_time_limit(120s)
  var rng = random.new(seed)
  var (state, model) = start(look_back: 1m)
  spread = each(Spread.all)
  trades = if rng.below(2) == 0 { wild_feed(edit rng, spread) } else { chained_feed(edit rng) }
  batches = random_batches(edit rng, with_closings(edit rng, trades))
  old_count = rng.below(batches.size + 1)
  for batch in batches[..old_count] { deliver(edit state, edit model, batch) }

  state.closings = Closings()
  state.begin_run("upgraded")
  for batch in batches[old_count..] {
    change_kinds(edit rng, edit state, edit model)
    state.copy_some_closings(rng.below(4))
    state.recount_some(rng.below(3))
    deliver(edit state, edit model, batch)
  }

  change_kinds(edit rng, edit state, edit model)
  while not state.closings.is_complete() { state.copy_some_closings(3) }

  while state.is_recounting() { state.recount_some(3) }

  rows = random_rows(edit rng, spread)
  model.closing_auction = 1h
  range = Range { from: midnight - 48h, to: midnight + 48h }
  for symbol in symbols {
    for label in hours_labels {
      expect fetch_hours(state, calendar_for(rows, 1h), hours_window(symbol, label, range))
        == model.hours_bars(rows, symbol, label, range.from, range.to)
    }
  }
}

// This doesn't use the model. Each trade's shares are a bit of their own, so a volume shows which
// trades it has, and one that counted twice would carry into another's bit.
test "a closing trade counts in one bar of each length, and no other outside hours does" (
  seed: u64,
) {
  set_time_limit(120s)
  var rng = random.new(seed)
  var (state, _) = start(look_back: 0s)
  rows = random_rows(edit rng, each(Spread.all))
  allowance = allowances[rng.below(allowances.size)]
  var expected = 0
  for index in 0..24 {
    edge = rows[rng.below(rows.size)].close + allowance * rng.below(3) / 2
    dated = edge + 1us * (rng.below(3) - 1)
    kind: Str = if rng.below(3) == 0 { "regular" } else { "closing" }
    trade = Trade { symbol: "A", time: dated, price: 1, shares: 1 << index, kind }
    _ = state.apply([Message { number: index + 1, sent: dated, body: :trade(trade) }])

    latest = rows.last_where(row => row.open <= dated) else continue
    is_auction = kind == "closing"
      and dated < latest.close + allowance
      and rows.last_where(row => row.day == latest.day) == latest
    if dated < latest.close or is_auction { expected += trade.shares }
  }

  range = Range { from: midnight - 48h, to: midnight + 48h }
  for label in hours_labels {
    shown = fetch_hours(state, calendar_for(rows, allowance), hours_window("A", label, range))
    expect shown.sum(bar => bar.volume) == expected
  }
}

// This is what a customer relies on, and it doesn't depend on the model's rule for marks.
test "a bar with HOURS that isn't marked lacks no lost closing trade" (seed: u64) {
  set_time_limit(120s)
  var rng = random.new(seed)
  var (state, model) = start(look_back: 3m)
  model = Model { ..model, price_kinds: ["regular", "closing", "novel"], closing_auction: 1h }
  configure(edit state, model)
  feed = with_closings(edit rng, orderly_feed(edit rng))
  for message in feed { model.deliver(message) }

  // The loss of the last message can't be noticed.
  lost = 1 + rng.below(feed.size - 1)
  _ = state.apply(feed.filter(message => message.number != lost))

  rows = [
    Row { day: time.date(midnight), open: midnight - 1h, close: midnight - 1m * rng.below(9) },
  ]
  range = Range { from: midnight - 1h, to: midnight }
  for symbol in symbols {
    for label in hours_labels {
      shown = fetch_hours(state, calendar_for(rows, 1h), hours_window(symbol, label, range))
      marked = shown.filter(bar => bar.is_incomplete).map(bar => bar.start)
      expected = model.hours_bars(rows, symbol, label, range.from, range.to)
      expect shown.filter(bar => not bar.is_incomplete)
        == expected.filter(bar => not marked.has(bar.start))
    }
  }
}

// ## Filling a gap

// Returns the bars of every length, without HOURS and with, each with the name of its chart.
fn every_chart(state: State, exchange: Calendar) -> List<(Text, Shown)> {
  var found = List<(Text, Shown)>()
  for window in windows_near_midnight() {
    found += fetch(state, window).map(bar => ("{window.symbol} {window.length.label}", bar))
  }

  range = Range { from: midnight - 1h, to: midnight + 1h }
  for symbol in symbols {
    for label in hours_labels {
      shown = fetch_hours(state, exchange, hours_window(symbol, label, range))
      found += shown.map(bar => ("{symbol} {label} HOURS", bar))
    }
  }

  found
}

// This is what a customer relies on, and it doesn't use the model or any rule for marks.
test "filling a gap never changes a bar that said ok, if the feed keeps its rules" (seed: u64) {
  set_time_limit(120s)
  var rng = random.new(seed)
  var (state, model) = start(look_back: 1m)
  configure(edit state, Model { ..model, price_kinds: ["regular", "closing"] })
  row = Row { day: time.date(midnight), open: midnight - 1h, close: midnight - 1m * rng.below(5) }
  exchange = calendar_for([row], 1h)
  feed = with_closings(edit rng, drifting_feed(edit rng, each(Naming.all)))

  // The loss of the last message can't be noticed.
  var lost = copy feed[..feed.size - 1]
  rng.shuffle(edit lost)
  lost.truncate(1 + rng.below(6))
  for batch in feed.filter(message => not lost.has(message)).chunks(5) { _ = state.apply(batch) }

  for message in lost {
    before = every_chart(state, exchange)
    marked = before.filter(((_, bar)) => bar.is_incomplete).map(((name, bar)) => (name, bar.start))
    _ = state.apply([message])
    expect every_chart(state, exchange).filter(((name, bar)) => not marked.has((name, bar.start)))
      == before.filter(((_, bar)) => not bar.is_incomplete)
  }

  expect every_chart(state, exchange).all(((_, bar)) => not bar.is_incomplete)
}

// ## Many gaps
// These tests take a second or two. If the work grew as the square of the number of gaps, they'd
// run out of time.

const gap_count = 20_000

// Every other number from `first`, one each minute.
fn alternate_heartbeats(first: Int) -> List<Message> {
  List.filled_by(gap_count, index => {
    Message { number: first + 2 * index, sent: midnight + 1m * index, body: :heartbeat }
  })
}

fn is_marked(state: State, minute: Moment) -> Bool {
  window = Window { symbol: "A", length: :minute, from: minute, to: minute + 1m }
  fetch(state, window).any(bar => bar.is_incomplete)
}

test "a new look-back is applied quickly to many gaps" {
  set_time_limit(30s)
  var (state, _) = start(look_back: 1m)
  _ = state.apply(alternate_heartbeats(first: 1))
  state.set_reach(Reach { back: 720h, ahead: 1s })
  expect is_marked(state, midnight - 720h) and not is_marked(state, midnight - 720h - 1m)
}

test "many gaps open and close quickly, whether a look-back or a jumping clock makes them overlap" {
  set_time_limit(30s)
  (look_back, jump) = each((720h, 0h), (0h, 720h))
  var (state, _) = start(look_back)
  var odd = alternate_heartbeats(first: 1)
  for index in 0..gap_count by 2 { odd[index].sent -= jump }

  _ = state.apply(odd)
  expect is_marked(state, midnight - 720h) and not is_marked(state, midnight - 720h - 1m)

  _ = state.apply(alternate_heartbeats(first: 2))
  expect not is_marked(state, midnight - 720h) and not is_marked(state, midnight + 1h)
}

// ## A long chain

// If each message followed the whole chain back, this would run out of time.
test "a long chain of corrections is quick to follow, in any order and from any link" {
  set_time_limit(60s)
  last = 30_000
  var chain = List.filled_by(last, index => {
    trade = Trade {
      symbol: "A",
      time: midnight,
      price: Dollars.units(index + 1),
      shares: 1,
      kind: "regular",
    }

    Message {
      number: index + 1,
      sent: midnight,
      body: if index == 0 { :trade(trade) } else { :correct(index, trade) },
    }
  })

  var rng = random.new(1)
  match each("in order", "reversed", "shuffled") {
    "reversed" => chain.reverse()
    "shuffled" => rng.shuffle(edit chain)
    else => {}
  }

  var (state, _) = start(look_back: 1m)
  window = Window { symbol: "A", length: :minute, from: midnight, to: midnight + 1m }
  for batch in chain.chunks(1_000) { _ = state.apply(batch) }

  expect fetch(state, window) is [Shown { trades: 1, prices, .. }]
    and prices[0] == Dollars.units(last)

  _ = state.apply(List.filled_by(last, index => {
    Message { number: last + index + 1, sent: midnight, body: :cancel(last - index) }
  }))

  expect fetch(state, window) == []
}
