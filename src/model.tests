// A slow, plain model of the bars, written from SPEC.md and README.md. It works each bar out afresh
// from the messages that have arrived, and calls none of the program's functions.
import time
import ./calendar { Row }
import ./messages { Message }
import ./trades { Price, Trade }

// `prices` has the first, highest, lowest and last, or is empty.
pub data Shown { start: Moment, prices: List<Price>, volume: Int, trades: Int, is_incomplete: Bool }

pub data Model {
  arrived: List<Message> = [],
  dropped: List<Message> = [],
  price_kinds: List<Text>,
  volume_kinds: List<Text>,
  look_back: Duration,
  look_ahead: Duration = 1s,
  closing_auction: Duration = 0s,
}

pub fn Model.deliver(edit self, message: Message) {
  if @arrived.first_where(earlier => earlier.number == message.number) is some(kept) {
    if kept.body != message.body { @dropped.push(message) }
    return
  }

  @arrived.push(message)
  @arrived.sort_by(each_message => each_message.number)
}

// Returns the number of the trade that's meant by a message which names this one.
fn Model.meant_by(self, named: Int) -> Int {
  body = @arrived.first_where(message => message.number == named)?.body
  if body is some(:correct(target, _)) and target < named { @meant_by(target) } else { named }
}

// Returns the trades that count, in order of time and then of number.
fn Model.trades(self) -> List<Trade> {
  var by_number = Map<Int, Trade>()
  for message in @arrived {
    if message.body is :trade(trade) { by_number[message.number] = trade }
  }

  for message in @arrived {
    if message.body is :correct(target, trade) { by_number[@meant_by(target)] = trade }
  }

  for message in @arrived {
    if message.body is :cancel(target) { by_number.swap_remove(@meant_by(target)) }
  }

  by_number.entry_list().sorted_by(entry => (entry.value.time, entry.key)).map(entry => entry.value)
}

// Returns the shortest look-back that covers every message, taking them in the order of their
// numbers. A message reaches to the time that it gives its trade, and to any that the last one
// gave.
pub fn Model.longest_reach(self) -> Duration {
  var dated = Map<Int, Moment>(), longest = 0s
  for message in @arrived {
    number = match message.body {
      :cancel(target) | :correct(target, _) => @meant_by(target)
      :trade(_) | :heartbeat => message.number
    }

    if dated.swap_remove(number) is some(was) { longest = max(longest, message.sent - was) }
    if message.body is :trade(trade) | :correct(_, trade) {
      dated[number] = trade.time
      longest = max(longest, message.sent - trade.time)
    }
  }

  longest
}

fn Model.is_under_gap(self, start: Moment, end: Moment) -> Bool {
  if @arrived.first() is some(first) and first.number > 1 and start - @look_ahead <= first.sent {
    return true
  }

  for index in 1..@arrived.size {
    before = @arrived[index - 1]
    after = @arrived[index]
    if after.number == before.number + 1 { continue }
    begins_in_time = start - @look_ahead <= before.sent or start - @look_ahead <= after.sent
    ends_in_time = end + @look_back > before.sent or end + @look_back > after.sent
    if begins_in_time and ends_in_time { return true }
  }

  false
}

fn Model.is_near_conflict(self, start: Moment, end: Moment) -> Bool {
  @dropped.any(message => start - @look_ahead <= message.sent < end + @look_back)
}

pub fn Model.conflict_count(self) -> Size { Set.of(@dropped.map(message => message.number)).size }

fn holds(parts: [(Moment, Moment)], moment: Moment) -> Bool {
  parts.any(((start, end)) => start <= moment < end)
}

// Each part or allowance has a start and an end. Returns none if there's no bar to show.
fn Model.bar_of(
  self,
  counted: [Trade],
  parts: [(Moment, Moment)],
  allowances: [(Moment, Moment)] = [],
) -> Shown? {
  inside = counted.filter(trade => {
    holds(parts, trade.time) or (trade.kind == "closing" and holds(allowances, trade.time))
  })

  prices = inside.filter(trade => @price_kinds.has(trade.kind)).map(trade => trade.price)
  ranked = prices.sorted()
  last = prices.size - 1
  is_incomplete = (parts + allowances).any(
    ((start, end)) => @is_under_gap(start, end) or @is_near_conflict(start, end)
  ) or inside.any(trade => not @price_kinds.has(trade.kind) and not @volume_kinds.has(trade.kind))
  if inside.is_empty() and not is_incomplete { return none }
  Shown {
    start: parts[0].0,
    prices: if last < 0 { [] } else { [prices[0], ranked[last], ranked[0], prices[last]] },
    volume: inside.sum(trade => Int(trade.shares)),
    trades: inside.size,
    is_incomplete,
  }
}

// `from` has to be the start of a period.
pub fn Model.bars(self, symbol: Str, length: Duration, from: Moment, to: Moment) -> List<Shown> {
  counted = @trades().filter(trade => trade.symbol == symbol)
  var shown = List<Shown>(), start = from
  while start < to {
    if @bar_of(counted, [(start, start + length)]) is some(bar) { shown.push(bar) }
    start += length
  }

  shown
}

// Returns the parts of each period with HOURS.
fn trading_periods(rows: [Row], label: Str) -> List<List<(Moment, Moment)>> {
  var by_name = Map<Int, List<(Moment, Moment)>>()
  for row in rows {
    day_number = Int(row.day.day_number())
    if label is "1d" | "1w" {
      name = if label == "1d" { day_number } else { day_number - row.day.weekday() }
      by_name.get_or_insert(name, []).push((row.open, row.close))
      continue
    }

    length = time.parse_duration(label) else panic("that's a length")
    var start = row.open
    while start < row.close {
      by_name[start.seconds()] = [(start, min(start + length, row.close))]
      start += length
    }
  }

  by_name.values()
}

// Returns the time after each day's last close in which a closing trade still counts.
fn Model.allowances(self, rows: [Row]) -> List<(Moment, Moment)> {
  var found = List<(Moment, Moment)>()
  for row in rows {
    later = rows.filter(other => other.open >= row.close)
    if later.any(other => other.day == row.day) { continue }
    var end = row.close + @closing_auction
    for other in later { end = min(end, other.open) }

    if end > row.close { found.push((row.close, end)) }
  }

  found
}

pub fn Model.hours_bars(
  self,
  rows: [Row],
  symbol: Str,
  label: Str,
  from: Moment,
  to: Moment,
) -> List<Shown> {
  counted = @trades().filter(trade => trade.symbol == symbol)
  allowances = @allowances(rows)
  trading_periods(rows, label)
    .filter(parts => parts.any(part => part.1 > from) and parts.any(part => part.0 < to))
    .filter_map(parts => {
      @bar_of(counted, parts, allowances.filter(((close, _)) => holds(parts, close - 1m)))
    })
}
