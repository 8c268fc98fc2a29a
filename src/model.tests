// A slow, plain model of the bars, written from SPEC.md and README.md. It works each bar out afresh
// from the messages that have arrived, and calls none of the program's functions.
import time
import ./calendar { Row }
import ./messages { Message }
import ./trades { Price, Trade }

// `prices` has the first, highest, lowest and last, or is empty.
pub data Shown { start: Moment, prices: List<Price>, volume: Int, trades: Int, is_incomplete: Bool }

// A number that hasn't arrived, and the times between which it's taken to have been sent.
pub data Lost { number: Int, shown_by: Message, earliest: Moment, latest: Moment }

pub data Model {
  arrived: List<Message> = [],
  dropped: List<Message> = [],
  missing: List<Lost> = [],
  price_kinds: List<Text>,
  volume_kinds: List<Text>,
  look_back: Duration,
  look_ahead: Duration = 1s,
  closing_auction: Duration = 0s,
}

pub fn Model.deliver(edit self, message: Message) {
  if @arrived.first_where(earlier => earlier.number == message.number) is some(kept) {
    if kept.body != message.body { @dropped.push(message) }
    return
  }

  @arrived.push(message)
  @arrived.sort_by(each_message => each_message.number)
  if @missing.find_where(lost => lost.number == message.number) is some(index) {
    @fill(@missing.remove(index), message)
    return
  }

  for number in 1..message.number {
    if @has(number) or @missing.any(lost => lost.number == number) { continue }
    @missing.push(@between_neighbors(number, message))
  }
}

// The server saves messages that arrive together in this order.
pub fn Model.deliver_together(edit self, messages: [Message]) {
  highest = @arrived.last()?.number else 0
  for message in messages.sorted_by(other => max(Int(other.number), highest)) { @deliver(message) }
}

fn Model.has(self, number: Int) -> Bool { @arrived.any(message => message.number == number) }

fn Model.before(self, number: Int) -> Message? {
  @arrived.last_where(message => message.number < number)
}

fn Model.between_neighbors(self, number: Int, shown_by: Message) -> Lost {
  after = @arrived.first_where(message => message.number > number)?.sent else panic("it's a gap")
  before = @before(number)?.sent else Moment.from_seconds(-62_167_219_200)
  Lost { number, shown_by, earliest: min(before, after), latest: max(before, after) }
}

fn Lost.widen(edit self, other: Lost) {
  @earliest = min(@earliest, other.earliest)
  @latest = max(@latest, other.latest)
}

// Only a message that isn't later than the one which first showed its gap can narrow it.
fn Model.fill(edit self, filled: Lost, message: Message) {
  shown = filled.shown_by.sent
  var has_neighbors = false
  for index in 0..@missing.size {
    number = @missing[index].number
    (low, high) = (min(number, message.number), max(number, message.number))
    if @arrived.any(other => low < other.number < high) { continue }
    has_neighbors = true
    var lost = @between_neighbors(number, filled.shown_by)
    if message.sent > shown or (@before(number) is some(before) and before.sent > shown) {
      lost.widen(filled)
    }

    @missing[index] = lost
  }

  if has_neighbors or message.sent <= shown { return }
  rest = @missing.filter(lost => lost.shown_by == filled.shown_by)
  heir = rest.first_where(lost => lost.number > message.number) else rest.last() else return
  for index in 0..@missing.size {
    if @before(@missing[index].number) == @before(heir.number) { @missing[index].widen(filled) }
  }
}

// Returns the number of the trade that's meant by a message which names this one.
fn Model.meant_by(self, named: Int) -> Int {
  body = @arrived.first_where(message => message.number == named)?.body
  if body is some(:correct(target, _)) and target < named { @meant_by(target) } else { named }
}

// Returns the trades that count, in order of time and then of number. A corrected one is in doubt
// if any number is missing from its own up to that correction's.
fn Model.trades(self) -> List<Trade> {
  var by_number = Map<Int, Trade>()
  for message in @arrived {
    if message.body is :trade(trade) { by_number[message.number] = trade }
  }

  for message in @arrived {
    :correct(target, trade) = message.body else continue
    number = @meant_by(target)
    is_in_doubt = @missing.any(lost => number <= lost.number < message.number)
    by_number[number] = Trade { ..trade, is_in_doubt }
  }

  for message in @arrived {
    if message.body is :cancel(target) { by_number.swap_remove(@meant_by(target)) }
  }

  by_number.entry_list().sorted_by(entry => (entry.value.time, entry.key)).map(entry => entry.value)
}

// Returns the shortest look-back that covers every message, taking them in the order of their
// numbers. A message reaches to the time that it gives its trade, and to any that the last one
// gave.
pub fn Model.longest_reach(self) -> Duration {
  var dated = Map<Int, Moment>(), longest = 0s
  for message in @arrived {
    number = match message.body {
      :cancel(target) | :correct(target, _) => @meant_by(target)
      :trade(_) | :heartbeat => message.number
    }

    if dated.swap_remove(number) is some(was) { longest = max(longest, message.sent - was) }
    if message.body is :trade(trade) | :correct(_, trade) {
      dated[number] = trade.time
      longest = max(longest, message.sent - trade.time)
    }
  }

  longest
}

fn Model.is_under_gap(self, start: Moment, end: Moment) -> Bool {
  @missing.any(lost => start - @look_ahead <= lost.latest and end + @look_back > lost.earliest)
}

fn Model.is_near_conflict(self, start: Moment, end: Moment) -> Bool {
  @dropped.any(message => start - @look_ahead <= message.sent < end + @look_back)
}

pub fn Model.conflict_count(self) -> Size { Set.of(@dropped.map(message => message.number)).size }

fn holds(parts: [(Moment, Moment)], moment: Moment) -> Bool {
  parts.any(((start, end)) => start <= moment < end)
}

// Each part or allowance has a start and an end. Returns none if there's no bar to show.
fn Model.bar_of(
  self,
  counted: [Trade],
  parts: [(Moment, Moment)],
  allowances: [(Moment, Moment)] = [],
) -> Shown? {
  inside = counted.filter(trade => {
    holds(parts, trade.time) or (trade.kind == "closing" and holds(allowances, trade.time))
  })

  prices = inside.filter(trade => @price_kinds.has(trade.kind)).map(trade => trade.price)
  ranked = prices.sorted()
  last = prices.size - 1
  is_incomplete = (parts + allowances).any(
    ((start, end)) => @is_under_gap(start, end) or @is_near_conflict(start, end)
  )
    or inside.any(trade => {
      trade.is_in_doubt or not (@price_kinds.has(trade.kind) or @volume_kinds.has(trade.kind))
    })

  if inside.is_empty() and not is_incomplete { return none }
  Shown {
    start: parts[0].0,
    prices: if last < 0 { [] } else { [prices[0], ranked[last], ranked[0], prices[last]] },
    volume: inside.sum(trade => Int(trade.shares)),
    trades: inside.size,
    is_incomplete,
  }
}

// `from` has to be the start of a period.
pub fn Model.bars(self, symbol: Str, length: Duration, from: Moment, to: Moment) -> List<Shown> {
  counted = @trades().filter(trade => trade.symbol == symbol)
  var shown = List<Shown>(), start = from
  while start < to {
    if @bar_of(counted, [(start, start + length)]) is some(bar) { shown.push(bar) }
    start += length
  }

  shown
}

// Returns the parts of each period with HOURS.
fn trading_periods(rows: [Row], label: Str) -> List<List<(Moment, Moment)>> {
  var by_name = Map<Int, List<(Moment, Moment)>>()
  for row in rows {
    day_number = Int(row.day.day_number())
    if label is "1d" | "1w" {
      name = if label == "1d" { day_number } else { day_number - row.day.weekday() }
      by_name.get_or_insert(name, []).push((row.open, row.close))
      continue
    }

    length = time.parse_duration(label) else panic("that's a length")
    var start = row.open
    while start < row.close {
      by_name[start.seconds()] = [(start, min(start + length, row.close))]
      start += length
    }
  }

  by_name.values()
}

// Returns the time after each day's last close in which a closing trade still counts.
fn Model.allowances(self, rows: [Row]) -> List<(Moment, Moment)> {
  var found = List<(Moment, Moment)>()
  for row in rows {
    later = rows.filter(other => other.open >= row.close)
    if later.any(other => other.day == row.day) { continue }
    var end = row.close + @closing_auction
    for other in later { end = min(end, other.open) }

    if end > row.close { found.push((row.close, end)) }
  }

  found
}

pub fn Model.hours_bars(
  self,
  rows: [Row],
  symbol: Str,
  label: Str,
  from: Moment,
  to: Moment,
) -> List<Shown> {
  counted = @trades().filter(trade => trade.symbol == symbol)
  allowances = @allowances(rows)
  trading_periods(rows, label)
    .filter(parts => parts.any(part => part.1 > from) and parts.any(part => part.0 < to))
    .filter_map(parts => {
      @bar_of(counted, parts, allowances.filter(((close, _)) => holds(parts, close - 1m)))
    })
}
