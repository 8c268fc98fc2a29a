// Random feeds, with losses, repeats and shuffling. The trades are around a midnight, where a
// period of every length begins.
import random
import time
import ./calendar { Row }
import ./messages { Body, Message }
import ./periods { Length }
import ./requests { Window }
import ./trades { Dollars, Number, Trade }

pub const midnight = Moment.from_seconds(20_000 * 86_400)
const message_count = 24
pub const symbols: [Str] = ["A", "AA"]
const kind_names: [Str] = ["regular", "regular", "regular", "regular", "odd_lot", "novel"]

// A narrow feed stays within ten minutes of midnight. A wide one uses two days, two hours of each
// day, two quarters of each hour and so on, so that a bar of any length has trades in two parts.
pub type Spread = narrow | wide

// Few choices give many ties, and the jitter gives times just beside a period's edge.
fn random_time(edit rng: random.Rng, spread: Spread) -> Moment {
  var time = midnight + 1us * (rng.below(3) - 1)
  match spread {
    :narrow => time += 30s * (rng.below(40) - 20)
    :wide => for step in [-24h, 13h, 30m, 5m, 2m] { time += step * rng.below(2) }
  }

  time
}

fn random_trade(edit rng: random.Rng, time: Moment) -> Trade {
  Trade {
    symbol: symbols[rng.below(symbols.size)],
    time,
    price: Dollars.units(1 + rng.below(9)),
    shares: 1 + rng.below(9),
    kind: kind_names[rng.below(kind_names.size)],
  }
}

// Nothing about this feed is in order, and it may cancel or correct any number at all.
pub fn wild_feed(edit rng: random.Rng, spread: Spread) -> List<Message> {
  List.filled_by(message_count, index => {
    trade = random_trade(edit rng, random_time(edit rng, spread))
    target = 1 + rng.below(message_count)
    body: Body = match rng.below(8) {
      0 => :heartbeat
      1 => :cancel(target)
      2 | 3 => :correct(target, trade)
      else => :trade(trade)
    }

    Message { number: index + 1, sent: random_time(edit rng, spread), body }
  })
}

// Most of these are corrections, and most name one of the last few numbers. The others may name
// their own, or a higher one.
pub fn chained_feed(edit rng: random.Rng) -> List<Message> {
  List.filled_by(message_count, index => {
    // There are only two times, so that the trades' numbers have ties to settle.
    trade = random_trade(edit rng, midnight - 1m * rng.below(2))
    target = max(1, index + 1 + if rng.below(6) == 0 { rng.below(3) } else { -1 - rng.below(4) })
    body: Body = match rng.below(12) {
      _ if index == 0 => :trade(trade)
      0 => :cancel(target)
      1 | 2 | 3 => :trade(trade)
      else => :correct(target, trade)
    }

    Message { number: index + 1, sent: midnight, body }
  })
}

// This one sends a message every 45 seconds, and none reaches back more than three minutes.
pub fn orderly_feed(edit rng: random.Rng) -> List<Message> {
  var feed = List<Message>()
  for number in 1..=message_count {
    sent = midnight - 9m + 45s * number
    trade = random_trade(edit rng, sent - 30s * rng.below(4))
    target = number - 1 - rng.below(2)
    can_amend = feed.get(target - 1)?.body is some(:trade(_))
    body: Body = match rng.below(4) {
      0 if can_amend => :cancel(target)
      1 if can_amend => :correct(target, trade)
      else => :trade(trade)
    }

    feed.push(Message { number, sent, body })
  }

  feed
}

// Which of a trade's numbers its cancellations and corrections name.
pub type Naming = original | latest | any_of_them

// A trade's numbers so far, and the time that the last of them gave it.
data Story { numbers: List<Number>, dated: Moment }

// This one keeps every rule. Its messages are in order and name earlier ones, and none reaches back
// over a minute. But corrections walk a trade far from where it began, even once it's canceled.
pub fn drifting_feed(edit rng: random.Rng, naming: Naming) -> List<Message> {
  var feed = List<Message>(), stories = List<Story>()
  for number in 1..=message_count {
    sent = midnight - 6m + 25s * number
    trade = Trade { ..random_trade(edit rng, sent - 10s * rng.below(4)), kind: "regular" }
    stories.retain(story => sent - story.dated <= 1m)
    choice = rng.below(12)
    body: Body = if choice == 0 {
      :heartbeat
    } else if choice == 1 or stories.is_empty() {
      stories.push(Story { numbers: [number], dated: trade.time })
      :trade(trade)
    } else {
      edit story = stories[rng.below(stories.size)]
      target = story.numbers[
        match naming {
          :original => 0
          :latest => story.numbers.size - 1
          :any_of_them => rng.below(story.numbers.size)
        }
      ]
      if choice == 2 {
        :cancel(target)
      } else {
        story = Story { numbers: story.numbers + [number], dated: trade.time }
        :correct(target, trade)
      }
    }

    feed.push(Message { number, sent, body })
  }

  feed
}

// These trades are sent in the seconds near `around`, and each is dated up to a second before or
// after its message. None is of an unknown kind, which would mark its bar anyway.
pub fn skewed_feed(edit rng: random.Rng, around: Moment = midnight) -> List<Message> {
  List.filled_by(8, index => {
    sent = around + 250ms * (index - 5)
    trade = random_trade(edit rng, sent + 500ms * (rng.below(5) - 2))
    Message { number: index + 1, sent, body: :trade(Trade { ..trade, kind: "regular" }) }
  })
}

// Adds a few messages whose numbers are in use. Some differ only in when they were sent, and some
// only in what they say.
pub fn with_conflicts(edit rng: random.Rng, feed: [Message], spread: Spread) -> List<Message> {
  others = wild_feed(edit rng, spread)
  feed + List.filled_by(rng.below(5), index => {
    original = feed[rng.below(3)]
    match rng.below(3) {
      0 => Message { ..original, sent: others[index].sent }
      1 => Message { ..original, body: others[index].body }
      else => Message { ..others[index], number: original.number }
    }
  })
}

// Makes about half of the trades and corrections `closing`.
pub fn with_closings(edit rng: random.Rng, feed: [Message]) -> List<Message> {
  feed.map(message => {
    body: Body = match message.body {
      :trade(trade) => :trade(Trade { ..trade, kind: "closing" })
      :correct(target, trade) => :correct(target, Trade { ..trade, kind: "closing" })
      :cancel(_) | :heartbeat => message.body
    }

    if rng.below(2) == 0 { message } else { Message { ..message, body } }
  })
}

// Each of two feeds loses about a quarter of the messages.
pub fn random_batches(edit rng: random.Rng, feed: [Message]) -> List<List<Message>> {
  var deliveries = (feed + feed).filter(_ => rng.below(4) > 0)
  rng.shuffle(edit deliveries)
  deliveries.chunks(2 + rng.below(10)).map(batch => copy batch)
}

// A wide feed has too many periods to check them all, so these are the ones around each trade.
pub fn windows_near_trades(feed: [Message]) -> List<Window> {
  var windows = List<Window>()
  for message in feed {
    :trade(trade) | :correct(_, trade) = message.body else continue
    for length in Length.all {
      from = trade.time.round_down(length.duration) - length.duration
      to = from + length.duration * 3
      windows.push_unique(Window { symbol: trade.symbol, length, from, to })
    }
  }

  windows
}

// The rows open and close near the trades, and often touch. Their days cross the ends of weeks.
pub fn random_rows(edit rng: random.Rng, spread: Spread) -> List<Row> {
  var edges =
    List.filled_by(8, _ => random_time(edit rng, spread).round_down(1m) + 1m * rng.below(2))
  edges += [midnight - 1m * (11 + rng.below(90)), midnight + 1m * (11 + rng.below(90))]
  if rng.below(2) == 0 { edges += [midnight - 24h, midnight, midnight + 24h] }
  edges.sort()
  edges.dedup()

  var rows = List<Row>(), day = time.date(midnight), day_opened = edges[0]
  for index in 1..edges.size {
    if not rows.is_empty() and rng.below(3) == 0 { continue }
    if edges[index] - day_opened > 24h or rng.below(3) == 0 {
      day = day.plus_days(1 + rng.below(3)) else panic("that's a date")
      day_opened = edges[index - 1]
    }

    rows.push(Row { day, open: edges[index - 1], close: edges[index] })
  }

  rows
}

pub fn calendar_text(rows: [Row]) -> Text {
  "day,open,close\n{rows.map(row => "{row.day},{row.open},{row.close}\n").join("")}"
}
