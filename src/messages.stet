// The messages that the feeds carry, and how they're read from a datagram.
must not panic

import time
import ./gaps { Stamp }
import ./standing { Standing }
import ./trades { Dollars, Kind, Number, Price, Shares, Symbol, Trade }

pub type Body = trade(Trade) | cancel(Number) | correct(Number, Trade) | heartbeat

// A correction's number is another name for the one that it corrects, if that's lower. So no chain
// of links can go round in a circle.
pub fn Body.link(self, own_number: Number) -> Number? {
  if self is :correct(target, _) and target < own_number { target } else { none }
}

// Returns the trade as this message gives it, if it does.
pub fn Body.trade_given(self) -> Trade? {
  if self is :trade(trade) | :correct(_, trade) { trade } else { none }
}

// `sent` is when the exchange sent the message, which may be long after the trade that it's about.
pub data Message { number: Number, sent: Moment, body: Body }

pub fn Message.stamp(self) -> Stamp { Stamp { number: @number, sent: @sent } }

// Returns the number by which this names its trade, and what it says of that trade.
pub fn Message.news(self) -> (Number, Standing)? {
  match @body {
    :trade(trade) => (@number, :reported(trade))
    :cancel(target) => (target, :canceled)
    :correct(target, trade) => (target, :corrected(@number, trade))
    :heartbeat => none
  }
}

pub data Datagram { messages: List<Message> = [], bad_lines: Size = 0, strays: List<Number> = [] }

// A bad line is left out, and doesn't spoil the others.
pub fn parse_datagram(bytes: [u8]) -> Datagram {
  // A web page can send STUN messages to a local port, with lines of its choice inside. Those
  // always have a zero byte.
  if bytes.has(0) { return Datagram { bad_lines: 1 } }

  lines = bytes.split('\n').filter(line => not line.trim().is_empty())
  parsed = lines.map(line => parse_line(line))
  Datagram {
    messages: parsed.filter_map(message => message),
    bad_lines: parsed.count(message => message is none),
  }
}

pub fn parse_line(line: [u8]) -> Message? {
  words = (try line.utf8()).words().list()
  [number, sent, ..] = words[..] else return none
  Message {
    number: try parse_number(number),
    sent: try time.parse(sent),
    body: try parse_body(words[2..]),
  }
}

fn parse_body(words: [Str]) -> Body? {
  match words {
    ["TRADE", ..] => :trade(try parse_trade(words[1..]))
    ["CANCEL", target] => :cancel(try parse_number(target))
    ["CORRECT", target, ..] => :correct(try parse_number(target), try parse_trade(words[2..]))
    ["HEARTBEAT"] => :heartbeat
    else => none
  }
}

fn parse_trade(words: [Str]) -> Trade? {
  [symbol, traded_at, price, shares, kind] = words else return none
  Trade {
    symbol: try Symbol.of(symbol),
    time: try time.parse(traded_at),
    price: try Price.of(try Dollars.read(price)),
    shares: try Shares.of(try shares.parse_digits(10)),
    kind: try Kind.of(kind),
  }
}

fn parse_number(word: Str) -> Number? { Number.of(try word.parse_digits(10)) }
