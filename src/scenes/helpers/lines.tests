// Writes the feeds' messages. Unless it says otherwise, a trade is 100 regular shares of ACME, and
// is dated when its message is sent.
import time
import ../../messages { Message }
import ../../trades { Dollars, Trade }

// Most scenes happen on Friday, 2027-01-08, and give just a time of day, such as "14:30:00".
// Another day of that month is written as in "11T14:30:00", and any other time in full.
pub fn at(moment: Str) -> Text {
  if moment.ends_with("Z") { return moment }
  if moment.contains("T") { "2027-01-{moment}Z" } else { "2027-01-08T{moment}Z" }
}

pub fn heartbeat(number: Int, sent: Str) -> Text { "{number} {at(sent)} HEARTBEAT" }

pub fn cancel(number: Int, sent: Str, target: Int) -> Text { "{number} {at(sent)} CANCEL {target}" }

pub fn trade(
  number: Int,
  sent: Str,
  price: Dollars,
  kind: Str = "regular",
  dated: Str? = none,
  shares: Int = 100,
  symbol: Str = "ACME",
) -> Text {
  "{number} {at(sent)} TRADE {terms(symbol, dated else sent, price, shares, kind)}"
}

pub fn correct(
  number: Int,
  sent: Str,
  target: Int,
  price: Dollars,
  kind: Str = "regular",
  dated: Str? = none,
  shares: Int = 100,
  symbol: Str = "ACME",
) -> Text {
  "{number} {at(sent)} CORRECT {target} {terms(symbol, dated else sent, price, shares, kind)}"
}

fn terms(symbol: Str, dated: Str, price: Dollars, shares: Int, kind: Str) -> Text {
  "{symbol} {at(dated)} {price.text().without_trailing_zeros()} {shares} {kind}"
}

// Writes a message of a random feed.
pub fn message_line(message: Message) -> Text {
  body = match message.body {
    :trade(reported) => "TRADE {trade_words(reported)}"
    :cancel(target) => "CANCEL {target}"
    :correct(target, corrected) => "CORRECT {target} {trade_words(corrected)}"
    :heartbeat => "HEARTBEAT"
  }

  "{message.number} {time.format(message.sent)} {body}"
}

fn trade_words(given: Trade) -> Text {
  "{given.symbol} {time.format(given.time)} {given.price} {given.shares} {given.kind}"
}
