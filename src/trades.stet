// A trade, and the values that it's made of.

// A message's place in the feeds. A trade is known by the number of the message that reported it.
pub type Number = Int where 1 <= it <= 1_000_000_000_000_000_000

// These ranges are generous ones, which keep a row small and a day's volume inside an Int.
pub type Dollars = Decimal(4)
pub type Price = Dollars where 0 < it <= 1_000_000_000
pub type Shares = Int where 1 <= it <= 1_000_000_000
pub type Symbol = Text where is_name(it)
pub type Kind = Text where is_name(it)

fn is_name(text: Str) -> Bool {
  1 <= text.size <= 32
    and text.bytes.all(byte => byte.is_letter() or byte.is_digit() or byte is '.' | '-' | '_')
}

pub data Trade { symbol: Symbol, time: Moment, price: Price, shares: Shares, kind: Kind }

// How the message that was sent at `sent` changed a trade. A side is none if the trade didn't count
// then.
pub data Revision { number: Number, sent: Moment, before: Trade?, after: Trade? }

// Returns whether the trade's time, both before and after, is in the `look_back` up to `sent`.
pub fn Revision.is_within(self, look_back: Duration) -> Bool {
  [@before?.time, @after?.time].all(
    side => side is not some(time) or @sent - look_back <= time <= @sent
  )
}
