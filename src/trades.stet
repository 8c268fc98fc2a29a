// A trade, and the values that it's made of.

// A message's place in the feeds. A trade is known by the number of the message that reported it.
pub type Number = Int where 1 <= it <= 1_000_000_000_000_000_000

// These ranges are generous ones, which keep a row small and a day's volume inside an Int.
pub type Dollars = Decimal(4)
pub type Price = Dollars where 0 < it <= 1_000_000_000
pub type Shares = Int where 1 <= it <= 1_000_000_000
pub type Symbol = Text where is_name(it)
pub type Kind = Text where is_name(it)

fn is_name(text: Str) -> Bool {
  1 <= text.size <= 32
    and text.bytes.all(byte => byte.is_letter() or byte.is_digit() or byte is '.' | '-' | '_')
}

pub data Trade {
  symbol: Symbol,
  time: Moment,
  price: Price,
  shares: Shares,
  kind: Kind,
  is_in_doubt: Bool = false,  // No message says this. It's set by doubts, on the way to the bars.
}

// How a trade changed. A side is none if the trade didn't count then.
pub data Revision { number: Number, before: Trade?, after: Trade? }

// How long before and after a message was sent the trade that it's about may be dated.
pub data Reach { back: Duration, ahead: Duration }

pub spec fn Reach.is_valid(self) -> Bool { @back >= 0s and @ahead >= 0s }

// The message that was sent at `sent` put the trade with this number at `time`, or found it there.
pub data Mention { number: Number, sent: Moment, time: Moment }

pub fn Mention.is_within(self, reach: Reach) -> Bool {
  @sent - reach.back <= @time <= @sent + reach.ahead
}

// What the trade with this number becomes, if it starts as `trade`.
pub spec fn revised(trade: Trade?, number: Number, revisions: [Revision]) -> Trade? {
  last = revisions.last() else return trade
  if last.number == number { return last.after }
  revised(trade, number, revisions[..revisions.size - 1])
}

// Whether each of that trade's revisions begins where the one before it ended.
pub spec fn follow_on(trade: Trade?, number: Number, revisions: [Revision]) -> Bool {
  last = revisions.last() else return true
  earlier = revisions[..revisions.size - 1]
  follow_on(trade, number, earlier)
    and (last.number != number or last.before == revised(trade, number, earlier))
}

pub spec fn names(revisions: [Revision], number: Number) -> Bool {
  any revision in revisions { revision.number == number }
}

pub proof fn one_more_revision(revisions: [Revision], last: Revision) {
  claim every number: Number {
    names(revisions + [last], number) == (names(revisions, number) or last.number == number)
  }

  claim every trade: Trade? {
    every number: Number {
      spec so_far = revised(trade, number, revisions)
      revised(trade, number, revisions + [last])
          == (if last.number == number { last.after } else { so_far })
        and follow_on(trade, number, revisions + [last])
          == (follow_on(trade, number, revisions)
            and (last.number != number or last.before == so_far))
    }
  }
}
