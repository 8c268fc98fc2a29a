// Which of the messages about one trade decides what it is, whatever order they arrive in.
import ./trades { Number, Trade }

// A correction restates the whole trade, and `by` is the number of its own message.
pub type Standing = unheard | reported(Trade) | corrected(by: Number, trade: Trade) | canceled

// A cancellation is final. Short of that, the last correction that was sent wins.
pub fn Standing.combine(self, news: Standing) -> Standing {
  claim result == self or result == news
  claim if self is :canceled or news is :canceled { result.trade() is none }
  claim (result is :canceled) == (self is :canceled or news is :canceled)
  claim if self is :unheard { result == news }
  claim if self is :unheard and news is :reported(trade) { result.trade() == trade }
  claim if self is :reported(_) and news is :corrected(_, trade) { result.trade() == trade }
  claim if self is :corrected(earlier, _) and news is :corrected(later, trade) and earlier < later {
    result.trade() == trade
  }

  is_overruled = match (self, news) {
    (_, :unheard) | (:canceled, _) => false
    (:unheard, _) | (_, :canceled) => true
    (_, :reported(_)) => false
    (:reported(_), :corrected(_, _)) => true
    (:corrected(current, _), :corrected(next, _)) => next > current
  }

  if is_overruled { news } else { self }
}

// Returns the trade as it counts in the bars, if it does.
pub fn Standing.trade(self) -> Trade? {
  match self {
    :reported(trade) | :corrected(_, trade) => trade
    :unheard | :canceled => none
  }
}

// Two different messages can't have the same number, and a trade's number is its report's.
spec fn can_both_be_sent(a: Standing, b: Standing) -> Bool {
  match (a, b) {
    (:reported(_), :reported(_)) => a == b
    (:corrected(first, _), :corrected(second, _)) => first != second or a == b
    else => true
  }
}

pub proof fn order_and_repeats_are_ignored(standing: Standing, a: Standing, b: Standing) {
  require can_both_be_sent(a, b)

  claim standing.combine(a).combine(b) == standing.combine(b).combine(a)
  claim standing.combine(a).combine(a) == standing.combine(a)
}
