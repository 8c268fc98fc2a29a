// Which of the messages about one trade decides what it is, whatever order they arrive in.
import ./trades { Number, Trade }

// A correction restates the whole trade, and `by` is the number of its own message.
pub type Standing = unheard | reported(Trade) | corrected(by: Number, trade: Trade) | canceled

// A cancellation is final. Short of that, the last correction that was sent wins.
pub fn Standing.combine(self, news: Standing) -> Standing {
  is_overruled = match (self, news) {
    (_, :unheard) | (:canceled, _) => false
    (:unheard, _) | (_, :canceled) => true
    (_, :reported(_)) => false
    (:reported(_), :corrected(_, _)) => true
    (:corrected(current, _), :corrected(next, _)) => next > current
  }

  if is_overruled { news } else { self }
}

// Returns the trade as it counts in the bars, if it does.
pub fn Standing.trade(self) -> Trade? {
  match self {
    :reported(trade) | :corrected(_, trade) => trade
    :unheard | :canceled => none
  }
}
