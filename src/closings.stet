// Every stock's bars of closing trades alone, which HOURS adds up over the closing auction's
// allowance. The plain bars mix those trades with all the others that are dated then.
//
// These are kept for all times of day, so that a new calendar or allowance applies at once.
import server/store
import ./charts { Charts, TradeKey }
import ./kinds { Kinds }
import ./trades { Number, Revision, Trade }
import ./visits { Version }

// Earlier builds didn't keep these bars. This is how far the saved trades have been copied to them.
type Copied = nothing | through(TradeKey) | everything

pub type Closings { pub readonly charts: Charts = Charts(), copied: Copied = :nothing }

pub Closings is store.Tables

pub fn Closings.new() -> Closings { Closings {} }

// Takes the revisions of every trade, since a correction may change a trade's kind.
pub fn Closings.revise(edit self, revisions: [Revision], version: Version) {
  narrowed = revisions.map(revision => Revision {
    ..revision,
    before: @copied.kept(revision.number, revision.before),
    after: @copied.kept(revision.number, revision.after),
  })

  @charts.revise(narrowed, version)
}

// Returns the trade if it belongs here. One that the copying has yet to reach is left for that.
fn Copied.kept(self, number: Number, possible_trade: Trade?) -> Trade? {
  trade = try possible_trade
  if trade.kind != "closing" { return none }
  match self {
    :nothing => none
    :through(last) => if last < (trade.symbol, trade.time, number) { none } else { trade }
    :everything => trade
  }
}

pub fn Closings.set_kinds(edit self, kinds: Kinds) { @charts.set_kinds(kinds) }

pub fn Closings.recount_some(edit self, max_rows: Size, version: Version) {
  @charts.recount_some(max_rows, version)
}

// ## Data from earlier builds

pub fn Closings.is_complete(self) -> Bool { @copied is :everything }

// New data has nothing to copy, so its closing trades are all kept as they arrive.
pub fn Closings.skip_needless_copying(edit self, plain: Charts) {
  if not plain.has_trades() { @copied = :everything }
}

// Copies the closing trades among the next `max_rows`. Trades may be revised between two calls.
pub fn Closings.copy_some(edit self, plain: Charts, max_rows: Size, version: Version) {
  last: TradeKey? = match @copied {
    :nothing => none
    :through(key) => key
    :everything => return
  }

  found = plain.trades_after(last, max_rows)
  for (number, trade) in found {
    @copied = :through((trade.symbol, trade.time, number))
    if @copied.kept(number, trade) is none { continue }
    @charts.revise([Revision { number, sent: trade.time, before: none, after: trade }], version)
  }

  if found.size < max_rows { @copied = :everything }
}
