// Every stock's bars of closing trades alone, which HOURS adds up over the closing auction's
// allowance. The plain bars mix those trades with all the others that are dated then.
//
// These are kept for all times of day, so that a new calendar or allowance applies at once.
import server/store
import ./charts { Charts, TradeKey, key_of }
import ./kinds { Kinds }
import ./trades { Number, Revision, Trade, follow_on, revised }
import ./visits { Version }

// These bars are new in format 4. This is how far the saved trades have been copied to them.
type Copied = nothing | through(TradeKey) | everything

pub type Closings { pub readonly charts: Charts = Charts(), copied: Copied = :nothing }

pub Closings is store.Tables

pub fn Closings.new() -> Closings {
  claim result.charts.has_right_bars() and every number: Number { result.holds(number, none) }

  Closings {}
}

// Takes the revisions of every trade, since a correction may change a trade's kind.
pub fn Closings.revise(edit self, revisions: [Revision], version: Version) {
  claim @charts.is_stamped(old @charts, version) and identical(@charts.kinds, old @charts.kinds)
  claim @copied == old @copied
  claim every number: Number, trade: Trade? {
    if (old self).holds(number, trade) and follow_on(trade, number, revisions) {
      @holds(number, revised(trade, number, revisions))
    }
  }

  claim if (old @charts).has_right_bars() and (old self).can_follow(revisions) {
    @charts.has_right_bars()
  }

  narrowed = revisions.map(revision => @copied.narrow(revision))
  proof narrowing_keeps_the_chain(@copied, revisions, narrowed)
  @charts.revise(narrowed, version)
}

fn Copied.narrow(self, revision: Revision) -> Revision {
  Revision {
    ..revision,
    before: @kept(revision.number, revision.before),
    after: @kept(revision.number, revision.after),
  }
}

// Returns the trade if it belongs here. One that the copying has yet to reach is left for that.
fn Copied.kept(self, number: Number, possible_trade: Trade?) -> Trade? {
  trade = try possible_trade
  if trade.kind == "closing" and @has_reached(key_of(number, trade)) { trade } else { none }
}

fn Copied.has_reached(self, key: TradeKey) -> Bool {
  match self {
    :nothing => false
    :through(last) => key <= last
    :everything => true
  }
}

pub fn Closings.set_kinds(edit self, kinds: Kinds) { @charts.set_kinds(kinds) }

pub fn Closings.recount_some(edit self, max_rows: Size, version: Version) {
  @charts.recount_some(max_rows, version)
}

// ## Data from before format 4

pub fn Closings.is_complete(self) -> Bool { @copied is :everything }

// New data has nothing to copy, so its closing trades are all kept as they arrive.
pub fn Closings.skip_needless_copying(edit self, plain: Charts) {
  if not plain.has_trades() { @copied = :everything }
}

// Copies the closing trades among the next `max_rows`. Trades may be revised between two calls.
pub fn Closings.copy_some(edit self, plain: Charts, max_rows: Size, version: Version) {
  claim @charts.is_stamped(old @charts, version) and identical(@charts.kinds, old @charts.kinds)
  claim if (old self).is_copy_of(plain) { @is_copy_of(plain) }

  last: TradeKey? = match @copied {
    :nothing => none
    :through(key) => key
    :everything => return
  }

  found = plain.trades_after(last, max_rows)
  for done, (number, trade) in found {
    invariant @charts.is_stamped(old @charts, version)
      and identical(@charts.kinds, old @charts.kinds)
    invariant @copied
      == if done == 0 {
        old @copied
      } else {
        Copied.through(key_of(found[done - 1].0, found[done - 1].1))
      }

    invariant if (old self).is_copy_of(plain) { @is_copy_of(plain) }

    @copy_next(number, trade, version)
  }

  if found.size < max_rows { @copied = :everything }
}

fn Closings.copy_next(edit self, number: Number, trade: Trade, version: Version) {
  claim @charts.is_stamped(old @charts, version) and identical(@charts.kinds, old @charts.kinds)
  claim @copied == :through(key_of(number, trade))
  claim every plain: Charts {
    if (old self).is_copy_of(plain) and (old @copied).is_just_before(plain, number, trade) {
      @is_copy_of(plain)
    }
  }

  @copied = :through(key_of(number, trade))
  if @copied.kept(number, trade) is none { return }
  @charts.revise([Revision { number, before: none, after: trade }], version)
}

// ## What's proved

// What's here under this number is right, if this is the trade that counts under it.
pub spec fn Closings.holds(self, number: Number, trade: Trade?) -> Bool {
  @charts.holds(number, @copied.kept(number, trade))
}

pub spec fn Closings.can_follow(self, revisions: [Revision]) -> Bool {
  every number: Number {
    any trade: Trade? {
      @holds(number, trade) and follow_on(trade, number, revisions)
    }
  }
}

pub spec fn Closings.is_copy_of(self, plain: Charts) -> Bool {
  @charts.has_right_bars() and every number: Number {
    any trade: Trade? { plain.holds(number, trade) and @holds(number, trade) }
  }
}

// This is the first trade that the copying has yet to reach.
spec fn Copied.is_just_before(self, plain: Charts, number: Number, trade: Trade) -> Bool {
  plain.has_trade(number, trade) and every other_number: Number, other: Trade {
    if plain.has_trade(other_number, other) {
      @has_reached(key_of(other_number, other))
        == (key_of(other_number, other) < key_of(number, trade))
    }
  }
}

proof fn narrowing_keeps_the_chain(copied: Copied, revisions: [Revision], narrowed: [Revision]) {
  require narrowed.size == revisions.size
  require every index, revision in revisions { narrowed[index] == copied.narrow(revision) }
  decreases revisions.size

  claim every number: Number, trade: Trade? {
    spec kept = copied.kept(number, trade)
    revised(kept, number, narrowed) == copied.kept(number, revised(trade, number, revisions))
      and (follow_on(kept, number, narrowed) or not follow_on(trade, number, revisions))
  }

  if revisions.size > 0 {
    last = revisions.size - 1
    narrowing_keeps_the_chain(copied, revisions[..last], narrowed[..last])
  }
}
