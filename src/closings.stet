// Every stock's bars of closing trades alone, which HOURS adds up over the closing auction's
// allowance. The plain bars mix those trades with all the others that are dated then.
//
// These are kept for all times of day, so that a new calendar or allowance applies at once.
import server/store
import ./charts { Charts }
import ./kinds { Kinds }
import ./trades { Revision, Trade }
import ./visits { Version }

pub type Closings { pub readonly charts: Charts = Charts() }

pub Closings is store.Tables

pub fn Closings.new() -> Closings { Closings {} }

// Takes the revisions of every trade, since a correction may change a trade's kind.
pub fn Closings.revise(edit self, revisions: [Revision], version: Version) {
  narrowed = revisions.map(revision => Revision {
    ..revision,
    before: if_closing(revision.before),
    after: if_closing(revision.after),
  })

  @charts.revise(narrowed, version)
}

fn if_closing(trade: Trade?) -> Trade? {
  if trade?.kind == "closing" { trade } else { none }
}

pub fn Closings.set_kinds(edit self, kinds: Kinds) { @charts.set_kinds(kinds) }

pub fn Closings.recount_some(edit self, max_rows: Size, version: Version) {
  @charts.recount_some(max_rows, version)
}
