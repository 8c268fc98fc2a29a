// Everything that's saved, and the one path by which the feeds' messages change it.
import server/saved_state
import server/store
import ./charts { Charts }
import ./gaps { Gap, Span }
import ./kinds { Kinds }
import ./marks { Marks }
import ./messages { Message }
import ./monitor { Warning }
import ./tape { Consequences, Tape }
import ./visits { History }

pub type State {
  pub readonly tape: Tape = Tape(),
  pub readonly charts: Charts = Charts(),
  pub readonly marks: Marks = Marks(),
  pub readonly history: History = History(),
  look_back: Duration = 0s,
}

pub State is store.Tables

pub const database = saved_state.Database<State>.new()

pub State is saved_state.Stored {
  fn rules(_before: State, _after: State, edit _tx: saved_state.Tx) {}
}

pub fn State.new() -> State { State {} }

pub fn State.begin_run(edit self, run: Str) { @history.begin_run(run) }

pub fn State.set_kinds(edit self, kinds: Kinds) { @charts.set_kinds(kinds) }

pub fn State.recount_some(edit self, max_rows: Size) {
  @charts.recount_some(max_rows, @history.next_version())
}

// The gaps that are already open are marked again, to suit the new setting.
pub fn State.set_look_back(edit self, look_back: Duration) {
  if look_back == @look_back { return }
  open = @tape.newest_gaps(@tape.gap_count())
  @marks.update(spans(open, look_back), spans(open, @look_back), @history.next_version())
  @look_back = look_back
}

// A message that's already here changes nothing, so it's safe to apply a batch again.
pub fn State.apply(edit self, batch: [Message]) -> List<Warning> {
  consequences = @tape.record_all(batch)
  version = @history.next_version()
  @charts.revise(consequences.revisions, version)
  @marks.update(
    spans(consequences.opened, @look_back),
    spans(consequences.closed, @look_back),
    version,
  )
  @warnings(consequences)
}

fn State.warnings(self, consequences: Consequences) -> List<Warning> {
  var warnings = consequences.conflicts.map(number => Warning.conflict(number))
  for revision in consequences.revisions {
    if revision.after is some(trade) and @charts.kinds.effect(trade.kind) is :unknown {
      warnings.push(:unknown_kind(revision.number, trade.kind))
    }

    if not revision.is_within(@look_back) { warnings.push(:out_of_reach(revision.number)) }
  }

  warnings
}

fn spans(gaps: [Gap], look_back: Duration) -> List<Span> { gaps.map(gap => gap.span(look_back)) }
