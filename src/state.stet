// Everything that's saved, and the one path by which the feeds' messages change it.
import server/saved_state
import server/store
import ./charts { Charts }
import ./kinds { Kinds }
import ./messages { Message }
import ./tape { Consequences, Tape }

pub type State { pub readonly tape: Tape = Tape(), pub readonly charts: Charts = Charts() }
pub State is store.Tables

pub const database = saved_state.Database<State>.new()

pub State is saved_state.Stored {
  fn rules(_before: State, _after: State, edit _tx: saved_state.Tx) {}
}

pub fn State.new() -> State { State {} }

pub fn State.set_kinds(edit self, kinds: Kinds) { @charts.set_kinds(kinds) }

// A message that's already here changes nothing, so it's safe to apply a batch again.
pub fn State.apply(edit self, batch: [Message]) {
  var consequences = Consequences {}
  for message in batch { @tape.record(message, edit consequences) }

  @charts.revise(consequences.revisions)
}
