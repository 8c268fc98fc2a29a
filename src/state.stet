// Everything that's saved, and the one path by which the feeds' messages change it.
import server/saved_state
import server/store
import ./messages { Message }
import ./tape { Tape }

pub type State { pub readonly tape: Tape = Tape() }
pub State is store.Tables

pub const database = saved_state.Database<State>.new()

pub State is saved_state.Stored {
  fn rules(_before: State, _after: State, edit _tx: saved_state.Tx) {}
}

pub fn State.new() -> State { State {} }

// A message that's already here changes nothing, so it's safe to apply a batch again.
pub fn State.apply(edit self, batch: [Message]) {
  for message in batch { @tape.record(message) }
}
