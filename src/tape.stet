// The tape is the two feeds combined. It has one copy of each message that either has delivered.
import server/store
import ./messages { Body, Message }
import ./trades { Number }

data Entry { sent: Moment, body: Body }

// The message with the highest number so far.
pub data Latest { number: Number, sent: Moment }

pub type Tape {
  entries: store.Table<Number, Entry, store.OnDisk> = store.Table(),
  pub readonly latest: Latest? = none,
}

pub Tape is store.Tables

pub fn Tape.new() -> Tape { Tape {} }

pub fn Tape.size(self) -> Size { @entries.size() }

// Returns 0 if the tape is empty.
pub fn Tape.highest_number(self) -> Int { @latest?.number else 0 }

// Returns false if the tape already had the message.
pub fn Tape.record(edit self, message: Message) -> Bool {
  Message { number, sent, body } = message
  if @entries.has(number) { return false }
  @entries.put(number, Entry { sent, body })
  if number > @highest_number() { @latest = Latest { number, sent } }
  true
}
