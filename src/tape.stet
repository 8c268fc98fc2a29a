// The tape is the two feeds combined. It has one copy of each message that either has delivered.
import server/store
import ./messages { Body, Message }
import ./standing { Standing }
import ./trades { Number, Revision }

data Entry { sent: Moment, body: Body }

// The message with the highest number so far.
pub data Latest { number: Number, sent: Moment }

pub type Tape {
  entries: store.Table<Number, Entry, store.OnDisk> = store.Table(),
  pub readonly latest: Latest? = none,

  // Has a row for each trade that has been canceled or corrected, even one that hasn't arrived.
  amended: store.Table<Number, Standing, store.OnDisk> = store.Table(),
}

pub Tape is store.Tables

pub fn Tape.new() -> Tape { Tape {} }

pub fn Tape.size(self) -> Size { @entries.size() }

// Returns 0 if the tape is empty.
pub fn Tape.highest_number(self) -> Int { @latest?.number else 0 }

// What some messages have changed, for the bars to follow.
pub data Consequences { revisions: List<Revision> = [] }

// A message that the tape already has changes nothing.
pub fn Tape.record(edit self, message: Message, edit consequences: Consequences) {
  Message { number, sent, body } = message
  if @entries.has(number) { return }

  // This reads the trade's standing, so it has to come before the entry is added.
  if message.news() is some((target, news)) { @revise(target, news, edit consequences) }
  @entries.put(number, Entry { sent, body })
  if number > @highest_number() { @latest = Latest { number, sent } }
}

fn Tape.revise(edit self, number: Number, news: Standing, edit consequences: Consequences) {
  before = @standing(number)
  after = before.combine(news)
  if after == before { return }
  if after is :corrected(_, _) | :canceled { @amended.put(number, after) }
  consequences.revisions.push(Revision { number, before: before.trade(), after: after.trade() })
}

fn Tape.standing(self, number: Number) -> Standing {
  if @amended.get(number) is some(standing) { return standing }
  if @entries.get(number)?.body is some(:trade(trade)) { :reported(trade) } else { :unheard }
}
