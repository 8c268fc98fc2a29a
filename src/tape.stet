// The tape is the two feeds combined. It has one copy of each message that either has delivered.
import server/store
import ./gaps { Gap, Stamp }
import ./messages { Body, Message }
import ./standing { Standing }
import ./trades { Number, Revision }

data Entry { sent: Moment, body: Body }

pub type Tape {
  entries: store.Table<Number, Entry, store.OnDisk> = store.Table(),
  pub readonly latest: Stamp? = none,  // The message with the highest number.

  // The key is the number of the message after the gap.
  gaps: store.Table<Number, Gap, store.OnDisk> = store.Table(),

  // Has a row for each trade that has been canceled or corrected, even one that hasn't arrived.
  amended: store.Table<Number, Standing, store.OnDisk> = store.Table(),
}

pub Tape is store.Tables

pub fn Tape.new() -> Tape { Tape {} }

pub fn Tape.size(self) -> Size { @entries.size() }

// Returns 0 if the tape is empty.
pub fn Tape.highest_number(self) -> Int { @latest?.number else 0 }

pub fn Tape.gap_count(self) -> Size { @gaps.size() }

// Returns up to `limit` gaps, beginning with the newest.
pub fn Tape.newest_gaps(self, limit: Size) -> List<Gap> {
  @gaps.all().reversed().limit(limit).values()
}

// What some messages have changed, for the bars and their marks to follow.
pub data Consequences {
  revisions: List<Revision> = [],
  opened: List<Gap> = [],
  closed: List<Gap> = [],
  conflicts: List<Number> = [],  // These numbers came again, on a different message.
}

spec fn Tape.is_canceled(self, number: Number) -> Bool { @amended.row(number) is some(:canceled) }

// A message whose number the tape already has changes nothing.
pub fn Tape.record(edit self, message: Message, edit consequences: Consequences) {
  claim @entries.row(message.number) is not none
  claim @entries.differs_only_at(old @entries, message.number)
  claim if (old @entries).row(message.number) is not none {
    identical(self, old self) and consequences.revisions == old consequences.revisions
  }

  // A cancellation is kept even if its trade hasn't come, and no later message undoes it.
  claim if (old @entries).row(message.number) is none and message.body is :cancel(target) {
    @is_canceled(target)
  }

  claim every number: Number {
    if (old self).is_canceled(number) { @is_canceled(number) }
  }

  Message { number, sent, body } = message
  entry = Entry { sent, body }
  if @entries.get(number) is some(earlier) {
    if earlier != entry { consequences.conflicts.push(number) }
    return
  }

  // This reads the trade's standing, so it has to come before the entry is added.
  if message.news() is some((target, news)) { @revise(target, news, sent, edit consequences) }
  @entries.put(number, entry)
  @update_gaps(Stamp { number, sent }, edit consequences)
}

fn Tape.update_gaps(edit self, arrival: Stamp, edit consequences: Consequences) {
  if arrival.number > @highest_number() {
    @open_gap(Gap.between(@latest, arrival), edit consequences)
    @latest = arrival
    return
  }

  [gap] = @gaps.all().after(arrival.number).limit(1).values()
    else panic("a missing number below the highest is in a gap")
  @gaps.remove(gap.after.number)
  consequences.closed.push(gap)
  (lower, upper) = gap.split(arrival)
  @open_gap(lower, edit consequences)
  @open_gap(upper, edit consequences)
}

fn Tape.open_gap(edit self, possible_gap: Gap?, edit consequences: Consequences) {
  gap = possible_gap else return
  @gaps.put(gap.after.number, gap)
  consequences.opened.push(gap)
}

fn Tape.revise(
  edit self,
  number: Number,
  news: Standing,
  sent: Moment,
  edit consequences: Consequences,
) {
  before = @standing(number)
  after = before.combine(news)
  if after == before { return }
  if after is :corrected(_, _) | :canceled { @amended.put(number, after) }
  consequences.revisions.push(Revision {
    number,
    sent,
    before: before.trade(),
    after: after.trade(),
  })
}

fn Tape.standing(self, number: Number) -> Standing {
  if @amended.get(number) is some(standing) { return standing }
  if @entries.get(number)?.body is some(:trade(trade)) { :reported(trade) } else { :unheard }
}
