// A corrected trade is *in doubt* while a number is missing from its own up to its last
// correction's. That message may have canceled it, or may link it to another trade. Corrections can
// move a trade any distance from the gap's marks, so it carries a mark of its own.
import server/store
import ./tape { Tape }
import ./trades { Number, Revision, Trade, follow_on, revised }

// One message may end more doubts than one change is allowed to save.
const max_reviews = 1_000

// Each trade in doubt awaits one of its missing numbers, and is looked at again when that arrives.
// Earlier builds didn't keep these.
pub type Doubts {
  awaited: store.Table<Number, Number, store.OnDisk> = store.Table(),

  // The same pairs, with the missing number first.
  waiting: store.Table<(Number, Number), (), store.OnDisk> = store.Table(),

  // The awaited numbers that have arrived.
  due: store.Table<Number, (), store.OnDisk> = store.Table(),
}

pub Doubts is store.Tables

pub fn Doubts.new() -> Doubts { Doubts {} }

// Takes the tape's revisions, and the numbers that were missing. Returns the revisions for
// the bars, in which each trade says whether it's in doubt.
pub fn Doubts.follow(
  edit self,
  tape: Tape,
  revisions: [Revision],
  filled: [Number],
) -> List<Revision> {
  var marked = revisions.map(revision => mark(revision, @awaited.has(revision.number)))
  for revision in revisions { @review(tape, revision.number, edit marked) }

  for number in filled {
    if not @waiting_for(number, 1).is_empty() { @due.put(number, ()) }
  }

  @review_some_due(tape, edit marked)
  marked
}

// Whether some trades still await a number that has arrived. `follow` gets through more each time.
pub fn Doubts.is_settling(self) -> Bool { @due.size() > 0 }

fn Doubts.waiting_for(self, missing: Number, limit: Size) -> List<Number> {
  @waiting.all().under(missing).limit(limit).keys().map(key => key.1)
}

fn Doubts.review_some_due(edit self, tape: Tape, edit revisions: List<Revision>) {
  var room = max_reviews
  for arrival in @due.all().limit(max_reviews).keys() {
    numbers = @waiting_for(arrival, room)
    for number in numbers { @review(tape, number, edit revisions) }

    room -= numbers.size
    if room == 0 { return }
    @due.remove(arrival)
  }
}

fn Doubts.review(edit self, tape: Tape, number: Number, edit revisions: List<Revision>) {
  was = @awaited.get(number)
  now = tape.missing_before_correction(number)
  if now == was { return }
  if was is some(missing) {
    @awaited.remove(number)
    @waiting.remove((missing, number))
  }

  if now is some(missing) {
    @awaited.put(number, missing)
    @waiting.put((missing, number), ())
  }

  if was is not none and now is not none { return }
  trade = tape.trade(number)
  revisions.push(Revision {
    number,
    before: with_doubt(trade, was is not none),
    after: with_doubt(trade, now is not none),
  })
}

fn mark(revision: Revision, is_in_doubt: Bool) -> Revision {
  Revision {
    ..revision,
    before: with_doubt(revision.before, is_in_doubt),
    after: with_doubt(revision.after, is_in_doubt),
  }
}

fn with_doubt(trade: Trade?, is_in_doubt: Bool) -> Trade? { Trade { ..try trade, is_in_doubt } }
