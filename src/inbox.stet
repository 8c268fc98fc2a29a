// The messages that have arrived and aren't saved yet.
//
// One feed runs a little behind the other. So a message that skips a number is held for a moment,
// and a loss that the other feed makes good in that time never shows as a gap.
import ./messages { Message }
import ./trades { Number }

// This is about 50 MB, and a few seconds' work. While it's full, the feeds aren't read.
const capacity = 200_000

pub const patience = 250ms

pub shared port Arrivals = Inbox { add, take_batch, put_back, has_room, is_empty }

data Waiting { message: Message, position: Int }

data Hold { number: Number, since: MonotonicTime }

pub type Inbox {
  waiting: Heap<Waiting> = Heap(),
  arrival_count: Int = 0,
  holds: Deque<Hold> = Deque(),  // The oldest is first.
  reached: Int,                  // No number up to this one is waited for.
  failed_batch: List<Message> = [],
}

pub fn Inbox.new(highest_saved: Int) -> Inbox { Inbox { reached: highest_saved } }

pub fn Inbox.has_room(self) -> Bool { @waiting.size < capacity }

pub fn Inbox.is_empty(self) -> Bool { @waiting.is_empty() and @failed_batch.is_empty() }

fn goes_before(a: Waiting, b: Waiting) -> Bool {
  (a.message.number, a.position) < (b.message.number, b.position)
}

pub fn Inbox.add(edit self, take messages: List<Message>, now: MonotonicTime) {
  for message in take messages {
    @holds.push_back(Hold { number: message.number, since: now })
    @waiting.push(Waiting { message, position: @arrival_count }, goes_before)
    @arrival_count += 1
  }
}

// Takes messages in the order of their numbers. It stops at a missing number, unless a higher one
// arrived by `overdue`.
pub fn Inbox.take_batch(edit self, overdue: MonotonicTime, max_size: Size) -> List<Message> {
  while @holds.first() is some(hold) and hold.since <= overdue {
    @reached = max(@reached, hold.number)
    @holds.pop_front()
  }

  if not @failed_batch.is_empty() { return replace(edit @failed_batch, []) }

  var batch = List<Message>()
  while batch.size < max_size and @waiting.peek() is some(next) {
    if next.message.number - 1 > @reached { break }
    @reached = max(@reached, next.message.number)
    batch.push(next.message)
    @waiting.pop(goes_before)
  }

  batch
}

// Makes the batch that was just taken the next one too, so that nothing overtakes it.
pub fn Inbox.put_back(edit self, take batch: List<Message>) {
  require @failed_batch.is_empty()

  @failed_batch = batch
}
