// The messages that have arrived and aren't saved yet.
//
// One feed runs a little behind the other. So a message that skips a number is held for a moment,
// and a loss that the other feed makes good in that time never shows as a gap.
//
// Old messages may be sent again faster than they can be saved. So new ones go first, and each feed
// has its own room.
import tasks
import ./messages { Message }
import ./monitor { Feed }
import ./trades { Number }

// This is about 50 MB, and a few seconds' work. A feed isn't read while it has this many waiting.
const capacity_per_feed = 200_000

pub const patience = 250ms

pub locked port Arrivals = Inbox { add, take_batch, put_back, has_room, is_empty }

pub const messages_added = tasks.Notify.new()
pub const room_freed = tasks.Notify.new()

data Waiting { message: Message, feed: Feed, position: Int }

data Hold { number: Number, since: MonotonicTime }

pub type Inbox {
  reached: Int,                    // No number up to this one is waited for.
  fresh: Heap<Waiting> = Heap(),   // These were above `reached` when they arrived.
  holds: Deque<Hold> = Deque(),    // When each of those arrived, oldest first.
  late: Deque<Waiting> = Deque(),  // The others, which are repeats or fill a gap.
  failed_batch: List<Message> = [],
  count_by_feed: Map<Feed, Int> = Map(),  // of those in `fresh` and `late`
  arrival_count: Int = 0,
}

pub fn Inbox.new(highest_saved: Int) -> Inbox {
  claim result.is_empty()

  Inbox { reached: highest_saved }
}

pub fn Inbox.has_room(self, feed: Feed) -> Bool {
  (@count_by_feed.get(feed) else 0) < capacity_per_feed
}

pub fn Inbox.is_empty(self) -> Bool {
  claim every message: Message { not result or @copies_of(message) == 0 }

  @fresh.is_empty() and @late.is_empty() and @failed_batch.is_empty()
}

fn goes_before(a: Waiting, b: Waiting) -> Bool {
  (a.message.number, a.position) < (b.message.number, b.position)
}

pub fn Inbox.add(edit self, feed: Feed, take messages: List<Message>, now: MonotonicTime) {
  claim every message: Message {
    @copies_of(message) == (old self).copies_of(message) + (old messages).count_of(message)
  }

  @count_by_feed.get_or_insert(feed, 0) += messages.size
  for done, message in take messages {
    invariant every other: Message {
      @copies_of(other) == (old self).copies_of(other) + (old messages)[..done].count_of(other)
    }

    number = message.number
    waiting = Waiting { message, feed, position: @arrival_count }
    @arrival_count += 1
    if number > @reached {
      @fresh.push(waiting, goes_before)
      @holds.push_back(Hold { number, since: now })
    } else {
      @late.push_back(waiting)
    }
  }
}

// A missing number holds back those above it, unless one of them arrived by `overdue`.
pub fn Inbox.take_batch(edit self, overdue: MonotonicTime, max_size: Size) -> List<Message> {
  claim every message: Message {
    @copies_of(message) + result.count_of(message) == (old self).copies_of(message)
  }

  while @holds.first() is some(hold) and hold.since <= overdue {
    @reached = max(@reached, hold.number)
    @holds.pop_front()
  }

  if not @failed_batch.is_empty() { return replace(edit @failed_batch, []) }

  var batch = List<Message>()
  while batch.size < max_size {
    next = @take_next() else break
    @count_by_feed.get_or_insert(next.feed, 0) -= 1
    batch.push(next.message)
  }

  batch
}

// Of two messages with one number, the first to arrive is the first to be taken. If only one of
// them is late, it's the second.
fn Inbox.take_next(edit self) -> Waiting? {
  claim every message: Message {
    @copies_of(message) + Int(result?.message == message) == (old self).copies_of(message)
  }

  if @fresh.peek() is some(next) and next.message.number - 1 <= @reached {
    @reached = max(@reached, next.message.number)
    return @fresh.pop(goes_before)
  }

  @late.pop_front()
}

// Makes the batch that was just taken the next one too, so that nothing overtakes it.
pub fn Inbox.put_back(edit self, take batch: List<Message>) {
  require @failed_batch.is_empty()

  claim every message: Message {
    @copies_of(message) == (old self).copies_of(message) + (old batch).count_of(message)
  }

  @failed_batch = batch
}

// ## What's proved

// The claims count each message in and out, so the inbox loses none and makes none up.
pub spec fn Inbox.copies_of(self, message: Message) -> Int {
  @fresh.items().count(waiting => waiting.message == message)
    + @late.items().count(waiting => waiting.message == message)
    + @failed_batch.count_of(message)
}
