// The messages that have arrived and aren't saved yet.
import ./messages { Message }

const capacity = 500_000

pub shared port Arrivals = Inbox { add, take_batch, has_room, is_empty }

pub type Inbox { waiting: Deque<Message> = Deque() }

pub fn Inbox.new() -> Inbox { Inbox {} }

pub fn Inbox.has_room(self) -> Bool { @waiting.size < capacity }

pub fn Inbox.is_empty(self) -> Bool { @waiting.is_empty() }

pub fn Inbox.add(edit self, take messages: List<Message>) {
  for message in take messages { @waiting.push_back(message) }
}

pub fn Inbox.take_batch(edit self, max_size: Size) -> List<Message> {
  var batch = List<Message>()
  while batch.size < max_size { batch.push(@waiting.pop_front() else break) }

  batch
}
