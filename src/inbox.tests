import ./trades { Number }

fn heartbeats(numbers: [Number]) -> List<Message> {
  numbers.map(number => Message { number, sent: Moment.epoch(), body: :heartbeat })
}

test "a message that skips a number waits for the other feed, until it's overdue" {
  now = Clock.monotonic()
  var inbox = Inbox(highest_saved: 0)
  inbox.add(:a, heartbeats([2, 1, 4, 5, 7]), now)
  expect inbox.take_batch(now - 1ms, 9) == heartbeats([1, 2])

  inbox.add(:b, heartbeats([2, 3]), now)
  expect inbox.take_batch(now - 1ms, 3) == heartbeats([3, 4, 5])
  expect inbox.take_batch(now - 1ms, 9) == heartbeats([2])
  expect inbox.take_batch(now, 9) == heartbeats([7])
  expect inbox.is_empty()
}

test "a feed that has filled its room gets it back as its own messages are taken" {
  now = Clock.monotonic()
  var inbox = Inbox(highest_saved: 1)
  inbox.add(:a, heartbeats(List.filled(capacity_per_feed, 1)), now)
  inbox.add(:b, heartbeats([2]), now)
  expect inbox.take_batch(now, 1) == heartbeats([2])
  expect not inbox.has_room(:a) and inbox.has_room(:b)

  expect inbox.take_batch(now, 1) == heartbeats([1])
  expect inbox.has_room(:a)
}
