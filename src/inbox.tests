import ./trades { Number }

fn heartbeats(numbers: [Number]) -> List<Message> {
  numbers.map(number => Message { number, sent: Moment.epoch(), body: :heartbeat })
}

test "a message that skips a number waits for the other feed, until it's overdue" {
  now = Clock.monotonic()
  var inbox = Inbox(highest_saved: 0)
  inbox.add(heartbeats([2, 1, 4, 5, 7]), now)
  expect inbox.take_batch(now - 1ms, 9) == heartbeats([1, 2])

  inbox.add(heartbeats([2, 3]), now)
  expect inbox.take_batch(now - 1ms, 3) == heartbeats([2, 3, 4])
  expect inbox.take_batch(now - 1ms, 9) == heartbeats([5])
  expect inbox.take_batch(now, 9) == heartbeats([7])
  expect inbox.is_empty()
}
