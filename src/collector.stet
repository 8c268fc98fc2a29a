// Saves the feeds' messages in batches.
import tasks
import server/rules
import ./calendar { Calendar }
import ./catching_up
import ./inbox { Arrivals, messages_added, room_freed }
import ./monitor
import ./state { database }

// The store advises about 10,000 rows at most for a change, and this suits a batch of new trades.
// Each edits up to seven: its message, its trade and five bars. A correction can edit about 17: its
// message, standing and amendment, twelve for the trade and bars that it leaves and joins, and two
// if it's in doubt. A closing trade has its trade and bars twice, which makes those 13 and 29. So a
// batch of corrections can go over, as can one that also ends many doubts. The store still saves
// it, and may log that it's large.
const max_batch_size = 1_000

const pause_between_batches = 20ms
const pause_after_failure = 1s

// Runs until it's canceled.
pub fn run(calendar: Calendar) {
  while messages_added.wait_until(forever, () => not Arrivals.is_empty()) {
    pause = match save_batch(calendar, inbox.patience) {
      some(size) => if size < max_batch_size { pause_between_batches } else { 0s }
      none => pause_after_failure
    }

    if tasks.sleep(pause) is not :woke { return }
  }
}

// Saves what's left once `run` and the receiver have returned. Returns false if some of it may have
// been lost.
pub fn finish(calendar: Calendar) -> Bool {
  while not Arrivals.is_empty() {
    if save_batch(calendar, 0s) is none { return false }
  }

  true
}

// Returns the batch's size. If the batch may not have been saved, it goes back in the inbox, and
// this returns none.
fn save_batch(calendar: Calendar, patience: Duration) -> Size? {
  batch = Arrivals.take_batch(Clock.monotonic() - patience, max_batch_size)
  if batch.is_empty() { return 0 }

  // A shutdown lets this batch finish, since it would only have to save it again.
  warnings = tasks.uncanceled(forever, () => {
    database.change(rules.no_caller(), (state, _) => state.apply(batch, calendar.end()))
  }) catch e {
    Log.line("can't save {batch.size} messages: {e}")
    Arrivals.put_back(batch)
    return none
  }

  for warning in warnings { monitor.warn(warning) }

  room_freed.wake_all()
  catching_up.look_for_work()
  batch.size
}
