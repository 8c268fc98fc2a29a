// Saves the feeds' messages in batches.
import tasks
import server/rules
import ./calendar { Calendar }
import ./inbox { Arrivals, messages_added, room_freed }
import ./monitor
import ./state { database }

// One trade can edit seven rows, or 13 if it's a closing trade, and the store advises about 10,000
// at most for a change.
const max_batch_size = 1_000
const rows_per_recount = 3_000

const pause_between_batches = 20ms
const pause_after_failure = 1s

// Runs until it's canceled.
pub fn run(calendar: Calendar) { _ = tasks.all(() => save_batches(calendar), recount) }

// While this is true, even an empty batch takes the marks off some trades.
fn is_settling() -> Bool { database.state().doubts.is_settling() }

fn save_batches(calendar: Calendar) {
  while messages_added.wait_until(forever, () => not Arrivals.is_empty() or is_settling()) {
    pause = match save_batch(calendar, inbox.patience) {
      some(size) => if size < max_batch_size { pause_between_batches } else { 0s }
      none => pause_after_failure
    }

    if tasks.sleep(pause) is not :woke { return }
  }
}

// Saves what's left once `run` and the receiver have returned. Returns false if some of it may have
// been lost.
pub fn finish(calendar: Calendar) -> Bool {
  while not Arrivals.is_empty() {
    if save_batch(calendar, 0s) is none { return false }
  }

  true
}

// Returns the batch's size. If the batch may not have been saved, it goes back in the inbox, and
// this returns none.
fn save_batch(calendar: Calendar, patience: Duration) -> Size? {
  batch = Arrivals.take_batch(Clock.monotonic() - patience, max_batch_size)
  if batch.is_empty() and not is_settling() { return 0 }

  // A shutdown lets this batch finish, since it would only have to save it again.
  warnings = tasks.uncanceled(forever, () => {
    database.change(rules.no_caller(), (state, _) => state.apply(batch, calendar.end()))
  }) catch e {
    Log.line("can't save {batch.size} messages: {e}")
    Arrivals.put_back(batch)
    return none
  }

  for warning in warnings { monitor.warn(warning) }

  room_freed.wake_all()
  batch.size
}

// Brings old bars into line with their chains of corrections and with a new table of kinds, in
// steps so that the feeds aren't held up.
fn recount() {
  while database.state().is_recounting() and tasks.sleep(pause_between_batches) is :woke {
    database.change(rules.no_caller(), (state, _) => {
      state.merge_some(max_batch_size)
      state.recount_some(rows_per_recount)
    }) catch e {
      Log.line("can't recount the bars: {e}")
      _ = tasks.sleep(pause_after_failure)
    }
  }
}
