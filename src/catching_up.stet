// The work that may be too large for one change, and so is done in steps. Each step saves how far
// it has got, so the work carries on after a restart.
import tasks
import server/rules
import ./calendar { Allowance }
import ./doubts
import ./state { State, database }

// `step_size` is how many rows or trades one step looks at. Saving waits for a step, so each is
// kept to about the work of one batch. Few trades are closing trades, so copying edits few rows.
table Chore     | step_size: Size        | aim: Literal {
  merge_chains  | 1_000                  | "recount the bars"
  recount_bars  | 3_000                  | "recount the bars"
  settle_doubts | doubts.trades_per_step | "save the end of some doubts"
  copy_closings | 10_000                 | "copy the closing trades"
}

const pause_between_steps = 20ms
const pause_after_failure = 1s

const work_added = tasks.Notify.new()

fn Chore.is_left(self, state: State) -> Bool {
  match self {
    :merge_chains => state.tape.is_merging()
    :recount_bars => state.has_bars_to_recount()
    :settle_doubts => state.doubts.is_settling()
    :copy_closings => not state.closings.is_complete()
  }
}

fn Chore.take_step(self) {
  database.change(rules.no_caller(), (state, tx) => {
    match self {
      :merge_chains => state.merge_some(@step_size)
      :recount_bars => state.recount_some(@step_size)
      :settle_doubts => state.settle_some_doubts(@step_size)
      :copy_closings => {
        tx.allow_when_full()  // so that the server still starts, and charts can read
        state.copy_some_closings(@step_size)
      }
    }
  })
}

// With an allowance, the first reply needs the bars of closing trades.
pub fn before_listening(allowance: Allowance) {
  if allowance == 0s { return }
  while Chore.copy_closings.is_left(database.state()) { Chore.copy_closings.take_step() }
}

// Does the other chores beside the saving, until it's canceled.
pub fn run() {
  _ = tasks.map([Chore.merge_chains, :recount_bars, :settle_doubts], chore => keep_up_with(chore))
}

// Call this after saving messages, which may have left doubts to settle.
pub fn look_for_work() { work_added.wake_all() }

fn keep_up_with(chore: Chore) {
  while work_added.wait_until(forever, () => chore.is_left(database.state()))
      and tasks.sleep(pause_between_steps) is :woke {
    // A shutdown lets the step finish, as it does a batch.
    tasks.uncanceled(forever, () => chore.take_step()) catch e {
      Log.line("can't {chore.aim}: {e}")
      _ = tasks.sleep(pause_after_failure)
    }
  }
}
