// Handles one chart's connection. Each reply comes from one saved version of the state.
import net
import semaphore
import tasks
import server/listener
import server/store
import ./calendar { Calendar }
import ./monitor { Watch }
import ./replies
import ./requests { Request }
import ./state { database }

const max_line_size = 256
const memory_per_bar = 1_000  // The most that a bar takes while its reply is being built.

// The line in which requests wait. It has one permit.
pub locked port Turns = semaphore.Semaphore

pub const options: listener.Options = listener.Options {
  idle_timeout: 5m,
  request_read_timeout: 30s,
  shutdown_timeout: 4s,
  files_per_connection: 0,
  queues_new_callers: false,  // Busy charts would keep a new one out for as long as they asked.
}

pub fn handle_connection(edit connection: listener.Connection, calendar: Calendar) {
  loop {
    connection.mark_idle()  // A shutdown doesn't wait for a connection that is between requests.
    line = connection.read_line(max_line_size)

    request = requests.parse(line) catch refusal {
      connection.send(replies.refuse(refusal))

      // The client may be speaking another protocol, so its later lines aren't read.
      if refusal is :command { return }
      continue
    }

    respond(edit connection, calendar, request)
  }
}

// Charts share a core with saving, which waits several times for each batch. If every chart could
// be answered during each of those waits, saving would fall ever further behind. So requests begin
// one at a time, and other work gets a turn after each. A slow reply doesn't hold up the line.
fn wait_for_turn() fails listener.EndReason {
  _ = semaphore.with_permit(Turns, () => tasks.sleep(0s)) catch _ { fail :aborted }
}

fn respond(edit connection: listener.Connection, calendar: Calendar, request: Request) {
  wait_for_turn()
  connection.reserve_memory(request.period_count(calendar) * memory_per_bar)

  counts = Watch.counts()
  reply = store.read_state(
    database.state(),
    state => replies.answer(state, calendar, counts, request) catch refusal {
      replies.refuse(refusal)
    },
  ) catch e {
    Log.line("can't read the store: {e}")
    replies.refuse(:down)
  }

  connection.send(reply)
}

pub fn send_goodbye(socket: net.Conn, reason: listener.EndReason) {
  match reason {
    :full => _ = Net.write(socket, replies.refuse(:full))
    :too_long => _ = Net.write(socket, replies.refuse(:command))
    :draining | :idle | :stopped(_) | :closed | :aborted => {}
  }
}
