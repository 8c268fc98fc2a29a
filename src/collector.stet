// Receives both feeds, and saves their messages in batches. Receiving never waits for the disk.
import net
import tasks
import server/rules
import ./inbox { Arrivals }
import ./messages { Message }
import ./state { database }

const max_datagram_size = 65_536
const max_batch_size = 2_000
const pause_between_batches = 20ms
const pause_after_failure = 1s

const messages_added = tasks.Notify.new()
const room_freed = tasks.Notify.new()

// Runs until it's canceled.
pub fn run(feed_a: net.Socket, feed_b: net.Socket) {
  _ = tasks.all(save_batches, () => receive("A", feed_a), () => receive("B", feed_b))
}

fn receive(name: Literal, socket: net.Socket) {
  var bytes = List<u8>()
  while tasks.yield_now() and room_freed.wait_until(forever, () => Arrivals.has_room()) {
    bytes.clear()
    match Udp.receive(socket, edit bytes, max_datagram_size) {
      :ok(_, _) => {}
      :refused | :timed_out => continue
      :canceled => return
      :closed | :malformed => {
        Log.line("feed {name}: the socket failed")
        tasks.quit(1)
      }
    }

    Arrivals.add(messages.parse_datagram(bytes).messages)
    messages_added.wake_all()
  }
}

fn save_batches() {
  while messages_added.wait_until(forever, () => not Arrivals.is_empty()) {
    batch = Arrivals.take_batch(max_batch_size)
    room_freed.wake_all()
    while not save(batch) {
      if tasks.sleep(pause_after_failure) is not :woke { return }
    }

    if batch.size < max_batch_size and tasks.sleep(pause_between_batches) is not :woke { return }
  }
}

// Returns false if the batch may not have been saved.
fn save(batch: [Message]) -> Bool {
  database.change(rules.no_caller(), (state, _) => state.apply(batch)) catch e {
    Log.line("can't save {batch.size} messages: {e}")
    return false
  }

  true
}
