// Reads both feeds into the inbox.
//
// The system holds only a fraction of a second's datagrams, and drops the rest in silence. So this
// runs on a thread of its own, where no chart and no save can keep it waiting.
import net
import tasks
import ./inbox { Arrivals, messages_added, room_freed }
import ./messages
import ./monitor { Feed, Watch }
import ./strays { Strays }

const max_datagram_size = 65_536

// A socket stays on the thread that opened it. So the main thread learns here that the feeds are
// open, and asks here for them to be closed.
pub locked port Reception = Switch { turn, is_on }

pub type Switch { are_feeds_open: Bool = false }

pub fn Switch.new() -> Switch { Switch {} }

const switched = tasks.Notify.new()

pub fn Switch.turn(edit self, on: Bool) {
  @are_feeds_open = on
  switched.wake_all()
}

pub fn Switch.is_on(self) -> Bool { @are_feeds_open }

// Runs until `stop` is called, or it's canceled.
pub fn run(address_a: net.Address, address_b: net.Address) {
  feed_a = net.listen_udp(address_a.host, address_a.port)
  feed_b = net.listen_udp(address_b.host, address_b.port)
  Reception.turn(on: true)
  _ = tasks.race(
    () => switched.wait_until(forever, () => not Reception.is_on()),
    () => receive(:a, feed_a),
    () => receive(:b, feed_b),
  )
}

// Returns false if it's canceled first, as it is if a feed's port can't be opened.
pub fn wait_until_open() -> Bool { switched.wait_until(forever, () => Reception.is_on()) }

pub fn stop() { Reception.turn(on: false) }

fn receive(feed: Feed, socket: net.Socket) {
  var bytes = List<u8>()
  while tasks.yield_now() and room_freed.wait_until(forever, () => Arrivals.has_room(feed)) {
    bytes.clear()
    match Udp.receive(socket, edit bytes, max_datagram_size) {
      :ok(_, _) => {}
      :refused | :timed_out => continue
      :canceled => return
      :closed | :malformed => {
        Log.line("feed {feed.label}: the socket failed")
        tasks.quit(1)
      }
    }

    datagram = Strays.sift(feed, messages.parse_datagram(bytes))
    Watch.count(feed, datagram)
    if datagram.bad_lines > 0 { monitor.warn(:bad_line(feed)) }
    if datagram.strays.first() is some(number) { monitor.warn(:stray(feed, number)) }
    Arrivals.add(feed, datagram.messages, Clock.monotonic())
    messages_added.wake_all()
  }
}
