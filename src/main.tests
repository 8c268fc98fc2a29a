// These tests run the real main on a simulated network, disk and clock.
import server/scenarios { power_loss, start, udp_connect_to, write_bytes }

with scenarios

const arguments: [Str] = [
  "--listen=127.0.0.1:8090",
  "--feed-a=127.0.0.1:9001",
  "--feed-b=127.0.0.1:9002",
]

fn with_server(scenario: fn()) {
  scenarios.run(main, settings: arguments, () => {
    udp_connect_to("A", 9001)
    udp_connect_to("B", 9002)
    scenario()
  })
}

// Sends one datagram on feed "A" or "B", and gives the server a second to save it.
fn feed(name: Str, lines: [Text]) { _ = write_bytes(name, lines.join("\n"), 1s) }

// Sends a request on the named connection, which stays open, and returns the reply's lines.
fn ask(connection: Str, request: Str) -> List<Text> {
  write_bytes(connection, "{request}\n", 10s).bytes().utf8_lossy().lines().map(line => copy line)
}

fn at(clock: Str) -> Text { "2027-01-08T{clock}Z" }

fn heartbeat(number: Int, clock: Str) -> Text { "{number} {at(clock)} HEARTBEAT" }

test "a message is kept once, whichever feeds deliver it, and outlasts a power failure" {
  with_server(() => {
    feed("A", [heartbeat(1, "14:30:00"), heartbeat(2, "14:30:01")])
    feed("B", [heartbeat(2, "14:30:01"), heartbeat(3, "14:30:02")])
    expect ask("before", "STATUS").has("messages 3")

    power_loss()
    start([])
    feed("A", [heartbeat(3, "14:30:02")])
    expect ask("after", "STATUS").has("messages 3")
  })
}

test "a line that isn't a command closes the connection" {
  with_server(() => {
    reply = write_bytes("stranger", "HELLO\nSTATUS\n", 1s)
    expect reply.bytes() == "ERR command\n"
    expect reply.is_closed()
  })
}
