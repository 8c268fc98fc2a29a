// What the scripts share, to start the built server, feed it and ask it for bars.
import exec
import net
import streams
import tasks

pub type Client { connection: net.Conn, lines: streams.LineReader }

pub data Reply { heading: List<Text>, lines: List<Text> }

pub fn Client.new(port: net.Port) -> Client {
  Client { connection: net.connect("127.0.0.1", port), lines: streams.LineReader.new(256) }
}

fn Client.read_line(edit self) -> Text {
  if not @connection.next_line(edit @lines) { panic("the server closed the connection") }
  @lines.line().utf8_lossy()
}

pub fn Client.exchange(edit self, request: Str) -> Reply {
  @connection.add("{request}\n")
  heading: List<Text> = @read_line().words().map(word => copy word)
  count = heading.get(1)?.to_int() else panic("a request was refused")
  Reply { heading, lines: List.filled_by(count, _ => @read_line()) }
}

// Returns the lines after the reply's heading.
pub fn Client.ask(edit self, request: Str) -> List<Text> { @exchange(request).lines }

pub fn Client.wait_for_status(edit self, line: Str) {
  tasks.limit_waits(60s, () => {
    while not @ask("STATUS").has(line) { _ = tasks.sleep(5ms) }
  })
}

pub fn send(feed: net.Socket, datagram: Str) {
  if Udp.write(feed, datagram) is not :sent { panic("a datagram wasn't sent") }
}

fn port_after(port: net.Port, offset: Int) -> net.Port {
  net.Port.of(port.number() + offset) else panic("there's no port after PORT")
}

// The offset is 1 for feed A, and 2 for feed B.
pub fn open_feed(port: net.Port, offset: Int) -> net.Socket {
  :ok(socket) = Udp.connect("127.0.0.1", port_after(port, offset)) else panic("no UDP socket")
  socket
}

pub fn start_server(port: net.Port, options: [Text], cpus: List<Int>? = none) -> exec.Child {
  program = Env.get("PROGRAM") else panic("PROGRAM isn't set")
  required: List<Text> = [
    "--listen=127.0.0.1:{port}",
    "--feed-a=127.0.0.1:{port_after(port, 1)}",
    "--feed-b=127.0.0.1:{port_after(port, 2)}",
    "--kinds=kinds.csv",
  ]
  command = exec.any_program(program, required + options)
  :started(server) = exec.start(command, exec.Start { output: :pipe, error: :inherit, cpus })
    else panic("the server didn't start")
  if Exec.stream(server, :output)?.next() is none { panic("the server didn't start") }
  server
}

pub fn stop_server(take server: exec.Child) {
  if exec.stop(server, :term, 10s) is not :exited(0) { panic("the server didn't stop cleanly") }
}
