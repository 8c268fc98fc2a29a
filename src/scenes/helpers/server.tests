// Starts the real main on a simulated network, disk and clock, and talks to it.
import server/scenarios { close, start, udp_connect_to, write_bytes, write_file }
import ../../main

pub const kinds_csv = "kind,affects\nregular,prices\nodd_lot,volume\n"
pub const auction_kinds = "{kinds_csv}closing,prices\n"

// A calendar's rows for three days in New York, each open from 14:30 to 21:00 UTC.
pub const thursday = "2027-01-07,2027-01-07T09:30:00-05:00,2027-01-07T16:00:00-05:00"
pub const friday = "2027-01-08,2027-01-08T09:30:00-05:00,2027-01-08T16:00:00-05:00"
pub const monday = "2027-01-11,2027-01-11T09:30:00-05:00,2027-01-11T16:00:00-05:00"

pub fn arguments(look_back: Str = "10s") -> List<Text> {
  [
    "--listen=127.0.0.1:8090",
    "--feed-a=127.0.0.1:9001",
    "--feed-b=127.0.0.1:9002",
    "--kinds=kinds.csv",
    "--look-back={look_back}",
  ]
}

// Runs the scene against a server that has just started on new data.
pub fn with_server(look_back: Str = "10s", kinds: Str = kinds_csv, scene: fn()) {
  words = arguments(look_back)
  scenarios.run(
    main.main,
    settings: words.map(word => word[..]),
    files: [("kinds.csv", kinds)],
    () => {
      connect_feeds()
      scene()
    },
  )
}

// Puts the files of a folder in test/old-data on the disk. The scene has to start the server.
pub fn with_old_data(saved: [(Str, [u8])], kinds: Str, scene: fn()) {
  paths = saved.map(((name, _)) => "data/{name}")
  files = List.filled_by(saved.size, index => (paths[index][..], saved[index].1))
  scenarios.run(main.main, autostart: false, files: files, () => {
    write_file("kinds.csv", kinds)
    connect_feeds()
    scene()
  })
}

fn connect_feeds() {
  udp_connect_to("A", 9001)
  udp_connect_to("B", 9002)
}

// Stops the server if it's running, and starts it with these arguments, or else the last ones.
pub fn restart(words: [Text] = []) {
  start(words)

  // The next request needs a new connection. `close` fails on one that was never opened.
  _ = write_bytes("chart", "", 1ms)
  close("chart")
}

pub fn write_calendar(rows: [Str]) {
  write_file("calendar.csv", "day,open,close\n{rows.join("\n")}\n")
}

// The look-back is 1m.
pub fn restart_with_calendar(rows: [Str], allowance: Str? = none) {
  write_calendar(rows)
  var words = arguments(look_back: "1m") + ["--calendar=calendar.csv"]
  if allowance is some(duration) { words.push("--closing-auction={duration}") }
  restart(words)
}

// Sends one datagram on feed "A" or "B", and gives the server time to save it.
pub fn feed(name: Str, lines: [Text], pause: Duration = 1s) {
  _ = write_bytes(name, lines.join("\n"), pause)
}

// Sends a request on the named connection, which stays open, and returns the reply's lines.
pub fn ask(request: Str, connection: Str = "chart") -> List<Text> {
  write_bytes(connection, "{request}\n", 10s).bytes().utf8_lossy().lines().map(line => copy line)
}
