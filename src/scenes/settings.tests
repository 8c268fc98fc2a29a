// The table of kinds, and the settings that stop the server from starting.
import server/scenarios { checkpoint, power_loss, set_disk_fault, wait, write_file }
import ./helpers/charts { chart, cursor_now }
import ./helpers/lines { trade }
import ./helpers/server { arguments, ask, feed, kinds_csv, restart, with_server }

with scenarios

// ## The table of kinds

test "a kind that isn't in the table adds only volume, and marks its bar" {
  with_server(() => {
    feed("A", [trade(1, "14:30:05", 10), trade(2, "14:30:06", 99, "novel")])
    expect chart.bars("1m") == ["14:30 10 10 10 10 200 2 incomplete"]
  })
}

test "after a restart with a new table of kinds, old bars follow it and charts are told" {
  with_server(() => {
    feed("A", [
      trade(1, "14:20:00", 9),
      trade(2, "14:30:05", 10),
      trade(3, "14:30:06", 99, "novel"),
    ])
    cursor = cursor_now()
    write_file("kinds.csv", "{kinds_csv}novel,prices\n")
    restart()
    wait(1s)
    expect chart.changes("1m", cursor) == ["14:30 10 99 10 99 200 2 ok"]
    expect chart.changes("1h", cursor) == ["14:00 9 99 9 99 300 3 ok"]
    expect ask("STATUS").has("recounting false")
  })
}

test "a long recount carries on after a power failure and a full disk" {
  set_time_limit(120s)
  with_server(() => {
    // Each minute has more trades than half of what one step of a recount reads.
    for datagram in 0..48 {
      clock = "14:{20 + datagram / 16}:00"
      feed("A", List.filled_by(100, index => trade(datagram * 100 + index + 1, clock, 9, "novel")))
    }

    write_file("kinds.csv", "{kinds_csv}novel,prices\n")
    set_disk_fault(:slow(200ms))  // Otherwise the recount would end before `start` returns.
    restart()
    power_loss()
    restart()
    set_disk_fault(:full)
    wait(2s)
    expect ask("STATUS").has("recounting true")
    expect chart.bars("1m")[2] == "14:22 - - - - 160000 1600 incomplete"

    set_disk_fault(:ok)
    wait(10s)
    expect ask("STATUS").has("recounting false")
    expect chart.bars("1d") == ["00:00 9 9 9 9 480000 4800 ok"]
  })
}

// ## Bad settings

test "the server doesn't start with a bad table of kinds" {
  with_server(() => {
    write_file("kinds.csv", "kind,affects\nregular,all\n")
    since = checkpoint()
    restart()
    expect since.exit_codes() == [0, 2]
    expect since.was_logged("--kinds")
  })
}

test "the server doesn't start with a negative look-back, which would shrink every gap" {
  with_server(() => {
    since = checkpoint()
    restart(arguments(look_back: "-5m"))
    expect since.exit_codes() == [0, 2]
  })
}

test "the server doesn't start with a negative look-ahead" {
  with_server(() => {
    since = checkpoint()
    restart(arguments() + ["--look-ahead", "-1s"])
    expect since.exit_codes() == [0, 2]
  })
}

test "the server stops if it can't open a feed's port" {
  with_server(() => {
    since = checkpoint()
    restart(arguments().map(word => word.replace("9002", "9001")))
    expect since.exit_codes() == [0, 1] and since.was_logged("can't listen")
  })
}
