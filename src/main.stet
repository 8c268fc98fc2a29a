// Collects trades from two UDP feeds, and serves price bars to charts. README.md has the protocols.
import cli
import cores
import io
import net
import semaphore
import settings
import system
import tasks
import server/listener
import server/rules
import server/saved_state
import server/saved_state_disk
import ./calendar { Allowance, Calendar }
import ./catching_up
import ./collector
import ./inbox { Arrivals, Inbox }
import ./kinds
import ./monitor { Monitor, Watch }
import ./receiver { Reception, Switch }
import ./state { database }
import ./strays { Sieve, Strays }
import ./talk { Turns }
import ./trades { Reach }

// Builds price bars from two redundant trade feeds.
data Options is cli.Cli {
  listen: net.Address,              // where charts connect, over TCP
  feed_a: net.Address,              // where one feed arrives, over UDP
  feed_b: net.Address,              // where the other feed arrives
  kinds: cli.File,                  // the CSV table of which kinds of trade affect prices
  calendar: cli.File?,              // the CSV table of when the exchange is open, for HOURS
  closing_auction: Allowance = 0s,  // how long after a day's close its closing trades count
  look_back: Duration,              // how far back a lost message may have reached, such as 15m
  look_ahead: Duration = 1s,        // how far ahead of its message a trade may be dated
  data: cli.File?,                  // the folder for the trades and bars (data by default)
}

// The listener has already logged why.
type CannotListen {}

// Runs until a shutdown, and then stops the receiver.
fn serve_charts(address: net.Address, exchange: Calendar) {
  if not receiver.wait_until_open() { return }
  catching_up.before_listening(exchange.allowance)
  has_listened = listener.serve(
    address.host,
    address.port,
    talk.options,
    port => Console.line("listening on {address.line_with_port(port)}"),
    connection => talk.handle_connection(edit connection, exchange),
    talk.send_goodbye,
    background: () => {
      _ = tasks.all(() => collector.run(exchange), catching_up.run)
    },
  )
  if not has_listened { fail CannotListen {} }
  receiver.stop()
}

// Returns false if it couldn't listen, or couldn't save the last messages.
fn serve(options: Options, exchange: Calendar) -> Bool {
  highest_saved = database.state().tape.highest_number()
  with Strays = Sieve(highest_saved),
      Arrivals = Inbox(highest_saved),
      Watch = Monitor(),
      Reception = Switch(),
      Turns = semaphore.Semaphore.new(1) {
    cores.each(2, core => {
      if core == 0 {
        serve_charts(options.listen, exchange)
      } else {
        receiver.run(options.feed_a, options.feed_b)
      }
    }) catch CannotListen(_) {
      return false
    }

    collector.finish(exchange)
  }
}

fn read_calendar(file: cli.File, allowance: Allowance) -> Calendar {
  text = io.read_text(file.path()) catch e { fail settings.invalid("--calendar", "{e}") }
  calendar.parse(text, allowance)
}

// The exit code is 2 for a bad setting, 3 if the data is in use, 4 if it's damaged, and 1 for any
// other failure.
fn main() {
  system.private_file_modes()  // so that this machine's other users can't read what it saves
  options = cli.read<Options>("bars")
  table_text = io.read_text(options.kinds.path()) catch e {
    fail settings.invalid("--kinds", "{e}")
  }

  kinds_table = kinds.parse(table_text)
  exchange = if options.calendar is some(file) {
    read_calendar(file, options.closing_auction)
  } else {
    Calendar()
  }

  folder: Path = options.data?.path() else "data"
  with saved_state.Store = saved_state_disk.open_in(database, folder) {
    database.change(rules.no_caller(), (state, tx) => {
      tx.allow_when_full()  // so that charts can still read
      state.begin_run(Random.below(1 << 48).hex(12))
      state.set_kinds(kinds_table)
      state.set_calendar(exchange.digest())
      state.set_reach(Reach { back: options.look_back, ahead: options.look_ahead })
    })

    has_succeeded = database.upkeep().run(() => serve(options, exchange))
    if not has_succeeded { tasks.quit(1) }
  }
}
