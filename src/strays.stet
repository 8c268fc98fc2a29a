// A stray is a message whose number is far above the rest. If it were saved, the gap below it would
// mark every later bar. A feed really does jump after a long outage, so it's believed once it sends
// two numbers in a row.
import ./messages { Datagram, Message }
import ./monitor { Feed }
import ./trades { Number }

const max_jump = 10_000

pub locked port Strays = Sieve { sift }

pub type Sieve {
  highest: Int,  // of the messages that were accepted, whether or not they're saved yet
  previous: Map<Feed, Number> = Map(),  // Each feed's last number, even if it was a stray.
}

pub fn Sieve.new(highest_saved: Int) -> Sieve { Sieve { highest: highest_saved } }

// Moves the strays out of the datagram's messages.
pub fn Sieve.sift(edit self, feed: Feed, take datagram: Datagram) -> Datagram {
  // However many strays come, they never cost a message that's in step.
  claim every message in old datagram.messages {
    if message.number - old @highest <= 10_000 { result.messages.has(message) }
  }

  var accepted = List<Message>()
  for message in take datagram.messages {
    if @accept(feed, message.number) {
      accepted.push(message)
    } else {
      datagram.strays.push(message.number)
    }
  }

  datagram.messages = accepted
  datagram
}

fn Sieve.accept(edit self, feed: Feed, number: Number) -> Bool {
  claim result
    == (number - old @highest <= 10_000
      or ((old @previous).get(feed) is some(last) and last == number - 1))
  claim @highest == if result { max(old @highest, number) } else { old @highest }
  claim every other: Feed {
    @previous.get(other) == if other == feed { number } else { (old @previous).get(other) }
  }

  is_next = @previous.get(feed) is some(previous) and previous + 1 == number
  @previous[feed] = number
  if number - max_jump > @highest and not is_next { return false }
  @highest = max(@highest, number)
  true
}
