// Tells the operator how the feeds are doing, by counts since the server started and by the log.
import ./messages { Datagram }
import ./timestamps { time_text }
import ./trades { Kind, Number }

// A broken feed could otherwise fill the log.
const time_between_warnings = 1m

pub table Feed | label: Literal {
  a            | "A"
  b            | "B"
}

pub type Warning =
  | bad_line(Feed)
  | stray(Feed, Number)
  | reused_number(Number)  // It came in a conflict, or in a repeat with another `sent`.
  | unknown_kind(Number, Kind)
  | out_of_reach(Number)
  | past_calendar(last_close: Moment)

pub data FeedCounts { messages: Int = 0, bad_lines: Int = 0 }

pub locked port Watch = Monitor { count, counts, may_log }

pub type Monitor {
  by_feed: Map<Feed, FeedCounts> = Map(),
  last_logged: Map<Text, MonotonicTime> = Map(),
}

pub fn Monitor.new() -> Monitor { Monitor {} }

pub fn Monitor.count(edit self, feed: Feed, datagram: Datagram) {
  edit counts = @by_feed.get_or_insert(feed, FeedCounts {})
  counts.messages += datagram.messages.size
  counts.bad_lines += datagram.bad_lines + datagram.strays.size
}

pub fn Monitor.counts(self) -> List<(Feed, FeedCounts)> {
  Feed.all.map(feed => (feed, @by_feed.get(feed) else FeedCounts {}))
}

pub fn Monitor.may_log(edit self, topic: Str, now: MonotonicTime) -> Bool {
  if @last_logged.get(topic) is some(last) and now - last < time_between_warnings { return false }
  @last_logged[topic] = now
  true
}

pub fn warn(warning: Warning) {
  match warning {
    :bad_line(feed) =>
      log("bad line {feed.name}", "feed {feed.label} sent a line that isn't a message")
    :stray(feed, number) => log(
      "stray {feed.name}",
      "feed {feed.label} sent number {number}, which is too far above the rest and was dropped",
    )
    :reused_number(number) =>
      log("reused", "two different messages have number {number}, and the first was kept")
    :unknown_kind(number, kind) =>
      log("kind", "trade {number} is of kind {kind}, which isn't in --kinds")
    :out_of_reach(number) => log(
      "reach",
      "a message about trade {number} is outside --look-back or --look-ahead, so losing it wouldn't have marked its bar",
    )
    :past_calendar(last_close) => log(
      "calendar",
      "the feeds have passed the last close in --calendar, {time_text(last_close)}, so HOURS bars have stopped",
    )
  }
}

fn log(topic: Str, line: LogLine) {
  if Watch.may_log(topic, Clock.monotonic()) { Log.line(line) }
}
