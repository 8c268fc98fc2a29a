// The exchange's calendar, which says when it's open.
import codec
import csv
import settings
import sha256
import time
import ./periods { Length, is_nameable }

// A stretch of trading, which includes its open but not its close. `day` is the exchange's own
// date.
pub data Row { day: time.Date, open: Moment, close: Moment }

// How long after a day's last close a closing trade still counts in that day.
pub type Allowance = Duration
  where 0s <= it <= 1h and it.micros() % 60_000_000 == 0, "must be whole minutes from 0 to 1h"

// A server that was given no calendar has one with no rows.
pub type Calendar { pub readonly rows: List<Row> = [], pub readonly allowance: Allowance = 0s }
  claim are_in_order(@rows)

pub fn Calendar.new() -> Calendar { Calendar {} }

// Returns the last close.
pub fn Calendar.end(self) -> Moment? { @rows.last()?.close }

// Returns the rows that close after `from` and open before `to`.
pub fn Calendar.rows_between(self, from: Moment, to: Moment) -> [Row] {
  claim are_in_order(result)
  claim every row: Row {
    result.has(row) == (@rows.has(row) and row.close > from and row.open < to)
  }

  later = @rows[@rows.partition_point(row => row.close <= from)..]
  later[..later.partition_point(row => row.open < to)]
}

// Returns how many rows close at or before this time.
pub fn Calendar.closed_by(self, moment: Moment) -> Size {
  claim result <= @rows.size
  claim every index, row in @rows { (index < result) == (row.close <= moment) }

  @rows.partition_point(row => row.close <= moment)
}

// A row's allowance lasts from its close to this time. Only a day's last row has any.
pub fn Calendar.allowance_end(self, index: Size) -> Moment {
  claim Length.minute.has_period_at(result)
  claim every moment: Moment {
    (@rows[index].close <= moment < result) == @is_in_allowance(index, moment)
  }

  row = @rows[index]
  next = @rows.get(index + 1) else return row.close + @allowance
  if next.day == row.day { row.close } else { min(row.close + @allowance, next.open) }
}

// Whether the calendar goes on past this time. After its end, nobody knows when the exchange opens.
pub fn Calendar.reaches(self, moment: Moment) -> Bool { @end() is some(end) and moment < end }

// Stands for the rows and the allowance, however they were written. It's saved, so hashing them in
// another way would make every cursor stale. That's why an allowance of 0 adds nothing to it.
pub fn Calendar.digest(self) -> Text? {
  if @rows.is_empty() { return none }
  lines = @rows.map(row => "{row.day.day_number()} {row.open.seconds()} {row.close.seconds()}\n")
  allowance_line = if @allowance == 0s { "" } else { "{@allowance.seconds()}\n" }
  codec.hex(sha256.sha256(lines.join("") + allowance_line))
}

// ## Reading the table

// A Timestamp keeps the fractions of a microsecond that a Moment would drop.
data Cells is csv.Csv { day: time.Date, open: time.Timestamp, close: time.Timestamp }

pub fn parse(text: Str, allowance: Allowance = 0s) -> Calendar fails settings.Invalid {
  rows = read_rows(text) catch e { fail settings.invalid("--calendar", "{e}") }
  if rows.is_empty() { fail settings.invalid("--calendar", "the table has no rows") }
  Calendar { rows, allowance }
}

type BadLine { line: Int, reason: Literal }

BadLine is Shown {
  fn text(self) -> LogLine { "line {@line}: {@reason}" }
}

fn read_rows(text: Str) -> List<Row> {
  claim if succeeds { are_in_order(result) }

  var reader = csv.named_reader(text, ','), rows = List<Row>()
  if reader.names != ["day", "open", "close"] {
    fail BadLine { line: reader.line, reason: "the heading must be day,open,close" }
  }

  var day_opened = Moment.epoch()
  while reader.next() {
    invariant are_in_order(rows)

    line = reader.line
    cells = reader.decode<Cells>()
    if not is_on_a_minute(cells.open) or not is_on_a_minute(cells.close) {
      fail BadLine { line, reason: "its times must be on whole minutes" }
    }

    row = Row { day: cells.day, open: cells.open.moment(), close: cells.close.moment() }
    if row.close <= row.open {
      fail BadLine { line, reason: "it must close after it opens" }
    }

    if rows.last() is some(previous) {
      if row.day < previous.day { fail BadLine { line, reason: "its day is out of order" } }
      if row.open < previous.close {
        fail BadLine { line, reason: "it opens before the previous row closes" }
      }
    }

    if rows.last()?.day != row.day { day_opened = row.open }
    if row.close - day_opened > 24h { fail BadLine { line, reason: "its day lasts over 24 hours" } }
    rows.push(row)
  }

  rows
}

fn is_on_a_minute(timestamp: time.Timestamp) -> Bool {
  (seconds, nanoseconds) = timestamp.to_parts()
  seconds % 60 == 0 and nanoseconds == 0
}

// ## What's proved

// The rows are on whole minutes, in order of day, and none overlaps another.
pub spec fn are_in_order(rows: [Row]) -> Bool {
  (every row in rows {
    row.open < row.close
      and Length.minute.has_period_at(row.open)
      and Length.minute.has_period_at(row.close)
      and is_nameable(row.close + 1h)
  })
    and every later in 0..rows.size {
      every earlier in 0..later {
        rows[earlier].close <= rows[later].open and rows[earlier].day <= rows[later].day
      }
    }
}

pub spec fn Calendar.is_open(self, moment: Moment) -> Bool {
  any row in @rows { row.open <= moment < row.close }
}

// This row is its day's last, and closed less than the allowance ago, and no row has opened since.
pub spec fn Calendar.is_in_allowance(self, index: Int, moment: Moment) -> Bool {
  @rows.get(index) is some(row)
    and row.close <= moment < row.close + @allowance
    and every later in index + 1..@rows.size {
      @rows[later].day != row.day and moment < @rows[later].open
    }
}
