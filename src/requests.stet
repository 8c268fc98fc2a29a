// What a chart can ask, and how a line is read as a request.
must only panic explicitly

import time
import ./calendar { Calendar, Row }
import ./hours { HoursLength, Period }
import ./periods { Length, is_nameable }
import ./trades { Symbol }
import ./visits { Cursor }

pub const max_periods = 10_000
const max_rows = 10_000

// One stock's periods of one length, which start from `from` up to but not including `to`.
pub data Window { symbol: Symbol, length: Length, from: Moment, to: Moment } where from < to

// The times that a request names. It doesn't include `to`.
pub data Range { from: Moment, to: Moment } where from < to

// What a request with HOURS names. The calendar says which periods that covers.
pub data HoursWindow { symbol: Symbol, length: HoursLength, range: Range }

pub type Request =
  | bars(Window)
  | changes(Window, since: Cursor)
  | hours_bars(HoursWindow)
  | hours_changes(HoursWindow, since: Cursor)
  | calendar(Range)
  | gaps
  | status

// A case's name is the word after ERR in the reply.
pub type Refusal =
  | command
  | symbol
  | length
  | time
  | range
  | cursor
  | stale
  | calendar
  | down
  | full

pub fn parse(line: [u8]) -> Request fails Refusal {
  claim if succeeds and result is :bars(window) | :changes(window, _) { window.is_aligned() }

  text = line.utf8() else fail :command
  match text.words().list() {
    ["BARS", symbol, length, from, to] => :bars(parse_window(symbol, length, from, to))
    ["CHANGES", symbol, length, from, to, cursor] => {
      :changes(parse_window(symbol, length, from, to), Cursor.parse(cursor) else fail :cursor)
    }
    ["BARS", symbol, length, from, to, "HOURS"] => {
      :hours_bars(parse_hours_window(symbol, length, from, to))
    }
    ["CHANGES", symbol, length, from, to, cursor, "HOURS"] => {
      window = parse_hours_window(symbol, length, from, to)
      :hours_changes(window, Cursor.parse(cursor) else fail :cursor)
    }
    ["CALENDAR", from, to] => :calendar(parse_range(from, to))
    ["GAPS"] => :gaps
    ["STATUS"] => :status
    else => fail :command
  }
}

fn parse_window(symbol: Str, label: Str, from: Str, to: Str) -> Window fails Refusal {
  claim if succeeds { result.is_aligned() }

  length = Length.from_label(label) else fail :length
  range = parse_range(from, to)
  start = length.start_of(range.from)
  window = Window { symbol: Symbol.of(symbol) else fail :symbol, length, from: start, to: range.to }
  if window.period_count() > max_periods { fail :range }
  window
}

fn parse_hours_window(symbol: Str, label: Str, from: Str, to: Str) -> HoursWindow fails Refusal {
  length = HoursLength.from_label(label) else fail :length
  range = parse_range(from, to)
  HoursWindow { symbol: Symbol.of(symbol) else fail :symbol, length, range }
}

fn parse_range(from: Str, to: Str) -> Range fails Refusal {
  begin = time.parse(from) else fail :time
  end = time.parse(to) else fail :time
  if end <= begin { fail :range }
  Range { from: begin, to: end }
}

pub fn Range.rows(self, calendar: Calendar) -> List<Row> fails Refusal {
  if not calendar.reaches(@from) { fail :calendar }
  rows = calendar.rows_between(@from, @to)
  if rows.size > max_rows { fail :range }
  rows
}

pub fn HoursWindow.periods(self, calendar: Calendar) -> List<Period> fails Refusal {
  if not calendar.reaches(@range.from) { fail :calendar }
  @length.periods(calendar, @range.from, @range.to, max_periods) else fail :range
}

// The most bars that the reply can have.
pub fn Request.period_count(self, calendar: Calendar) -> Int {
  match self {
    :bars(window) | :changes(window, _) => window.period_count()
    :hours_bars(window) | :hours_changes(window, _) => {
      (window.periods(calendar).size) catch _ { 0 }  // It will be refused.
    }
    :calendar(_) | :gaps | :status => 0
  }
}

pub fn Window.period_count(self) -> Int {
  (@to - @from).micros().ceil_div(@length.duration.micros())
}

pub fn Window.starts(self) -> List<Moment> {
  claim result.strictly_sorted((a, b) => a < b)
  claim if @is_aligned() {
    every start in result { @has_period_at(start) }
  }

  claim every start: Moment {
    if @is_aligned() and @has_period_at(start) { result.has(start) }
  } by {
    index = (start - @from) / @length.duration
    prove result.get(index) == start
  }

  List.filled_by(@period_count(), index => @from + @length.duration * index)
}

pub spec fn Window.is_aligned(self) -> Bool { @length.has_period_at(@from) and is_nameable(@to) }

pub spec fn Window.has_period_at(self, start: Moment) -> Bool {
  @length.has_period_at(start) and @from <= start < @to
}
