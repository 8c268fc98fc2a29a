// The periods that a calendar divides trading hours into, for a request with HOURS.
import time
import ./calendar { Calendar, Row }
import ./periods { Length, are_minutes }

// The lengths from 1m to 1h divide each row. The others gather whole rows by their `day`.
pub type HoursLength = part_of_row(Length) | day | week

pub fn HoursLength.from_label(label: Str) -> HoursLength? {
  if label == "1w" { return :week }
  length = try Length.from_label(label)
  if length is :day { :day } else { :part_of_row(length) }
}

// This lasts from its first open moment to its last close, and may have closed time in between.
pub data Period { start: Moment, end: Moment }
  where start == Length.minute.start_of(start) and end == Length.minute.start_of(end)

// Returns the start of each minute of the period's trading hours, in order.
pub fn Period.open_minutes(self, calendar: Calendar) -> List<Moment> {
  claim are_minutes(result)
  claim every moment: Moment {
    result.has(moment)
      == (Length.minute.has_period_at(moment)
        and @start <= moment < @end
        and calendar.is_open(moment))
  }

  var minutes = List<Moment>()
  rows = calendar.rows_between(@start, @end)
  for done, row in rows {
    invariant every moment: Moment {
      minutes.has(moment)
        == (Length.minute.has_period_at(moment)
          and @start <= moment < @end
          and any index in 0..done { rows[index].open <= moment < rows[index].close })
    }

    var minute = max(row.open, @start)
    spec before = minutes
    while minute < min(row.close, @end) {
      invariant are_minutes(minutes)
      invariant minute >= max(row.open, @start) and Length.minute.has_period_at(minute)
      invariant minute <= row.close
      invariant every moment: Moment {
        minutes.has(moment)
          == (before.has(moment)
            or (Length.minute.has_period_at(moment)
              and max(row.open, @start) <= moment < min(minute, @end)))
      }

      minutes.push(minute)
      minute += 1m
    }
  }

  minutes
}

// Returns the start of each minute of the allowances that follow the period's open minutes, in
// order. The last of them may be past its end.
pub fn Period.allowance_minutes(self, calendar: Calendar) -> List<Moment> {
  var minutes = List<Moment>()
  for index in calendar.closed_by(@start)..calendar.closed_by(@end) {
    var minute = calendar.rows[index].close
    end = calendar.allowance_end(index)
    while minute < end {
      minutes.push(minute)
      minute += 1m
    }
  }

  minutes
}

// Returns the periods that end after `from` and start before `to`, or none if there are too many.
pub fn HoursLength.periods(
  self,
  calendar: Calendar,
  from: Moment,
  to: Moment,
  limit: Size,
) -> List<Period>? {
  runs = match self {
    :part_of_row(length) => return divide(calendar.rows_between(from, to), length, from, to, limit)
    :day => calendar.rows.chunks_by(row => row.day)
    :week => calendar.rows.chunks_by(row => row.day.monday())
  }

  covered = runs
    .map(run => Period { start: run[0].open, end: run[run.size - 1].close })
    .filter(period => period.end > from and period.start < to)
  if covered.size > limit { none } else { covered }
}

// This stops at the limit, since a long calendar has millions of minutes.
fn divide(rows: [Row], length: Length, from: Moment, to: Moment, limit: Size) -> List<Period>? {
  var covered = List<Period>()
  for row in rows {
    skipped = (max(from, row.open) - row.open) / length.duration
    var start = row.open + length.duration * skipped
    while start < min(row.close, to) {
      if covered.size == limit { return none }
      end = min(start + length.duration, row.close)
      covered.push(Period { start, end })
      start = end
    }
  }

  covered
}
