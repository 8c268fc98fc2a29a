// The periods that a calendar divides trading hours into, for a request with HOURS.
import time
import ./calendar { Calendar, Row, are_in_order }
import ./periods { Length, are_minutes }

// The lengths from 1m to 1h divide each row. The others gather whole rows by their `day`.
pub type HoursLength = part_of_row(Length) | day | week

pub fn HoursLength.from_label(label: Str) -> HoursLength? {
  if label == "1w" { return :week }
  length = try Length.from_label(label)
  if length is :day { :day } else { :part_of_row(length) }
}

// This lasts from its first open moment to its last close, and may have closed time in between.
pub data Period { start: Moment, end: Moment }
  where start == Length.minute.start_of(start) and end == Length.minute.start_of(end)

// The minutes whose trades count in a period. In `allowance`, only closing trades do.
pub data Minutes { open: List<Moment>, allowance: List<Moment> }

pub fn Period.minutes(self, calendar: Calendar) -> Minutes {
  Minutes { open: @open_minutes(calendar), allowance: @allowance_minutes(calendar) }
}

// Returns the start of each minute of the period's trading hours, in order.
fn Period.open_minutes(self, calendar: Calendar) -> List<Moment> {
  claim are_minutes(result)
  claim every moment: Moment {
    result.has(moment)
      == (Length.minute.has_period_at(moment)
        and @start <= moment < @end
        and calendar.is_open(moment))
  }

  var minutes = List<Moment>()
  rows = calendar.rows_between(@start, @end)
  for done, row in rows {
    invariant every moment: Moment {
      minutes.has(moment)
        == (Length.minute.has_period_at(moment)
          and @start <= moment < @end
          and any index in 0..done { rows[index].open <= moment < rows[index].close })
    }

    var minute = max(row.open, @start)
    spec before = minutes
    while minute < min(row.close, @end) {
      invariant are_minutes(minutes)
      invariant minute >= max(row.open, @start) and Length.minute.has_period_at(minute)
      invariant minute <= row.close
      invariant every moment: Moment {
        minutes.has(moment)
          == (before.has(moment)
            or (Length.minute.has_period_at(moment)
              and max(row.open, @start) <= moment < min(minute, @end)))
      }

      minutes.push(minute)
      minute += 1m
    }
  }

  minutes
}

// Returns the start of each minute of the allowances that follow the period's open minutes, in
// order. The last of them may be past its end.
fn Period.allowance_minutes(self, calendar: Calendar) -> List<Moment> {
  claim are_minutes(result)
  claim every moment: Moment {
    result.has(moment) == (Length.minute.has_period_at(moment) and @allows(calendar, moment))
  }

  var minutes = List<Moment>()
  first = calendar.closed_by(@start)
  for index in first..calendar.closed_by(@end) {
    invariant every moment: Moment {
      minutes.has(moment)
        == (Length.minute.has_period_at(moment)
          and any done in first..index { calendar.is_in_allowance(done, moment) })
    }

    close = calendar.rows[index].close
    end = calendar.allowance_end(index)
    var minute = close
    spec before = minutes
    while minute < end {
      invariant are_minutes(minutes)
      invariant minute >= close and Length.minute.has_period_at(minute)
      invariant every moment: Moment {
        minutes.has(moment)
          == (before.has(moment)
            or (Length.minute.has_period_at(moment) and close <= moment < min(minute, end)))
      }

      minutes.push(minute)
      minute += 1m
    }
  }

  minutes
}

// Returns the periods that end after `from` and start before `to`, or none if there are too many.
pub fn HoursLength.periods(
  self,
  calendar: Calendar,
  from: Moment,
  to: Moment,
  limit: Size,
) -> List<Period>? {
  claim if result is some(found) { are_apart(found) }
  claim every moment: Moment {
    if result is some(found) and calendar.is_open(moment) and from <= moment < to {
      is_in_any(found, moment)
    }
  }

  runs = match self {
    :part_of_row(length) => return divide(calendar.rows_between(from, to), length, from, to, limit)
    :day => calendar.rows.chunks_by(row => row.day)
    :week => calendar.rows.chunks_by(row => row.day.monday())
  }

  whole = runs.map(run => Period { start: run[0].open, end: run[run.size - 1].close })
  proof runs_divide_the_rows(calendar.rows, runs, whole)
  covered = whole.filter(period => period.end > from and period.start < to)
  if covered.size > limit { none } else { covered }
}

// This stops at the limit, since a long calendar has millions of minutes.
fn divide(rows: [Row], length: Length, from: Moment, to: Moment, limit: Size) -> List<Period>? {
  proved require are_in_order(rows) and every row in rows { row.close > from }

  claim if result is some(found) { are_apart(found) }
  claim every moment: Moment {
    if result is some(found) and from <= moment < to {
      is_in_any(found, moment) or every row in rows { not (row.open <= moment < row.close) }
    }
  }

  var covered = List<Period>()
  for done, row in rows {
    invariant every period in covered { done > 0 and period.end <= rows[done - 1].close }

    // The periods so far cover all that the request asks for of the rows that are done.
    invariant every moment: Moment, index: Int {
      if 0 <= index < done and max(from, rows[index].open) <= moment < min(to, rows[index].close) {
        is_in_any(covered, moment)
      }
    }

    skipped = (max(from, row.open) - row.open) / length.duration
    var start = row.open + length.duration * skipped
    spec before = covered
    while start < min(row.close, to) {
      invariant are_apart(covered) and row.open <= start <= row.close
      invariant every period in covered { period.end <= start }
      invariant every moment: Moment {
        if is_in_any(before, moment) or max(from, row.open) <= moment < start {
          is_in_any(covered, moment)
        }
      }

      if covered.size == limit { return none }
      end = min(start + length.duration, row.close)
      covered.push(Period { start, end })
      start = end
    }
  }

  covered
}

// ## What's proved

pub spec fn Period.is_open(self, calendar: Calendar, moment: Moment) -> Bool {
  @start <= moment < @end and calendar.is_open(moment)
}

// The time is in a day's allowance, and the period holds that day's last open minute.
pub spec fn Period.allows(self, calendar: Calendar, moment: Moment) -> Bool {
  any index in 0..calendar.rows.size {
    @start <= calendar.rows[index].close - 1m < @end and calendar.is_in_allowance(index, moment)
  }
}

// Each ends before the next begins.
spec fn are_apart(found: [Period]) -> Bool {
  every later in 0..found.size {
    every earlier in 0..later { found[earlier].end <= found[later].start }
  }
}

spec fn is_in_any(found: [Period], moment: Moment) -> Bool {
  any period in found { period.start <= moment < period.end }
}

proof fn runs_divide_the_rows(rows: [Row], runs: [[Row]], whole: [Period]) {
  require are_in_order(rows) and runs.flat_map(run => run) == rows and whole.size == runs.size
  require every index, run in runs {
    run.size > 0
      and whole[index].start == run[0].open
      and whole[index].end == run[run.size - 1].close
  }

  decreases runs.size

  claim are_apart(whole)
  claim every period in whole { rows.size > 0 and period.end <= rows[rows.size - 1].close }
  claim every row in rows {
    any period in whole { period.start <= row.open and row.close <= period.end }
  }

  if runs.last() is some(run) {
    last = runs.size - 1
    earlier = runs[..last].flat_map(each_run => each_run)
    runs_divide_the_rows(earlier, runs[..last], whole[..last])
  }
}

pub proof fn a_time_goes_with_its_minute(calendar: Calendar, period: Period, moment: Moment) {
  claim not (period.allows(calendar, moment) and calendar.is_open(moment))
  claim period.minutes(calendar).open.has(Length.minute.start_of(moment))
    == period.is_open(calendar, moment)
  claim period.minutes(calendar).allowance.has(Length.minute.start_of(moment))
    == period.allows(calendar, moment)
}

// A closing trade that's dated at this time counts in the period.
spec fn Period.takes(self, calendar: Calendar, moment: Moment) -> Bool {
  @is_open(calendar, moment) or @allows(calendar, moment)
}

// A closing trade never counts in two of a request's periods. It counts in one if the request
// covers its own time in trading hours, or else the last open minute before its allowance.
pub proof fn a_closing_trade_has_one_period(
  calendar: Calendar,
  length: HoursLength,
  from: Moment,
  to: Moment,
  limit: Size,
  dated: Moment,
) {
  claim if length.periods(calendar, from, to, limit) is some(found) {
    every later in 0..found.size {
      every earlier in 0..later {
        not (found[earlier].takes(calendar, dated) and found[later].takes(calendar, dated))
      }
    }
  }

  claim if length.periods(calendar, from, to, limit) is some(found) {
    spec is_in_hours = calendar.is_open(dated) and from <= dated < to
    spec is_auction = any index in 0..calendar.rows.size {
      calendar.is_in_allowance(index, dated) and from <= calendar.rows[index].close - 1m < to
    }

    not (is_in_hours or is_auction) or any period in found { period.takes(calendar, dated) }
  }

  if length.periods(calendar, from, to, limit) is some(found) {
    prove every row in calendar.rows {
      if from <= row.close - 1m < to { is_in_any(found, row.close - 1m) }
    }
  }
}
