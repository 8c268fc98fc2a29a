import ./calendar

fn outcome(line: Str) -> Text {
  request = parse(line) catch refusal { return refusal.name }
  :bars(window) = request else return "another request"
  "{window.period_count()} from {window.from}"
}

test outcome {
  "BARS A 5m 2027-01-08T14:31:00Z 2027-01-08T14:35:00Z" => "1 from 2027-01-08T14:30:00.000Z"
  "BARS A 5m 2027-01-08T14:31:00Z 2027-01-08T14:35:01Z" => "2 from 2027-01-08T14:30:00.000Z"
  "BARS A 1m 2027-01-01T00:00:00Z 2027-01-07T22:40:00Z" => "10000 from 2027-01-01T00:00:00.000Z"
  "BARS A 1m 2027-01-01T00:00:00Z 2027-01-07T22:40:01Z" => "range"
  "BARS A 1d 0000-01-01T00:00:00Z 9999-12-31T00:00:00Z" => "range"
  "BARS A 1m 2027-01-08T14:31:30Z 2027-01-08T14:31:30Z" => "range"
  "BARS A 2m 2027-01-08T14:31:00Z 2027-01-08T14:35:00Z" => "length"
  "BARS A? 1m 2027-01-08T14:31:00Z 2027-01-08T14:35:00Z" => "symbol"
  "BARS A 1m 14:31 14:35" => "time"
  "CHANGES A 1m 2027-01-08T14:31:00Z 2027-01-08T14:35:00Z 7" => "cursor"
  "BARS A 1m"             => "command"
  ""                      => "command"
}

// This is open for every other minute of 2027, until it has 10,001 rows.
fn alternate_minutes() -> Calendar {
  new_year = time.parse("2027-01-01T00:00:00Z") else panic("that's a time")
  rows = List.filled_by(10_001, index => {
    open = new_year + 2m * index
    "{time.date(open)},{open},{open + 1m}"
  })

  calendar.parse("day,open,close\n{rows.join("\n")}") catch _ { panic("that's a calendar") }
}

fn calendar_outcome(line: Str) -> Text {
  {
    match parse(line) {
      :calendar(range) => "{range.rows(alternate_minutes()).size} rows"
      :hours_bars(window) | :hours_changes(window, _) =>
        "{window.periods(alternate_minutes()).size} periods"
      else => "another request"
    }
  } catch refusal {
    refusal.name
  }
}

test calendar_outcome {
  "CALENDAR 0000-01-01T00:00:00Z 2027-01-01T00:00:00Z"               => "0 rows"
  "CALENDAR 2027-01-01T00:00:59.999999Z 2027-01-01T00:02:00.000001Z" => "2 rows"
  "CALENDAR 2027-01-01T00:01:00Z 9999-01-01T00:00:00Z"               => "10000 rows"
  "CALENDAR 2027-01-01T00:00:00Z 9999-01-01T00:00:00Z"               => "range"
  "CALENDAR 2027-01-14T21:20:59Z 9999-01-01T00:00:00Z"               => "1 rows"
  "CALENDAR 2027-01-14T21:21:00Z 9999-01-01T00:00:00Z"               => "calendar"
  "CALENDAR 2028-01-01T00:00:00Z 2028-01-01T00:00:00Z"               => "range"
  "CALENDAR 2028-01-01T00:00:00Z tomorrow"                           => "time"
  "CALENDAR 2027-01-01T00:00:00Z"                                    => "command"
  "BARS A 1m 2027-01-01T00:01:00Z 9999-01-01T00:00:00Z HOURS"        => "10000 periods"
  "BARS A 1m 2027-01-01T00:00:59Z 9999-01-01T00:00:00Z HOURS"        => "range"
  "BARS A 1w 0000-01-01T00:00:00Z 9999-01-01T00:00:00Z HOURS"        => "3 periods"
  "BARS A 1w 2027-01-14T21:21:00Z 9999-01-01T00:00:00Z HOURS"        => "calendar"
  "BARS A 1d 2028-01-01T00:00:00Z 2028-01-01T00:00:00Z HOURS"        => "range"
  "BARS A 2m 2028-01-01T00:00:00Z 2029-01-01T00:00:00Z HOURS"        => "length"
  "BARS ? 1m 2028-01-01T00:00:00Z 2029-01-01T00:00:00Z HOURS"        => "symbol"
  "BARS A 1m 2028-01-01T00:00:00Z tomorrow HOURS"                    => "time"
  "BARS A 1m 2027-01-01T00:00:00Z 2027-01-02T00:00:00Z hours"        => "command"
  "CHANGES A 1w 2027-01-01T00:00:00Z 2027-01-02T00:00:00Z a-7 HOURS" => "1 periods"
  "CHANGES A 1w 2028-01-01T00:00:00Z 2029-01-01T00:00:00Z 7 HOURS"   => "cursor"
  "CHANGES A 1d 2027-01-01T00:00:00Z 2027-01-02T00:00:00Z HOURS"     => "cursor"
}
