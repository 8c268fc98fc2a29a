// Friday has a lunch break. Sunday's first row touches its second, and Monday opens on Sunday.
const table_text = """
  day,open,close
  2027-01-08,2027-01-08T10:00:00Z,2027-01-08T11:30:00Z
  2027-01-08,2027-01-08T13:07:00Z,2027-01-08T14:10:00Z
  2027-01-10,2027-01-10T10:00:00Z,2027-01-10T10:20:00Z
  2027-01-10,2027-01-10T10:20:00Z,2027-01-10T10:30:00Z
  2027-01-11,2027-01-10T23:00:00Z,2027-01-11T01:00:00Z
  """

fn january(short: Str) -> Moment {
  time.parse("2027-01-{short}:00Z") else panic("that's a time")
}

fn brief(moment: Moment) -> Text { "{moment}".trim_prefix("2027-01-").trim_suffix(":00.000Z") }

// The limit here is three periods.
fn covered(label: Str, from: Str, to: Str) -> Text {
  exchange = calendar.parse(table_text) catch _ { panic("that's a calendar") }
  length = HoursLength.from_label(label) else return "no such length"
  found = length.periods(exchange, january(from), january(to), 3) else return "too many"
  found.map(period => "{brief(period.start)}-{brief(period.end)}").join(" ")
}

test covered {
  "1h", "08T11:29", "08T13:08"  => "08T11:00-08T11:30 08T13:07-08T14:07"
  "1h", "08T11:30", "08T13:07"  => ""
  "1h", "08T11:00", "10T10:00"  => "08T11:00-08T11:30 08T13:07-08T14:07 08T14:07-08T14:10"
  "1h", "08T10:59", "10T10:00"  => "too many"
  "15m", "10T00:00", "10T12:00" => "10T10:00-10T10:15 10T10:15-10T10:20 10T10:20-10T10:30"
  "5m", "08T13:13", "08T13:14"  => "08T13:12-08T13:17"
  "1m", "08T14:09", "10T10:01"  => "08T14:09-08T14:10 10T10:00-10T10:01"
  "1d", "08T12:00", "08T12:01"  => "08T10:00-08T14:10"
  "1d", "08T14:10", "10T10:00"  => ""
  "1d", "01T00:00", "31T00:00"  => "08T10:00-08T14:10 10T10:00-10T10:30 10T23:00-11T01:00"
  "1w", "09T00:00", "09T00:01"  => "08T10:00-10T10:30"
  "1w", "01T00:00", "31T00:00"  => "08T10:00-10T10:30 10T23:00-11T01:00"
  "2w", "01T00:00", "31T00:00"  => "no such length"
}

// Returns the first and last minute of each period's allowances, and how many minutes they have.
fn allowances(label: Str, from: Str, to: Str, allowance: calendar.Allowance) -> Text {
  rows = table_text
    + "\n2027-01-12,2027-01-11T01:02:00Z,2027-01-11T02:00:00Z"
    + "\n2027-01-13,2027-01-11T02:00:00Z,2027-01-11T03:00:00Z"
  exchange = calendar.parse(rows, allowance) catch _ { panic("that's a calendar") }
  length = HoursLength.from_label(label) else return "no such length"
  found = length.periods(exchange, january(from), january(to), 3) else return "too many"
  found
    .map(period => {
      minutes = period.allowance_minutes(exchange)
      last = minutes.last() else return "none"
      "{brief(minutes[0])}-{brief(last)}/{minutes.size}"
    })
    .join(" ")
}

test allowances {
  "1h", "08T11:00", "10T10:00", 5m  => "none none 08T14:10-08T14:14/5"
  "1h", "08T11:00", "10T10:00", 0s  => "none none none"
  "1m", "08T14:08", "10T10:01", 1h  => "none 08T14:10-08T15:09/60 none"
  "15m", "10T00:00", "10T12:00", 1m => "none none 10T10:30-10T10:30/1"
  "1d", "11T00:00", "31T00:00", 5m  => "11T01:00-11T01:01/2 none 11T03:00-11T03:04/5"
  "1w", "01T00:00", "31T00:00", 5m  => "08T14:10-10T10:34/10 11T01:00-11T03:04/7"
}
