fn outcome(line: Str) -> Text {
  request = parse(line) catch refusal { return refusal.name }
  :bars(window) = request else return "another request"
  "{window.period_count()} from {window.from}"
}

test outcome {
  "BARS A 5m 2027-01-08T14:31:00Z 2027-01-08T14:35:00Z" => "1 from 2027-01-08T14:30:00.000Z"
  "BARS A 5m 2027-01-08T14:31:00Z 2027-01-08T14:35:01Z" => "2 from 2027-01-08T14:30:00.000Z"
  "BARS A 1m 2027-01-01T00:00:00Z 2027-01-07T22:40:00Z" => "10000 from 2027-01-01T00:00:00.000Z"
  "BARS A 1m 2027-01-01T00:00:00Z 2027-01-07T22:40:01Z" => "range"
  "BARS A 1d 0000-01-01T00:00:00Z 9999-12-31T00:00:00Z" => "range"
  "BARS A 1m 2027-01-08T14:31:30Z 2027-01-08T14:31:30Z" => "range"
  "BARS A 2m 2027-01-08T14:31:00Z 2027-01-08T14:35:00Z" => "length"
  "BARS A? 1m 2027-01-08T14:31:00Z 2027-01-08T14:35:00Z" => "symbol"
  "BARS A 1m 14:31 14:35" => "time"
  "CHANGES A 1m 2027-01-08T14:31:00Z 2027-01-08T14:35:00Z 7" => "cursor"
  "BARS A 1m"             => "command"
  ""                      => "command"
}
