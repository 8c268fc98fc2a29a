import time

fn start(label: Str, text: Str) -> Text {
  length = Length.from_label(label) else panic("that's a length")
  "{length.start_of(time.parse(text) else panic("that's a time"))}"
}

test start {
  "1m", "2027-01-08T14:31:00Z"        => "2027-01-08T14:31:00.000Z"
  "1m", "2027-01-08T14:31:59.999999Z" => "2027-01-08T14:31:00.000Z"
  "5m", "2027-01-08T14:39:10Z"        => "2027-01-08T14:35:00.000Z"
  "15m", "2027-01-08T14:44:10Z"       => "2027-01-08T14:30:00.000Z"
  "1h", "1969-12-31T23:59:59Z"        => "1969-12-31T23:00:00.000Z"
  "1d", "2027-01-08T20:00:00-05:00"   => "2027-01-09T00:00:00.000Z"
}

test "each length is built from the one that's listed before it" {
  for index, length in Length.all { expect shorter_than(length) == Length.all.get(index - 1) }
}
