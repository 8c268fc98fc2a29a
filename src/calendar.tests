// Takes a row such as "08 08T14:30 08T21:00", which is in January 2027 and in UTC.
fn full_row(short: Str) -> Text {
  [day, open, close] = short.words().list() else panic("a row has three parts")
  "2027-01-{day},2027-01-{open}:00Z,2027-01-{close}:00Z\n"
}

fn table_of(rows: Str) -> Text { "day,open,close\n{rows.split(';').map(full_row).join("")}" }

fn refusal(text: Str) -> Text {
  _ = parse(text) catch e { return "{e}".trim_prefix("--calendar: ") }
  "none"
}

fn refusal_of_rows(rows: Str) -> Text { refusal(table_of(rows)) }

test refusal_of_rows {
  "08 08T10:00 08T10:01"                       => "none"
  "08 08T10:00 08T10:00"                       => "line 2: it must close after it opens"
  "08 08T10:00 08T09:00"                       => "line 2: it must close after it opens"
  "08 07T22:00 08T22:00; 09 08T22:00 09T22:00" => "none"
  "08 07T22:00 08T22:01"                       => "line 2: its day lasts over 24 hours"
  "08 08T10:00 08T11:00; 08 08T11:00 08T12:00; 08 09T09:00 09T10:00" => "none"
  "08 08T10:00 08T11:00; 08 08T11:00 08T12:00; 08 09T09:00 09T10:01" => "line 4: its day lasts over 24 hours"
  "08 08T10:00 08T12:00; 08 08T11:59 08T13:00" => "line 3: it opens before the previous row closes"
  "08 08T13:00 08T14:00; 09 08T10:00 08T11:00" => "line 3: it opens before the previous row closes"
  "08 08T10:00 08T11:00; 07 08T13:00 08T14:00" => "line 3: its day is out of order"
}

test "a table with no rows or another heading is refused" {
  expect refusal("day,open,close\n") == "the table has no rows"
  expect refusal("") != "none"
  heading = each("", "date,open,close\n", "day,close,open\n", "day,open,close,note\n")
  expect refusal(heading + full_row("08 08T10:00 08T11:00"))
    == "line 1: the heading must be day,open,close"
}

test "a row that can't be read is named by its line, which counts blank ones" {
  row = each(
    "2027-02-30,2027-01-08T10:00:00Z,2027-01-08T11:00:00Z",
    "2027-1-8,2027-01-08T10:00:00Z,2027-01-08T11:00:00Z",
    "2027-01-08,2027-01-08T10:00:00,2027-01-08T11:00:00Z",
    "2027-01-08,2027-01-08T10:00:00Z,2027-01-08T11:00:01Z",
    "2027-01-08,2027-01-08T10:00:00.000000001Z,2027-01-08T11:00:00Z",
    "2027-01-08,2027-01-08T10:00:00Z,",
    "2027-01-08,2027-01-08T10:00:00Z",
    "2027-01-08,2027-01-08T10:00:00Z,2027-01-08T11:00:00Z,early",
    "\"2027-01-08,2027-01-08T10:00:00Z,2027-01-08T11:00:00Z",
  )
  expect refusal("{table_of("07 07T10:00 07T11:00")}\n{row}\n").contains("line 4")
}

test "the same rows can be written with any offset, quotes or line ending" {
  written =
    "\u{feff}day,open,close\r\n\"2027-01-08\",2027-01-08T09:30:00.0-05:00,2027-01-09T02:45:00+05:45"
  plain = parse(table_of("08 08T14:30 08T21:00"))
  expect parse(written).rows == plain.rows
  expect parse(written).digest() == plain.digest()
}

test "a change to any part of a row changes the digest" {
  other = each(
    "09 08T14:30 08T21:00",
    "08 08T14:31 08T21:00",
    "08 08T14:30 08T21:01",
    "08 08T14:30 08T15:00; 08 08T15:00 08T21:00",
  )
  expect parse(table_of(other)).digest() != parse(table_of("08 08T14:30 08T21:00")).digest()
}

// This digest is the one that the last build without --closing-auction saved.
test "an allowance changes the digest, unless it's 0" {
  text = table_of("08 08T14:30 08T21:00")
  expect parse(text, 0s).digest()
    == "0760e302923699452bdf9ca73944d07a92263d7ccd8bd7f198a39f0f9d26d3d4"
  expect parse(text, 5m).digest() != parse(text, 0s).digest()
  expect parse(text, 5m).digest() != parse(text, 6m).digest()
}
