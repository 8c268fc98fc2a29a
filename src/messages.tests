const at = "2027-01-08T14:30:00Z"

test "a trade is read with its own time and the message's" {
  line = "7 2027-01-08T14:30:02Z TRADE ACME 2027-01-08T09:30:01.5-05:00 10.25 100 regular"
  expect parse_line(line) is some(Message { number: 7, sent, body: :trade(trade) })
    and "{sent} {trade.time}" == "2027-01-08T14:30:02.000Z 2027-01-08T14:30:01.500Z"
    and "{trade.symbol} {trade.price} {trade.shares} {trade.kind}" == "ACME 10.2500 100 regular"
}

test "a line with a part that's missing, extra or out of range is refused" {
  line = each(
    "",
    "0 {at} HEARTBEAT",
    "1000000000000000001 {at} HEARTBEAT",
    "1 yesterday HEARTBEAT",
    "1 {at} HEARTBEAT now",
    "1 {at} CANCEL",
    "1 {at} CANCEL 0",
    "2 {at} CORRECT 1",
    "1 {at} TRADE ACME {at} 10 100",
    "1 {at} TRADE AC/ME {at} 10 100 regular",
    "1 {at} TRADE ACME {at} 0 100 regular",
    "1 {at} TRADE ACME {at} 10.00001 100 regular",
    "1 {at} TRADE ACME {at} 10 0 regular",
    "1 {at} TRADE ACME {at} 10 1000000001 regular",
  )
  expect parse_line(line) is none
}

test "a bad line doesn't spoil the rest of its datagram" {
  datagram = parse_datagram("1 {at} HEARTBEAT\r\nnonsense\n\n3 {at} HEARTBEAT")
  expect datagram.messages.map(message => message.number) == [1, 3]
  expect datagram.bad_lines == 1
}

test "a line inside a binary datagram isn't taken" {
  expect parse_datagram("\0\n1 {at} HEARTBEAT\n") == Datagram { bad_lines: 1 }
}
