test "the table gives each kind's effect, and its other columns are ignored" {
  kinds = parse("kind,note,affects\r\nregular,,prices\r\nodd_lot,under 100 shares,volume\r\n")
  expect kinds.effect("regular") == :prices
  expect kinds.effect("odd_lot") == :volume
  expect kinds.effect("Regular") == :unknown
}

test "a table that's empty, unclear or contradictory is refused" {
  text = each(
    "",
    "kind,affects\n",
    "kind\nregular\n",
    "kind,affects\nregular,everything\n",
    "kind,affects\nodd lot,volume\n",
    "kind,affects\nregular,prices\nregular,volume\n",
  )
  expect parse(text) fails _
}
