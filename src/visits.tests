test "a cursor outlasts a restart, but not a return to an older backup" {
  var history = History()
  history.begin_run("first")
  _ = history.next_version()
  backup = copy history
  _ = history.next_version()
  cursor = copy history.now

  history.begin_run("second")
  expect history.includes(cursor)

  var restored = copy backup
  restored.begin_run("third")
  for _ in 0..5 { _ = restored.next_version() }

  expect restored.includes(backup.now)
  expect not restored.includes(cursor)
  expect not restored.includes(history.now)
  expect not restored.includes(Cursor { run: "third", version: 7 })
}

test "a cursor reads back as it was written" (version: Version) {
  cursor = Cursor { run: "00ff", version }
  expect Cursor.parse(cursor.word()) == cursor
}
