// Each change to the bars has a version, and a chart's cursor says which version it last saw.
//
// A cursor also names the run of the server that gave it. Once the data has been replaced, or
// restored from a backup, the same versions stand for other changes. Without the run, an old cursor
// would then silently miss some.
import server/store

pub type Version = Size
pub data Cursor { run: Text, version: Version }

pub fn Cursor.parse(word: Str) -> Cursor? {
  (run, digits) = word.cut('-')
  Cursor { run, version: try Version.of(try (try digits).parse_digits(10)) }
}

pub fn Cursor.word(self) -> Text { "{@run}-{@version}" }

pub type History {
  pub readonly now: Cursor = Cursor { run: "", version: 0 },
  last_versions: store.Table<Text, Version> = store.Table(),  // of each earlier run
}

pub History is store.Tables

pub fn History.new() -> History {
  claim every cursor: Cursor { cursor.run.is_empty() or not result.includes(cursor) }

  History {}
}

pub fn History.begin_run(edit self, run: Str) {
  claim @now.run == run and @now.version == old @now.version

  // A restart loses no cursor. Nor does it let in one that was given after this data was backed up.
  claim every cursor: Cursor {
    if cursor.run != run and not cursor.run.is_empty() {
      @includes(cursor) == (old self).includes(cursor)
    }
  }

  if not @now.run.is_empty() { @last_versions.put(@now.run, @now.version) }
  @now.run = run
}

pub fn History.next_version(edit self) -> Version {
  claim result == @now.version and result > old @now.version and @now.run == old @now.run

  // A stale cursor stays stale when the versions catch up with it.
  claim every cursor: Cursor {
    if cursor.run != @now.run { @includes(cursor) == (old self).includes(cursor) }
  }

  @now.version += 1
  @now.version
}

// Returns whether the bars were once as this cursor saw them.
pub fn History.includes(self, cursor: Cursor) -> Bool {
  claim if cursor.run == @now.run { result == (cursor.version <= @now.version) }

  if cursor.run == @now.run { return cursor.version <= @now.version }
  @last_versions.get(cursor.run) is some(last) and cursor.version <= last
}
