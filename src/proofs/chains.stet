// Where the links lead, and why `standings` stays right as they arrive and as their rows are
// merged.
part of tape

type EntryTable = store.Table<Number, Entry, store.OnDisk>
type StandingTable = store.Table<Number, Standing, store.OnDisk>

spec fn link_in(entries: EntryTable, number: Number) -> Number? {
  if entries.row(number)?.body is some(:correct(target, _)) and target < number {
    target
  } else {
    none
  }
}

spec fn original_in(entries: EntryTable, number: Number) -> Number {
  opaque

  decreases number
  claim result <= number and link_in(entries, result) is none
  claim if link_in(entries, number) is none { result == number }

  earlier = link_in(entries, number) else return number
  original_in(entries, earlier)
}

proof fn a_link_keeps_the_original(entries: EntryTable, number: Number) {
  claim if link_in(entries, number) is some(earlier) {
    original_in(entries, number) == original_in(entries, earlier)
  }
}

spec fn has_one_more(after: EntryTable, before: EntryTable, number: Number) -> Bool {
  before.row(number) is none and after.differs_only_at(before, number)
}

// A new link joins its own chain to the one that it names, and no other original changes.
proof fn an_entry_joins_two_chains(
  before: EntryTable,
  after: EntryTable,
  added: Number,
  number: Number,
) {
  require has_one_more(after, before, added)
  decreases number

  claim original_in(after, number)
    == if original_in(before, number) == added {
      original_in(before, link_in(after, added) else added)
    } else {
      original_in(before, number)
    }

  if link_in(after, number) is some(earlier) {
    an_entry_joins_two_chains(before, after, added, earlier)
  }
}

proof fn chains_never_split(before: EntryTable, after: EntryTable, added: Number) {
  require has_one_more(after, before, added)

  claim every a: Number, b: Number {
    if original_in(before, a) == original_in(before, b) {
      original_in(after, a) == original_in(after, b)
    }
  } by {
    an_entry_joins_two_chains(before, after, added, a)
    an_entry_joins_two_chains(before, after, added, b)
  }
}

// Whether this message cancels or corrects the trade that `key` leads to, and says this of it.
spec fn says(entries: EntryTable, number: Number, key: Number, news: Standing) -> Bool {
  match entries.row(number)?.body {
    some(:cancel(named)) =>
      news is :canceled and original_in(entries, named) == original_in(entries, key)
    some(:correct(named, trade)) =>
      news == :corrected(number, trade) and original_in(entries, named) == original_in(entries, key)
    else => false
  }
}

spec fn is_said(entries: EntryTable, key: Number, news: Standing) -> Bool {
  opaque

  any number: Number { says(entries, number, key, news) }
}

// Whether the row has this news, or something that overrules it.
spec fn covers(row: Standing?, news: Standing) -> Bool {
  match (row, news) {
    (some(:canceled), _) => true
    (some(:corrected(winner, _)), :corrected(number, _)) => winner >= number
    else => false
  }
}

spec fn is_heeded(
  entries: EntryTable,
  standings: StandingTable,
  named: Number,
  news: Standing,
) -> Bool {
  opaque

  any key: Number {
    original_in(entries, key) == original_in(entries, named) and covers(standings.row(key), news)
  }
}

spec fn heeds(entries: EntryTable, standings: StandingTable, number: Number) -> Bool {
  match entries.row(number)?.body {
    some(:cancel(named)) => is_heeded(entries, standings, named, :canceled)
    some(:correct(named, trade)) => is_heeded(entries, standings, named, :corrected(number, trade))
    else => true
  }
}

// Each row comes from a message about its chain, and no message is left out of its chain's rows.
spec fn are_right(entries: EntryTable, standings: StandingTable) -> Bool {
  opaque

  (every key: Number {
    if standings.row(key) is some(standing) { is_said(entries, key, standing) }
  }) and every number: Number { heeds(entries, standings, number) }
}

// The row that an original has once it's given this news.
spec fn with_news(row: Standing?, news: Standing) -> Standing? {
  if news is :corrected(_, _) | :canceled and not covers(row, news) { news } else { row }
}

proof fn only_amendments_are_said(entries: EntryTable, standings: StandingTable) {
  require are_right(entries, standings)

  claim every key: Number {
    standings.row(key) is none | some(:corrected(_, _)) | some(:canceled)
  }
}

proof fn a_new_message_is_heeded(before: Tape, after: Tape, message: Message) {
  require are_right(before.entries, before.standings)
  require has_one_more(after.entries, before.entries, message.number) and after.has_message(message)
  require if message.news() is some((named, news)) {
    after.standings.differs_only_at(before.standings, before.original(named))
      and after.standings.row(before.original(named))
        == with_news(before.standings.row(before.original(named)), news)
  } else {
    identical(after.standings, before.standings)
  }

  claim are_right(after.entries, after.standings)

  chains_never_split(before.entries, after.entries, message.number)
  prove every key: Number, news: Standing {
    if is_said(before.entries, key, news) { is_said(after.entries, key, news) }
  }

  prove every named: Number, news: Standing {
    if is_heeded(before.entries, before.standings, named, news) {
      is_heeded(after.entries, after.standings, named, news)
    }
  }
}

// The link's row has gone to its original.
spec fn has_moved(
  after: StandingTable,
  before: StandingTable,
  link: Number,
  original: Number,
) -> Bool {
  before.row(link) is some(moved)
    and after.row(link) is none
    and after.row(original) == with_news(before.row(original), moved)
    and every key: Number {
      key == link or key == original or after.row(key) == before.row(key)
    }
}

proof fn a_merge_loses_nothing(
  entries: EntryTable,
  before: StandingTable,
  after: StandingTable,
  link: Number,
) {
  require are_right(entries, before) and has_moved(after, before, link, original_in(entries, link))
  require link_in(entries, link) is not none

  claim are_right(entries, after)

  prove every named: Number, news: Standing {
    if is_heeded(entries, before, named, news) { is_heeded(entries, after, named, news) }
  }
}
