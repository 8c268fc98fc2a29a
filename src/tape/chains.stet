// What each trade has become, by its chain of corrections.
//
// A message may name its trade by a correction's number. Following the links back from there leads
// to the *original*, which is the number that the trade counts under. A missing link is an original
// until it arrives, and then what was said of it is merged into its own.
part of tape

// A shortcut from every link of a long chain could be more than one change is allowed to save.
const shortcuts_per_walk = 16

// Returns the trade that counts under this number.
pub fn Tape.trade(self, number: Number) -> Trade? {
  claim result == @counted(number)

  @standing(number).trade()
}

// Returns the number of the correction that gives this trade, if one does.
pub fn Tape.last_correction(self, number: Number) -> Number? {
  claim result == @corrected_by(number)

  if @standings.get(number) is some(:corrected(by, _)) { by } else { none }
}

fn Tape.standing(self, number: Number) -> Standing {
  claim result == @saved_standing(number)

  if @standings.get(number) is some(standing) { return standing }
  if @entries.get(number)?.body is some(:trade(trade)) { :reported(trade) } else { :unheard }
}

fn Tape.revise(edit self, number: Number, news: Standing, edit revisions: List<Revision>) {
  before = @standing(number)
  after = before.combine(news)
  if after == before { return }
  if after is :corrected(_, _) | :canceled { @standings.put(number, after) }
  revision = Revision { number, before: before.trade(), after: after.trade() }
  proof trades.one_more_revision(revisions, revision)
  revisions.push(revision)
}

// Returns the original, and leaves shortcuts to it at even steps along the way.
fn Tape.follow_links(edit self, named: Number) -> Number {
  claim identical(self, Tape { ..old self, shortcuts: @shortcuts })
  claim if (old self).has_right_shortcuts() {
    @has_right_shortcuts() and result == @original(named)
  }

  var number = named, passed = List<Number>()
  while @step_back(number) is some(earlier) {
    invariant if @has_right_shortcuts() {
      @original(number) == @original(named)
        and every link in passed { @original(link) == @original(named) }
    }

    passed.push(number)
    number = earlier
  }

  // The last of them leads straight there already.
  for index in 0..passed.size - 1 by 1 + passed.size / shortcuts_per_walk {
    @shortcuts.put(passed[index], number)
  }

  number
}

fn Tape.step_back(self, number: Number) -> Number? {
  claim (result is none) == (link_in(@entries, number) is none)
  claim if @has_right_shortcuts() and result is some(earlier) {
    @original(earlier) == @original(number)
  }

  target = try @entries.get(number)?.body.link(number)
  @shortcuts.get(number) else target
}

// If this number is a link, moves what has been said of it to its original.
fn Tape.merge(edit self, number: Number, edit revisions: List<Revision>) {
  claim @differs_only_in_chains(old self)
  claim if link_in(@entries, number) is none {
    identical(self, old self) and revisions == old revisions
  }

  claim if (old self).has_right_chains() {
    @has_right_chains() and (@standings.row(number) is none or link_in(@entries, number) is none)
  }

  claim every other: Number {
    if (old self).has_right_chains()
        and (old @standings).row(other) is none
        and link_in(@entries, other) is not none {
      @standings.row(other) is none
    }
  }

  claim every other: Number {
    if (old self).has_right_chains() and (old self).is_canceled(other) {
      @is_canceled(other) or @is_canceled(@original(other))
    }
  }

  claim every earlier: Tape {
    if (old self).has_right_chains() and (old self).is_revised_from(earlier, old revisions) {
      @is_revised_from(earlier, revisions)
    }
  }

  standing = @standings.get(number) else return
  body = @entries.get(number)?.body else return
  original = @follow_links(body.link(number) else return)
  proof a_link_keeps_the_original(@entries, number)
  proof if (old self).has_right_chains() { only_amendments_are_said(@entries, @standings) }
  @standings.remove(number)
  withdrawal = Revision { number, before: standing.trade(), after: none }
  proof trades.one_more_revision(revisions, withdrawal)
  revisions.push(withdrawal)
  @revise(original, standing, edit revisions)
  prove if (old self).has_right_chains() { are_right(@entries, @standings) } by {
    a_merge_loses_nothing(@entries, old @standings, @standings, number)
  }
}

// ## What's proved

spec fn Tape.original(self, number: Number) -> Number { original_in(@entries, number) }

spec fn Tape.is_canceled(self, number: Number) -> Bool { @standings.row(number) is some(:canceled) }

spec fn Tape.saved_standing(self, number: Number) -> Standing {
  match (@standings.row(number), @body(number)) {
    (some(standing), _) => standing
    (none, some(:trade(trade))) => :reported(trade)
    (none, _) => :unheard
  }
}

// The trade that counts under this number. `only_the_messages_decide` says which that is.
pub spec fn Tape.counted(self, number: Number) -> Trade? { @saved_standing(number).trade() }

pub spec fn Tape.corrected_by(self, number: Number) -> Number? {
  if @standings.row(number) is some(:corrected(by, _)) { by } else { none }
}

pub spec fn Tape.is_revised_from(self, earlier: Tape, revisions: [Revision]) -> Bool {
  every number: Number {
    follow_on(earlier.counted(number), number, revisions)
      and revised(earlier.counted(number), number, revisions) == @counted(number)
      and (@standings.row(number) == earlier.standings.row(number) or names(revisions, number))
  }
}

// `standings` agrees with the messages, and has no row for a link that a recount won't reach.
pub spec fn Tape.has_right_trades(self) -> Bool {
  @has_right_chains() and every number: Number { @is_merged_or_awaited(number) }
}

spec fn Tape.has_right_chains(self) -> Bool {
  are_right(@entries, @standings) and @has_right_shortcuts()
}

spec fn Tape.has_right_shortcuts(self) -> Bool {
  every number: Number {
    if @shortcuts.row(number) is some(earlier) { @original(earlier) == @original(number) }
  }
}

spec fn Tape.is_merged_or_awaited(self, number: Number) -> Bool {
  @standings.row(number) is none
    or link_in(@entries, number) is none
    or (@unmerged_from is some(from) and from <= number)
}

spec fn Tape.differs_only_in_chains(self, earlier: Tape) -> Bool {
  identical(self, Tape { ..earlier, standings: @standings, shortcuts: @shortcuts })
}

// Whether a message cancels this original, by any of its numbers.
spec fn Tape.has_cancellation(self, original: Number) -> Bool {
  any number: Number {
    @body(number) is some(:cancel(named)) and @original(named) == original
  }
}

// What this message says the trade was, if it corrects this original by any of its numbers.
spec fn Tape.correction(self, number: Number, original: Number) -> Trade? {
  if @body(number) is some(:correct(named, trade)) and @original(named) == original {
    trade
  } else {
    none
  }
}

// What counts depends on which messages are on the tape, and not on the order that they came in.
pub proof fn only_the_messages_decide(tape: Tape, target: Number) {
  require tape.has_right_trades() and not tape.is_merging()

  claim if tape.has_cancellation(target) { tape.counted(target) is none }

  claim every last: Number {
    if not tape.has_cancellation(target)
        and tape.correction(last, target) is some(trade)
        and (every number: Number { number <= last or tape.correction(number, target) is none }) {
      tape.counted(target) == trade
    }
  }

  claim if not tape.has_cancellation(target)
      and (every number: Number { tape.correction(number, target) is none }) {
    tape.counted(target) == if tape.body(target) is some(:trade(trade)) { trade } else { none }
  }

  // So a trade can't count twice, under its own number and a correction's.
  claim if tape.original(target) != target { tape.counted(target) is none }

  only_amendments_are_said(tape.entries, tape.standings)
  prove if tape.standings.row(target) is some(standing) { is_said(tape.entries, target, standing) }
}

pub proof fn a_last_correction_has_arrived(tape: Tape) {
  require tape.has_right_trades()

  claim every number: Number {
    if tape.corrected_by(number) is some(by) { tape.has(by) }
  }
}
