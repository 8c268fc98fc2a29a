// Keeps a gap for each run of numbers that's missing below the highest.
part of tape

pub fn Tape.gap_count(self) -> Size {
  claim result == @all_gaps().size

  @gaps.size()
}

// Returns up to `limit` gaps, beginning with the newest.
pub fn Tape.newest_gaps(self, limit: Size) -> List<Gap> {
  claim if @has_right_gaps() and limit >= @all_gaps().size {
    is_permutation(result, @all_gaps())
  } by {
    if @has_right_gaps() and limit >= @all_gaps().size {
      prove every gap in result { @lists_gap(gap) }
      prove every gap: Gap {
        if @lists_gap(gap) { result.has(gap) }
      }

      distinct_gaps_come_once(result)
    }
  }

  rows = @gaps.all().reversed().limit(limit).to_list()
  prove every (key, gap) in rows { @gaps.row(key) == gap }
  prove every key: Number {
    if limit >= @gaps.count_in(:all) and @gaps.row(key) is some(gap) { rows.has((key, gap)) }
  }

  rows.map(row => row.1)
}

// Returns the highest missing number below this one, which has to have arrived.
pub fn Tape.last_missing_below(self, number: Number) -> Number? {
  claim if @has_right_gaps() and result is some(missing) { missing < number and not @has(missing) }
  claim every other: Number {
    if @has_right_gaps() and @has(number) and other < number and not @has(other) {
      result is some(missing) and other <= missing
    }
  }

  Number.of((try @last_gap_below(number)).last())
}

// Returns the last gap that's wholly below this number.
fn Tape.last_gap_below(self, number: Number) -> Gap? {
  claim if @has_right_gaps() and result is some(gap) {
    @lists_gap(gap) and gap.after.number <= number
  }

  claim every key: Number {
    if @has_right_gaps() and key <= number and @gaps.row(key) is not none {
      result is some(gap) and key <= gap.after.number
    }
  }

  var rows = @gaps.all().through(number).reversed()
  rows.next()?.value()
}

fn Tape.update_gaps(edit self, arrival: Stamp, edit consequences: Consequences) {
  claim identical(self, Tape { ..old self, gaps: @gaps, latest: @latest })
  claim consequences.differs_only_in_gaps(old consequences)
  claim every earlier: Tape {
    if (old self).has_just_added(earlier, arrival) { @has_right_gaps() }
  }

  claim every earlier: Tape {
    if (old self).has_just_added(earlier, arrival) {
      every gap: Gap {
        @gap_balance(gap, consequences) == (old self).gap_balance(gap, old consequences)
      }
    }
  }

  if arrival.number > @highest_number() {
    @open_gap(Gap.between(@latest, arrival), edit consequences)
    @latest = arrival
  } else {
    @fill_gap(arrival, edit consequences)
  }
}

fn Tape.close_gap(edit self, gap: Gap, edit consequences: Consequences) {
  @gaps.remove(gap.after.number)
  consequences.closed.push(gap)
}

fn Tape.open_gap(edit self, possible_gap: Gap?, edit consequences: Consequences) {
  gap = possible_gap else return
  @gaps.put(gap.after.number, gap)
  consequences.opened.push(gap)
}

// ## What's proved

spec fn Tape.has_stamp(self, stamp: Stamp) -> Bool {
  @entries.row(stamp.number)?.sent == stamp.sent
}

// Both of its neighbors are on the tape, and there are numbers between them, which aren't.
pub spec fn Tape.is_gap(self, gap: Gap) -> Bool {
  spec lower = gap.before?.number else 0
  @has_stamp(gap.after)
    and (gap.before is not some(before) or @has_stamp(before))
    and lower + 1 < gap.after.number
    and every number: Number {
      if lower < number < gap.after.number { @entries.row(number) is none }
    }
}

spec fn Tape.lists_gap(self, gap: Gap) -> Bool { @gaps.row(gap.after.number) == gap }

pub spec fn Tape.has_right_gaps(self) -> Bool {
  (@latest is not some(latest) or @has_stamp(latest))
    and (every number: Number { number <= @highest_number() or @entries.row(number) is none })
    and (every key: Number {
      if @gaps.row(key) is some(gap) { gap.after.number == key and @is_gap(gap) }
    })
    and every number: Number {
      if number <= @highest_number() and @entries.row(number) is none {
        any key: Number { is_missing(@gaps.row(key), number) }
      }
    }
}

// The gaps were right until this one entry was added.
spec fn Tape.has_just_added(self, earlier: Tape, arrival: Stamp) -> Bool {
  earlier.has_right_gaps()
    and identical(@gaps, earlier.gaps)
    and @latest == earlier.latest
    and earlier.entries.row(arrival.number) is none
    and @has_stamp(arrival)
    and @entries.differs_only_at(earlier.entries, arrival.number)
}

// This stays the same as long as the consequences report each time that the gap opens or closes.
spec fn Tape.gap_balance(self, gap: Gap, consequences: Consequences) -> Int {
  Int(@lists_gap(gap)) - consequences.opened.count_of(gap) + consequences.closed.count_of(gap)
}

spec fn Consequences.differs_only_in_gaps(self, earlier: Consequences) -> Bool {
  @revisions == earlier.revisions and @filled == earlier.filled and @conflicts == earlier.conflicts
}

spec fn Tape.has_gaps_from(self, earlier: Tape, consequences: Consequences) -> Bool {
  every gap: Gap {
    @gap_balance(gap, consequences) == Int(earlier.lists_gap(gap))
  }
}

pub spec fn Tape.all_gaps(self) -> [Gap] {
  opaque

  claim result.size == @gaps.count_in(:all)
  claim if @has_right_gaps() {
    every gap: Gap { result.count_of(gap) == Int(@lists_gap(gap)) }
  } by {
    if @has_right_gaps() {
      prove every gap in result { @lists_gap(gap) }
      prove every gap: Gap {
        if @lists_gap(gap) { result.has(gap) }
      }

      distinct_gaps_come_once(result)
    }
  }

  @gaps.entries().map(row => row.1)
}

proof fn distinct_gaps_come_once(listed: [Gap]) {
  require listed.all_distinct(gap => gap)

  claim every gap: Gap { listed.count_of(gap) == Int(listed.has(gap)) }
}

// Neither feed has delivered this number, though a higher one has come.
pub spec fn Tape.lacks(self, number: Number) -> Bool {
  @entries.row(number) is none
    and any higher: Number { higher > number and @entries.row(higher) is not none }
}

// `filled` has each number that was missing and has now arrived.
pub spec fn Tape.has_filled(self, earlier: Tape, filled: [Number]) -> Bool {
  every number: Number {
    if earlier.lacks(number) and @entries.row(number) is not none { filled.has(number) }
  }
}

pub proof fn the_gaps_are_the_missing_numbers(tape: Tape) {
  require tape.has_right_gaps()

  claim every gap in tape.all_gaps() { tape.is_gap(gap) }
  claim every number: Number {
    if tape.lacks(number) {
      any gap in tape.all_gaps() { is_missing(gap, number) }
    }
  }
}
