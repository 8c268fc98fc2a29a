// Which periods lie under a gap. A missing message could be about any stock, so they all share
// these marks. A gap can last for years, so the marks are kept as runs of periods and not one by
// one.
import server/store
import ./gaps { Span }
import ./periods { Length }
import ./visits { Version }

// `changed_in` is when the period last went from no gaps to some, or from some to none.
pub data Mark { gaps: Size = 0, changed_in: Version = 0 }

pub type Marks {
  // The key is the length's, and the start of a run. Each run lasts until the next one.
  runs: store.Table<(Int, Moment), Mark, store.OnDisk> = store.Table(),
}

pub Marks is store.Tables

pub fn Marks.new() -> Marks { Marks {} }

// Returns the mark of each of these periods, which are in order.
pub fn Marks.of_periods(self, length: Length, starts: [Moment]) -> List<Mark> {
  [first, ..] = starts else return []
  last = starts[starts.size - 1]
  var mark = @mark_at(length, first), marks = List<Mark>()
  for row in @runs.all().after((length.key(), first)).through((length.key(), last)) {
    while starts[marks.size] < row.key().1 { marks.push(mark) }

    mark = row.value()
  }

  marks.grow_to(starts.size, mark)
  marks
}

fn Marks.mark_at(self, length: Length, start: Moment) -> Mark {
  var runs = @runs.all().under(length.key()).through((length.key(), start)).reversed()
  runs.next()?.value() else Mark {}
}

// Marks the spans of gaps that have opened, and unmarks those of gaps that have closed. A gap can
// be in both lists.
pub fn Marks.update(edit self, opened: [Span], closed: [Span], version: Version) {
  for length in Length.all {
    // When a gap is filled a message at a time, most of its spans cancel out here.
    var changes = Map<(Moment, Moment), Int>()
    for span in opened { changes.get_or_insert(periods_under(span, length), 0) += 1 }
    for span in closed { changes.get_or_insert(periods_under(span, length), 0) -= 1 }

    // Additions go first, so a period that stays under a gap is never unmarked on the way.
    for (from, to), change in changes {
      if change > 0 { @add_gaps(length, from, to, change, version) }
    }

    for (from, to), change in changes {
      if change < 0 { @add_gaps(length, from, to, change, version) }
    }
  }
}

// Returns the start of the first period, and the end of the last.
fn periods_under(span: Span, length: Length) -> (Moment, Moment) {
  (length.start_of(span.from), length.start_of(span.through) + length.duration)
}

fn Marks.add_gaps(
  edit self,
  length: Length,
  from: Moment,
  to: Moment,
  change: Int,
  version: Version,
) {
  for edge in [from, to] { @runs.put((length.key(), edge), @mark_at(length, edge)) }

  covered = @runs.all().from((length.key(), from)).before((length.key(), to)).to_list()
  for (key, mark) in covered {
    gaps = mark.gaps + change
    has_flipped = (gaps == 0) != (mark.gaps == 0)
    @runs.put(key, Mark { gaps, changed_in: if has_flipped { version } else { mark.changed_in } })
  }
}
