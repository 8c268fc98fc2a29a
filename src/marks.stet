// Which periods lie under a *loss*, which is a gap or a conflict. A lost message could be about any
// stock, so they all share these marks. A gap can last for years, so the marks are kept as runs of
// periods and not one by one.
import bytes { Bytes }
import server/store
import ./gaps { DatedSpan }
import ./periods { Length, is_nameable }
import ./visits { Version }

// `changed_in` is when the period last went from no losses to some, or from some to none.
pub data Mark { losses: Size = 0, changed_in: Version = 0 }

// The saved name is from format 1, which had no conflicts.
pub Mark is Bytes { losses as "gaps" }

pub type Marks {
  // The key is the length's, and the start of a run. Each run lasts until the next one.
  runs: store.Table<(Int, Moment), Mark, store.OnDisk> = store.Table(),
}

pub Marks is store.Tables

pub fn Marks.new() -> Marks { Marks {} }

// Returns the mark of each of these periods, which are in order.
pub fn Marks.of_periods(self, length: Length, starts: [Moment]) -> List<Mark> {
  claim if starts.is_sorted() {
    result.size == starts.size
      and every index, start in starts { result[index] == @at(length, start) }
  }

  [first, ..] = starts else return []
  last = starts[starts.size - 1]
  var mark = @mark_at(length, first), marks = List<Mark>()
  spec var reached = first
  for row in @runs.all().after((length.key(), first)).through((length.key(), last)) {
    invariant if starts.is_sorted() { marks.size < starts.size }
    invariant if starts.is_sorted() {
      every index, found in marks { index < starts.size and found == @at(length, starts[index]) }
    }

    invariant if starts.is_sorted() {
      every index in marks.size..starts.size { reached <= starts[index] }
    }

    invariant mark == @at(length, reached)
    invariant every time: Moment {
      _rest.rows_left().has((length.key(), time))
        == (reached < time <= last and @begins_run(length, time))
    }

    while starts[marks.size] < row.key().1 {
      invariant if starts.is_sorted() { marks.size < starts.size }
      invariant if starts.is_sorted() {
        every index, found in marks { index < starts.size and found == @at(length, starts[index]) }
      }

      invariant if starts.is_sorted() {
        every index in marks.size..starts.size { reached <= starts[index] }
      }

      marks.push(mark)
    }

    spec reached = row.key().1
    mark = row.value()
  }

  marks.grow_to(starts.size, mark)
  marks
}

fn Marks.mark_at(self, length: Length, start: Moment) -> Mark {
  claim result == @at(length, start)

  var runs = @runs.all().under(length.key()).through((length.key(), start)).reversed()
  runs.next()?.value() else Mark {}
}

// Marks the spans of new losses, and unmarks those of gaps that have closed. A span can be in
// both lists.
pub fn Marks.update(edit self, opened: [DatedSpan], closed: [DatedSpan], version: Version) {
  claim @is_stamped(old self, version)
  claim every length: Length, start: Moment {
    @at(length, start).losses
      == (old self).at(length, start).losses
        + count_over(opened, length, start)
        - count_over(closed, length, start)
  }

  for done, length in Length.all {
    invariant every other: Length, start: Moment {
      spec change = count_over(opened, other, start) - count_over(closed, other, start)
      @at(other, start).losses
        == (old self).at(other, start).losses + if Int(other) < done { change } else { 0 }
    }

    @apply(length, net_steps(opened, closed, length), version)
  }
}

// How many losses to add to every period from this time on. A span is a step up and a step down.
type Step = MapEntry<Moment, Int>

// When a gap is filled a message at a time, most of its steps cancel out here.
fn net_steps(opened: [DatedSpan], closed: [DatedSpan], length: Length) -> List<Step> {
  claim height(result) == 0
  claim every start: Moment {
    height_at(result, start)
      == count_over(opened, length, start) - count_over(closed, length, start)
  }

  var steps = Map<Moment, Int>()
  for done, span in opened {
    invariant every start: Moment {
      height_at(steps.entry_list(), start) == count_over(opened[..done], length, start)
    }

    add_steps(edit steps, span, length, 1)
  }

  for done, span in closed {
    invariant every start: Moment {
      height_at(steps.entry_list(), start)
        == count_over(opened, length, start) - count_over(closed[..done], length, start)
    }

    add_steps(edit steps, span, length, -1)
  }

  steps.entry_list()
}

fn add_steps(edit steps: Map<Moment, Int>, span: DatedSpan, length: Length, change: Int) {
  claim height(steps.entry_list()) == height((old steps).entry_list())
  claim every start: Moment {
    height_at(steps.entry_list(), start)
      == height_at((old steps).entry_list(), start)
        + if is_over(span, length, start) { change } else { 0 }
  }

  (from, to) = periods_under(span, length)
  if to < from {
    panic("only a negative reach, which is refused, could reverse a span")
  }

  steps.get_or_insert(from, 0) += change
  steps.get_or_insert(to, 0) -= change
}

// This goes from each step to the next, so a run is changed once however many spans are over it.
fn Marks.apply(edit self, length: Length, steps: [Step], version: Version) {
  proved require height(steps) == 0

  claim @is_stamped(old self, version)
  claim every other: Length, start: Moment {
    @at(other, start).losses
      == (old self).at(other, start).losses
        + if other == length { height_at(steps, start) } else { 0 }
  }

  in_order = steps.sorted_by(step => step.key)
  [first, ..] = in_order else return
  var from = first.key, change = 0
  for done, step in in_order {
    invariant @is_stamped(old self, version)
    invariant change == height(in_order[..done])
    invariant every index in done..in_order.size { from <= in_order[index].key }
    invariant every other: Length, start: Moment {
      spec added = height_at(in_order[..done], start) - if from <= start { change } else { 0 }
      @at(other, start).losses
        == (old self).at(other, start).losses + if other == length { added } else { 0 }
    }

    if change != 0 { @add_losses(length, from, step.key, change, version) }
    from = step.key
    change += step.value
  }
}

// Returns the start of the first period, and the end of the last.
fn periods_under(span: DatedSpan, length: Length) -> (Moment, Moment) {
  // Every time in the span is in one of the periods, and each of the periods overlaps the span.
  claim every time: Moment {
    if is_nameable(time) {
      spec start = length.start_of(time)
      (result.0 <= start < result.1)
        == (start <= span.through and span.from < start + length.duration)
    }
  }

  (length.start_of(span.from), length.start_of(span.through) + length.duration)
}

fn Marks.add_losses(
  edit self,
  length: Length,
  from: Moment,
  to: Moment,
  change: Int,
  version: Version,
) {
  claim every other: Length, time: Moment {
    spec was = (old self).at(other, time)
    @at(other, time).losses
        == was.losses + (if other == length and from <= time < to { change } else { 0 })
      and @at(other, time).is_stamped(was, version)
  }

  @split_run(length, from)
  @split_run(length, to)

  spec split = self
  covered = @runs_between(length, from, to)
  for done, (key, mark) in covered {
    invariant every index in 0..done {
      @runs.row(covered[index].0) is some(now)
        and now.losses == covered[index].1.losses + change
        and now.is_stamped(covered[index].1, version)
    }

    invariant every other: (Int, Moment) {
      @runs.row(other) == split.runs.row(other)
        or (other.0 == length.key() and from <= other.1 < to and split.runs.row(other) is not none)
    }

    losses = mark.losses + change
    has_flipped = (losses == 0) != (mark.losses == 0)
    @runs.put(key, Mark { losses, changed_in: if has_flipped { version } else { mark.changed_in } })
  }

  prove every time: Moment {
    if from <= time < to and split.runs.row((length.key(), time)) is some(was) {
      @runs.row((length.key(), time)) is some(now)
        and now.losses == was.losses + change
        and now.is_stamped(was, version)
    }
  }

  prove every other: Length, time: Moment {
    @run_start(other, time) == split.run_start(other, time)
  }

  prove every time: Moment {
    (from <= time < to) == (split.run_start(length, time) is some(start) and from <= start < to)
  }
}

fn Marks.runs_between(
  self,
  length: Length,
  from: Moment,
  to: Moment,
) -> List<((Int, Moment), Mark)> {
  claim every (key, mark) in result {
    key.0 == length.key() and from <= key.1 < to and @runs.row(key) == mark
  }

  claim every time: Moment {
    if from <= time < to and @runs.row((length.key(), time)) is some(mark) {
      result.has(((length.key(), time), mark))
    }
  }

  claim result.all_distinct(row => row.0)

  @runs.all().from((length.key(), from)).before((length.key(), to)).to_list()
}

// Makes a run begin at `edge`.
fn Marks.split_run(edit self, length: Length, edge: Moment) {
  claim @begins_run(length, edge) and @runs.differs_only_at(old @runs, (length.key(), edge))
  claim every other: Length, time: Moment { @at(other, time) == (old self).at(other, time) }

  @runs.put((length.key(), edge), @mark_at(length, edge))
}

// ## What's proved

spec fn Marks.begins_run(self, length: Length, time: Moment) -> Bool {
  @runs.row((length.key(), time)) is not none
}

spec fn Marks.run_start(self, length: Length, time: Moment) -> Moment? {
  opaque

  decreases time.micros() + (1 << 59)
  claim if result is some(start) { start <= time and @begins_run(length, start) }
  claim every other: Moment {
    if other <= time and @begins_run(length, other) { result is some(start) and other <= start }
  }

  if @begins_run(length, time) { return time }
  if time - 1us == time { none } else { @run_start(length, time - 1us) }
}

// The mark of the period that starts at `time`.
pub spec fn Marks.at(self, length: Length, time: Moment) -> Mark {
  start = @run_start(length, time) else return Mark {}
  @runs.row((length.key(), start)) else Mark {}
}

// A chart can't tell one loss from several.
pub spec fn Mark.looks_like(self, other: Mark) -> Bool {
  @changed_in == other.changed_in and (@losses == 0) == (other.losses == 0)
}

// A mark that has come or gone has this version.
spec fn Mark.is_stamped(self, was: Mark, version: Version) -> Bool {
  @changed_in == version or @looks_like(was)
}

pub spec fn Marks.is_stamped(self, earlier: Marks, version: Version) -> Bool {
  every length: Length, start: Moment {
    @at(length, start).is_stamped(earlier.at(length, start), version)
  }
}

pub spec fn is_over(span: DatedSpan, length: Length, start: Moment) -> Bool {
  (from, to) = periods_under(span, length)
  from <= start < to
}

pub spec fn count_over(spans: [DatedSpan], length: Length, start: Moment) -> Int {
  spans.count(span => is_over(span, length, start))
}

spec fn height(steps: [Step]) -> Int { steps.sum(step => step.value) }

spec fn height_at(steps: [Step], start: Moment) -> Int {
  steps.sum(step => if step.key <= start { step.value } else { 0 })
}
