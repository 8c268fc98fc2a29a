// Format 1 didn't follow links, and kept a standing under whichever number a message named. This
// merges those rows into their originals', a few at a time.
part of tape

pub fn Tape.is_merging(self) -> Bool { @unmerged_from is not none }

// New data has nothing to merge, and shouldn't be said to be recounting.
pub fn Tape.skip_needless_merging(edit self) {
  if @standings.size() == 0 { @unmerged_from = none }
}

// Merges the links among the next `max_rows` rows. New messages may be recorded between two calls.
pub fn Tape.merge_some(edit self, max_rows: Size) -> List<Revision> {
  claim identical(@entries, old @entries) and identical(@gaps, old @gaps) and @latest == old @latest
  claim if (old self).has_right_trades() {
    @has_right_trades() and @is_revised_from(old self, result)
  }

  var revisions = List<Revision>()
  for _ in 0..max_rows {
    invariant identical(@entries, old @entries)
      and identical(@gaps, old @gaps)
      and @latest == old @latest
    invariant if (old self).has_right_trades() {
      @has_right_trades() and @is_revised_from(old self, revisions)
    }

    from = @unmerged_from else break
    if @standings.all().from(from).limit(1).keys() is [number] {
      @merge(number, edit revisions)
      @unmerged_from = Number.of(number + 1)
    } else {
      @unmerged_from = none
    }
  }

  revisions
}
