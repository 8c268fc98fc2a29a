// A conflict is a message that was dropped because a different one already had its number. It's
// treated as lost, and unlike a gap it can never be filled.
import server/store
import ./gaps { Stamp }
import ./trades { Number }

// A mark depends only on when its message was sent, so the two parts of a stamp are kept apart.
pub type Conflicts {
  numbers: store.Table<Number, (), store.OnDisk> = store.Table(),
  times: store.Table<Moment, (), store.OnDisk> = store.Table(),
}

pub Conflicts is store.Tables

pub fn Conflicts.new() -> Conflicts {
  claim result.all_times().size == 0

  Conflicts {}
}

pub fn Conflicts.number_count(self) -> Size { @numbers.size() }

pub fn Conflicts.sent_times(self) -> List<Moment> {
  claim is_permutation(result, @all_times())

  times = @times.all().keys()
  prove every sent: Moment { times.count_of(sent) == Int(times.has(sent)) }
  times
}

// Returns the times that weren't here already.
pub fn Conflicts.add_all(edit self, dropped: [Stamp]) -> List<Moment> {
  claim @has_kept(old self) and every stamp in dropped { @has(stamp) }
  claim every sent in result {
    any stamp in dropped { stamp.sent == sent }
  }

  claim is_permutation(@all_times(), (old self).all_times() + result)

  var added = List<Moment>()
  for stamp in dropped {
    if not @numbers.has(stamp.number) { @numbers.put(stamp.number, ()) }
    if @times.has(stamp.sent) { continue }
    @times.put(stamp.sent, ())
    added.push(stamp.sent)
  }

  added
}

// ## What's proved

pub spec fn Conflicts.has(self, stamp: Stamp) -> Bool {
  @numbers.row(stamp.number) is not none and @times.row(stamp.sent) is not none
}

pub spec fn Conflicts.has_kept(self, earlier: Conflicts) -> Bool {
  every stamp: Stamp {
    if earlier.has(stamp) { @has(stamp) }
  }
}

pub spec fn Conflicts.all_times(self) -> [Moment] {
  opaque

  claim result.size == @times.count_in(:all)
  claim every sent: Moment { result.count_of(sent) == Int(@times.row(sent) is not none) }

  @times.entries().map(row => row.0)
}
