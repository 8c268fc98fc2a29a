// Finds the times that a message reaches, so that the log can say if it's beyond --look-back or
// --look-ahead. No bar depends on this.
part of tape

// A message finds its trade where the one before it left it. That's by their numbers, so whichever
// of the two arrives second is compared with the other.
fn Tape.mentions_of(self, message: Message, named: Number, original: Number) -> List<Mention> {
  Message { number, sent, body } = message
  var mentions = List<Mention>()
  if body is not :trade(_)
      and @entries.get(@previous_about(number, named, original))?.body.trade_given()
        is some(found) {
    mentions.push(Mention { number: original, sent, time: found.time })
  }

  time = body.trade_given()?.time else return mentions
  mentions.push(Mention { number: original, sent, time })
  if @next_about(number, original) is some(next) and @entries.get(next) is some(entry) {
    mentions.push(Mention { number: original, sent: entry.sent, time })
  }

  mentions
}

// Returns the nearest lower number that's known to be about the same trade, or else the original.
fn Tape.previous_about(self, number: Number, named: Number, original: Number) -> Number {
  standing = @standings.get(original) else return original
  rows = @amendments.all().under(original).before((original, number)).reversed().limit(1).keys()
  var known: List<Number> = rows.map(key => key.1) + [named]
  if standing is :corrected(by, _) { known.push(by) }
  known.filter(other => other < number).max() else original
}

// Those that named this number while it was missing are under it, and not under its original. The
// look in `standings` only saves time, since few trades are there.
fn Tape.next_about(self, number: Number, original: Number) -> Number? {
  var rows = List<(Number, Number)>()
  if @standings.has(number) { rows += @amendments.all().under(number).limit(1).keys() }
  if original != number and @standings.has(original) {
    rows += @amendments.all().under(original).after((original, number)).limit(1).keys()
  }

  rows.map(key => key.1).min()
}
