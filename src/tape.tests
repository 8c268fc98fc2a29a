// Records the batch as format 1 did, without following links, so each amendment stays under the
// number that it names.
pub fn record_without_links(edit tape: Tape, batch: [Message]) -> Consequences {
  var consequences = Consequences {}
  for message in batch {
    if tape.entries.has(message.number) { continue }
    if message.news() is some((named, news)) {
      tape.revise(named, news, edit consequences.revisions)
    }

    tape.entries.put(message.number, Entry { sent: message.sent, body: message.body })
    tape.update_gaps(message.stamp(), edit consequences)
  }

  consequences
}
