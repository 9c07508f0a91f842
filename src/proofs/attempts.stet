// A rule about two of Attempt's methods together. It's a function only because a claim can't edit.
part of attempts

// Undo exactly reverses a send to either end, so a run of undos retraces them.
pub fn undo_reverses_send(before: Attempt, broadcast: Broadcast, end: End) -> Bool {
  claim if succeeds { result }

  var after = copy before
  after.send(broadcast, end)
  after.undo() == broadcast and after.sent == before.sent
}
