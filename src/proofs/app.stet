// A rule about two of App's methods together. It's a function only because a claim can't edit.
part of app

// An undo straight after a restart gives back the list, with its order of undo.
pub fn undo_reverses_restart(before: App) -> Bool {
  require not before.attempt().sent.is_empty()
  claim result

  var after = copy before
  after.restart()
  after.undo()
  (was, now) = (before.attempt(), after.attempt())
  now.sent == was.sent and now.best_plan == was.best_plan and now.hints_taken == was.hints_taken
}
