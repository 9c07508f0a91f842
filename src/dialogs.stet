// The boxes that open over the game.
import extra/term_ui as ui
import extra/tui { Style }
import ./app { App, has_nothing_to_lose, is_same_game }
import ./attempts { Attempt }
import ./campaign { recipes }

// With one more line, the help would cover the header's "NOT SAVED".
const rules = "Gather every faulty robot [x_x] and no healthy one [^_^], with as few conditions "
  + "as you can. A broadcast overrules those above it, and moves all the robots that meet its "
  + "conditions. Unless you chose --no-save, each change is saved, and your next start resumes "
  + "the game."

const keys: List<(Text, Text)> = [
  ("r y g b", "red, yellow, green, blue"),
  ("1 2 3 4", "the aisle"),
  ("c d e", "crate, drum, empty-handed"),
  ("w t l", "wheels, treads, legs"),
  ("(again)", "twice rules a trait out, and three times drops it"),
  ("Enter  f", "broadcast the filter last in the list, or put it first"),
  ("Tab", "switch between RECALL and SEND BACK, in later levels"),
  ("Backspace", "drop the last condition"),
  ("Esc", "drop them all, or if none, switch back to RECALL"),
  ("u  x", "undo, restart the level: u brings back a list that x cleared"),
  ("↑ ↓", "scroll a long list of broadcasts"),
  ("n  p", "next level, previous level"),
  ("h  s  q", "hint, scores, quit"),
]

pub fn show(edit state: App) {
  if state.is_asking_to_quit { return confirm_quit(edit state) }
  dialog = state.dialog else return
  match dialog {
    :help => help(edit state)
    :scores => scores(edit state)
  }
}

fn help(edit state: App) {
  ui.dialog("help", "How to play", width: :fixed(76), gap: 1, () => {
    ui.text(rules)
    ui.column(
      () => for (key, meaning) in keys {
        ui.row(() => {
          ui.label(key, style: Style { color: :cyan, bold: true }, width: :fixed(11))
          ui.label(meaning)
        })
      }
    )

    way_out(edit state)
  })
}

fn scores(edit state: App) {
  ui.dialog("scores", "Scores for seed {state.seed}", width: :fixed(58), gap: 1, () => {
    ui.column(() => {
      ui.label("{"".pad_end(20)} par  best", style: Style { dim: true })
      for index, attempt in state.attempts {
        ui.label(score_line(index, attempt), style: Style { bold: index == state.level_index })
      }
    })

    ui.text(summary(state.attempts), style: Style { bold: true })
    way_out(edit state)
  })
}

fn score_line(index: Size, attempt: Attempt) -> Text {
  par = attempt.level.par
  line = "{index + 1}".pad_start(2) + " " + recipes[index].title.pad_end(17) + "{par}".pad_start(4)
  (best, rating): (Text, Text) = match attempt.best() {
    none => ("-", "")
    some(score) => ("{score}", if score > par { "+{score - par}" } else { "★" })
  }

  hints: Text = if attempt.hints_taken > 0 {
    attempt.hints_taken.with_noun("hint", "hints")
  } else {
    ""
  }

  line + best.pad_start(6) + "  " + rating.pad_end(5) + hints
}

fn summary(attempts: [Attempt]) -> Text {
  margins = attempts.filter_map(attempt => attempt.best().map(best => best - attempt.level.par))
  over_par = margins.sum()
  if margins.size < attempts.size { return "{margins.size} of {attempts.size} levels won." }
  if over_par > 0 { return "Every level won, {over_par} over par in all." }
  "Every level won on par. Not a word wasted!"
}

fn way_out(edit state: App) {
  if is_back_pressed() { state.dialog = none }
  if ui.is_pressed(:char('q'), help: "quit") {
    state.dialog = none
    ask_to_quit(edit state)
  }

  ui.key_help()
}

fn is_back_pressed() -> Bool {
  ui.is_pressed(:escape, help: "back") or ui.is_pressed(:enter)
}

// A player who has typed q by mistake, next to w and 1, would otherwise lose what isn't saved.
pub fn ask_to_quit(edit state: App) {
  claim (ui.quit called) == (old state.is_asking_to_quit or has_nothing_to_lose(state))
  claim before ui.quit() { App.save_before_quitting called }
  claim ui.quit called or state.is_asking_to_quit
  claim is_same_game(old state, state)

  state.save_before_quitting()
  if state.has_unsaved_progress() and not state.is_asking_to_quit {
    state.is_asking_to_quit = true
  } else {
    ui.quit()
  }
}

fn confirm_quit(edit state: App) {
  claim is_same_game(old state, state)

  ui.dialog("quit", "Quit?", gap: 1, () => {
    ui.text("Scores aren't saved. To return to this level:")
    ui.text(options_to_return(state), style: Style { bold: true })
    take_answer(edit state)
    ui.key_help()
  })
}

// This fits in 40 by 6. A smaller terminal cuts off the end, so the keys come early.
pub fn confirm_quit_without_box(edit state: App) {
  ui.text(
    "Quit? Scores aren't saved. q quits, and Esc or Enter cancels. To return here:\n"
      + options_to_return(state)
  )
  take_answer(edit state)
}

fn options_to_return(state: App) -> Text { "--level {state.level_index + 1} --seed {state.seed}" }

fn take_answer(edit state: App) {
  if is_back_pressed() { state.is_asking_to_quit = false }
  if ui.is_pressed(:char('q'), help: "quit") { ask_to_quit(edit state) }
}
