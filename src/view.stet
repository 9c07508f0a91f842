// What the screen shows, and what each key does.
import extra/term_ui as ui
import extra/tui { Run, Style }
import ./app { App, is_same_game, loses_no_score }
import ./autosave { has_tried }
import ./campaign { recipes }
import ./dialogs
import ./keypad
import ./sidebar { order_style }
import ./warehouse
import ./words { filter_text, order_text }

const screen_width = 80
const screen_height = 24

// This runs again after every key, so it changes the game only inside a key's handler.
pub fn show(edit state: App) {
  // App's claims cover its methods. This also covers a key that replaces the whole state.
  claim loses_no_score(old state.attempts, state.attempts)

  // No key's change is left for later.
  claim if state.autosave is some(saving) { has_tried(saving, state.attempts) }

  // No screen has a way out of its own.
  claim never uses ui.quit except [dialogs.ask_to_quit]

  ui.with_size((columns, rows) => {
    if columns < screen_width or rows < screen_height {
      too_small(edit state)
    } else {
      margin = ((columns - screen_width) / 2, (rows - screen_height) / 2)
      ui.column(height: :fill, padding: margin, () => game(edit state))
    }
  })

  // The run that handles a key isn't painted, so a change is saved before the screen shows it.
  state.save_if_changed()
}

fn too_small(edit state: App) {
  claim is_same_game(old state, state)

  if state.is_asking_to_quit { return dialogs.confirm_quit_without_box(edit state) }
  ui.text("Please enlarge the terminal to {screen_width} by {screen_height}, or press q to quit.")
  if ui.is_pressed(:char('q')) { dialogs.ask_to_quit(edit state) }
}

fn game(edit state: App) {
  header(state)
  ui.row(height: :fixed(warehouse.height), () => {
    ui.canvas(width: :fixed(warehouse.width), (edit frame) => {
      warehouse.draw(edit frame, state.attempt(), state.draft)
    })

    ui.component("level {state.level_index}", () => sidebar.show(state.attempt()))
  })

  tip_or_verdict(state)
  ui.separator()
  keypad.show(edit state)
  draft_lines(state)
  commands(edit state)
  if state.dialog is none and not state.is_asking_to_quit {
    ui.row(padding: (1, 0), () => ui.key_help())
  }

  dialogs.show(edit state)
}

fn commands(edit state: App) {
  if state.is_finished() {
    if ui.is_pressed(:enter, help: "carry on") { state.carry_on() }
  } else {
    if ui.is_pressed(:enter, help: "send") { state.send_draft(:bottom) }
    if ui.is_pressed(:char('f')) { state.send_draft(:top) }
  }

  if state.attempt().level.allows_send_back and ui.is_pressed(:tab, help: "switch") {
    state.switch_order()
  }

  // Some terminals send Ctrl-H for Backspace.
  if ui.is_pressed(:backspace) or ui.is_pressed(:char('h'), mods: :ctrl) {
    state.drop_last_condition()
  }

  if ui.is_pressed(:escape) { state.drop_conditions_or_order() }
  if ui.is_pressed(:char('u'), help: "undo") { state.undo() }
  if ui.is_pressed(:char('x')) { state.restart() }
  if not state.attempt().is_won() and ui.is_pressed(:char('h'), help: "hint") { state.take_hint() }
  if ui.is_pressed(:char('n'), help: "next") { state.next_level() }
  if ui.is_pressed(:char('p')) { state.previous_level() }
  if ui.is_pressed(:char('s'), help: "scores") { state.dialog = :scores }
  if ui.is_pressed(:char('?'), help: "help") { state.dialog = :help }
  if ui.is_pressed(:char('q'), help: "quit") { dialogs.ask_to_quit(edit state) }
}

fn header(state: App) {
  attempt = state.attempt()
  best = if attempt.best() is some(score) { "   best {score}" } else { "" }
  ui.row(padding: (1, 0), style: Style { reverse: true, bold: true }, () => {
    ui.label("Level {state.level_index + 1}: {recipes[state.level_index].title}")
    ui.spacer()
    if state.save_failure() is not none {
      ui.label(" NOT SAVED ", style: Style { color: :red, reverse: true, bold: true })
      ui.spacer()
    }

    ui.label("conditions {attempt.score()}   par {attempt.level.par}{best}")
  })
}

fn tip_or_verdict(state: App) {
  attempt = state.attempt()
  if not attempt.is_won() {
    if state.hint() is some(hint) { return ui.label(" " + hint, style: Style { color: :yellow }) }
    return ui.label(" " + recipes[state.level_index].tip, style: Style { italic: true })
  }

  over_par = attempt.score() - attempt.level.par
  (verdict, color): (Text, tui.Color) = if over_par > 0 {
    ("✓ Just those robots, but {over_par} over par. Press x to try for fewer.", :yellow)
  } else {
    ("★ Just those robots, and on par!", :green)
  }

  banner = Style { color, reverse: true, bold: true }
  ui.row(padding: (1, 0), style: banner, () => ui.label(verdict))
}

fn draft_lines(state: App) {
  draft = state.draft
  ui.styled_text(
    [
      Run { text: " " },
      Run {
        text: " {order_text(draft.order)} ",
        style: Style { ..order_style(draft.order), reverse: true },
      },
      Run { text: " " + filter_text(draft.filter), style: Style { bold: true } },
    ],
    wraps: false,
  )

  matched = state.attempt().level.roster.filter(entry => draft.matches(entry.robot))
  faulty = matched.count(entry => entry.is_faulty)
  if matched.is_empty() {
    ui.label("  matches nobody. A robot has to meet every condition at once.")
  } else {
    ui.label("  matches {faulty} faulty and {matched.size - faulty} healthy")
  }
}
