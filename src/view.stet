// What the screen shows, and what each key does.
import extra/term_ui as ui
import extra/tui { Run, Style }
import ./app { App }
import ./campaign { recipes }
import ./keypad
import ./warehouse
import ./words { filter_text, order_text }

const screen_width = 80
const screen_height = 24

// This runs again after every key, so it changes the state only inside a key's handler.
pub fn show(edit state: App) {
  ui.with_size((columns, rows) => {
    if columns < screen_width or rows < screen_height {
      ui.text(
        "Please enlarge the terminal to {screen_width} by {screen_height}, or press q to quit."
      )
      if ui.is_pressed(:char('q')) { ui.quit() }
    } else {
      margin = ((columns - screen_width) / 2, (rows - screen_height) / 2)
      ui.column(height: :fill, padding: margin, () => game(edit state))
    }
  })
}

fn game(edit state: App) {
  header(state)
  ui.canvas(width: :fixed(warehouse.width), height: :fixed(warehouse.height), (edit frame) => {
    warehouse.draw(edit frame, state.attempt(), state.draft)
  })

  ui.label(" " + recipes[state.level_index].tip, style: Style { italic: true })
  ui.separator()
  keypad.show(edit state)
  draft_lines(state)
  if ui.is_pressed(:backspace) { state.drop_last_condition() }
  if ui.is_pressed(:escape) { state.clear_draft() }
  if ui.is_pressed(:char('n'), help: "next") { state.next_level() }
  if ui.is_pressed(:char('p'), help: "previous") { state.previous_level() }
  if ui.is_pressed(:char('q'), help: "quit") { ui.quit() }
  ui.key_help()
}

fn header(state: App) {
  bar = Style { reverse: true, bold: true }
  ui.row(padding: (1, 0), style: bar, () => {
    ui.label("Level {state.level_index + 1}: {recipes[state.level_index].title}", style: bar)
    ui.spacer()
    ui.label("par {state.attempt().level.par}", style: bar)
  })
}

fn draft_lines(state: App) {
  draft = state.draft
  ui.styled_text(
    [
      Run { text: " " },
      Run { text: " {order_text(draft.order)} ", style: Style { reverse: true, bold: true } },
      Run { text: " " + filter_text(draft.filter), style: Style { bold: true } },
    ],
    wraps: false,
  )

  matched = state.attempt().level.roster.filter(entry => draft.matches(entry.robot))
  faulty = matched.count(entry => entry.is_faulty)
  if matched.is_empty() {
    ui.label("  matches nobody. A robot has to meet every condition at once.")
  } else {
    ui.label("  matches {faulty} faulty and {matched.size - faulty} healthy")
  }
}
