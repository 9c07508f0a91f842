// What the screen shows, and what each key does.
import extra/term_ui as ui
import extra/tui { Style }
import ./app { App }
import ./campaign { recipes }
import ./radio { Broadcast }
import ./warehouse

const screen_width = 80
const screen_height = 24

// This runs again after every key, so it changes the state only inside a key's handler.
pub fn show(edit state: App) {
  ui.with_size((columns, rows) => {
    if columns < screen_width or rows < screen_height {
      ui.text(
        "Please enlarge the terminal to {screen_width} by {screen_height}, or press q to quit."
      )
      if ui.is_pressed(:char('q')) { ui.quit() }
    } else {
      margin = ((columns - screen_width) / 2, (rows - screen_height) / 2)
      ui.column(height: :fill, padding: margin, () => game(edit state))
    }
  })
}

fn game(edit state: App) {
  header(state)
  ui.canvas(width: :fixed(warehouse.width), height: :fixed(warehouse.height), (edit frame) => {
    warehouse.draw(edit frame, state.attempt(), Broadcast {})
  })

  ui.spacer()
  ui.label(recipes[state.level_index].tip, style: Style { italic: true })
  if ui.is_pressed(:char('n'), help: "next") { state.next_level() }
  if ui.is_pressed(:char('p'), help: "previous") { state.previous_level() }
  if ui.is_pressed(:char('q'), help: "quit") { ui.quit() }
  ui.key_help()
}

fn header(state: App) {
  bar = Style { reverse: true, bold: true }
  ui.row(padding: (1, 0), style: bar, () => {
    ui.label("Level {state.level_index + 1}: {recipes[state.level_index].title}", style: bar)
    ui.spacer()
    ui.label("par {state.attempt().level.par}", style: bar)
  })
}
