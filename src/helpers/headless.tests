// Runs the view in a ui.Session, which needs no terminal.
import extra/term_ui as ui
import extra/tui { Frame }
import ../app { App }
import ../campaign { recipes }
import ../view
import ./samples { recall_level, sample_levels }

// Hands the view the keys that are waiting in the session, and returns what it then draws.
pub fn render(edit session: ui.Session, edit state: App) -> Frame {
  session.render((edit provider) => with ui.View = edit provider { view.show(edit state) })
}

// Types the keys, and returns the text on the screen.
pub fn play(edit state: App, keys: Str, size: (Int, Int) = (80, 24)) -> Text {
  var session = ui.Session.new(size)
  session.send_keys(keys, uses_alt: false)
  render(edit session, edit state).text()
}

pub fn sample_game() -> App { App.new(42, sample_levels()) }

pub fn game_at_last_level(seed: Int) -> App {
  App.new(seed, List.filled(recipes.size, recall_level()), recipes.size - 1)
}

pub fn screen_after(keys: Str) -> Text {
  var state = sample_game()
  play(edit state, keys)
}
