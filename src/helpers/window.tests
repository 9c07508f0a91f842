// Runs the real main in a simulated window, which a test types into, resizes and looks at.
import extra/tui
import server/scenarios { HostProcess, start_command }
import ./machine { on_machine }

pub type Window {
  pub game: HostProcess,
  pane: tui.Pane = tui.Pane.new(80, 24, 0),
  bytes_shown: Size = 0,
}

pub fn Window.start(arguments: Str) -> Window {
  Window { game: start_command(arguments, has_terminal: true) }
}

pub fn Window.open(arguments: Str) -> Window {
  var window = Window.start(arguments)
  _ = window.screen()
  window
}

pub fn play_in_window(arguments: Str, play: fn(edit Window)) {
  on_machine(() => {
    var window = Window.open(arguments)
    play(edit window)
  })
}

// Gives the game a second to draw, and returns what's then on the screen.
pub fn Window.screen(edit self) -> Text {
  expect @game.wait_for_exit(1s) is none
  @last_drawn()
}

pub fn Window.last_drawn(edit self) -> Text {
  output = @game.terminal_output()
  _ = @pane.push(output.bytes[@bytes_shown..])
  @bytes_shown = output.size
  @pane.frame(0).text()
}

pub fn Window.press(edit self, keys: Str) -> Text {
  @game.type_text(keys)
  @screen()
}

pub fn Window.resize(edit self, columns: tui.Dimension, rows: tui.Dimension) -> Text {
  @pane.resize(columns, rows)
  @game.resize(columns, rows)
  @screen()
}

pub fn Window.exit_code_after(self, keys: Str) -> Int? {
  @game.type_text(keys)
  @game.wait_for_exit(1s)
}

// Standard error goes to the terminal too.
pub fn Window.has_reported_anything(self) -> Bool { @game.terminal_output().contains("recall:") }

pub fn Window.has_said_why(self) -> Bool { @game.terminal_output().contains("wasn't saved: ") }

// The broadcasts that the radio shows, with each one's wrapped lines joined up.
pub fn radio_lines(screen: Str) -> List<Text> {
  var lines = List<Text>()
  for row in screen.lines()[5..16] {
    words = row.replace("┃", "").cut_text("│").1?.replace("│", "").trim() else panic("no radio")
    if words.is_empty() or words == "No broadcasts yet." { continue }
    if words[0].is_digit() { lines.push(words) } else { lines[lines.size - 1].add(" {words}") }
  }

  lines
}

pub fn expect_to_show(screen: Str, texts: [Str]) {
  for text in texts { expect screen.contains(text) }
}

// Types the keys into a new window, and then q, which has to quit at once.
pub fn play_and_quit(arguments: Str, keys: Str = "") -> Text {
  var window = Window.open(arguments)
  screen = window.press(keys)
  expect window.exit_code_after("q") == 0
  screen
}

// Types the keys into a new window, kills it, and returns what it last showed.
pub fn play_and_kill(arguments: Str, keys: Str = "") -> Text {
  var window = Window.open(arguments)
  screen = window.press(keys)
  window.game.signal(:kill)
  screen
}

pub fn seed_after_opening(arguments: Str) -> Int {
  screen = play_and_quit(arguments, "s")
  (_, some(rest)) = screen.cut_text("Scores for seed ") else panic("there's no seed in {screen}")
  rest.cut(' ').0.to_int() else panic("the seed isn't a number")
}
