// These tests run the real main in a simulated window, which they type into, resize and look at.
import extra/tui
import server/scenarios { HostProcess, start_command }
import ./main

pub type Window {
  pub game: HostProcess,
  pane: tui.Pane = tui.Pane.new(80, 24, 0),
  bytes_shown: Size = 0,
}

// The machine starts with no saves.
pub fn on_machine(scene: fn()) {
  scenarios.run(main.main, autostart: false, settings: ["XDG_STATE_HOME=state"], scene)
}

pub fn Window.start(arguments: Str) -> Window {
  Window { game: start_command(arguments, has_terminal: true) }
}

pub fn Window.open(arguments: Str) -> Window {
  var window = Window.start(arguments)
  _ = window.screen()
  window
}

fn play_in_window(arguments: Str, play: fn(edit Window)) {
  on_machine(() => {
    var window = Window.open(arguments)
    play(edit window)
  })
}

// Gives the game a second to draw, and returns what's then on the screen.
pub fn Window.screen(edit self) -> Text {
  expect @game.wait_for_exit(1s) is none
  @last_drawn()
}

pub fn Window.last_drawn(edit self) -> Text {
  output = @game.terminal_output()
  _ = @pane.push(output.bytes[@bytes_shown..])
  @bytes_shown = output.size
  @pane.frame(0).text()
}

pub fn Window.press(edit self, keys: Str) -> Text {
  @game.type_text(keys)
  @screen()
}

pub fn Window.resize(edit self, columns: tui.Dimension, rows: tui.Dimension) -> Text {
  @pane.resize(columns, rows)
  @game.resize(columns, rows)
  @screen()
}

pub fn Window.exit_code_after(self, keys: Str) -> Int? {
  @game.type_text(keys)
  @game.wait_for_exit(1s)
}

test "q on a small terminal asks before it loses a score, and a second q quits" with scenarios {
  play_in_window("--seed 1 --no-save", (edit window) => {
    _ = window.press("d\r")
    expect window.resize(79, 24).contains("or press q to quit")
    question = window.press("q")
    expect question.starts_with("Quit?") and question.contains("--level 1 --seed 1")
    expect window.exit_code_after("q") == 0
  })
}

test "backing out on a small terminal leaves the hidden game as it was" with scenarios {
  play_in_window("--seed 1 --no-save", (edit window) => {
    game = window.press("d\rny")
    request = window.resize(40, 6)
    question = window.press("q")
    expect question.starts_with("Quit?") and question.contains("--level 2 --seed 1")
    expect window.press("xp") == question
    expect window.press("\x1b") == request and request.contains("enlarge")
    expect window.press("\x1b") == request
    expect window.resize(80, 24) == game and game.contains("RECALL  yellow")
    expect window.press("p").contains("conditions 1   par 1   best 1")
  })
}

test "the question stays open as the terminal shrinks and grows" with scenarios {
  play_in_window("--seed 1 --no-save", (edit window) => {
    game = window.press("d\r")
    question = window.press("q")
    expect window.resize(80, 23).starts_with("Quit?")
    expect window.resize(80, 24) == question and question.contains("Quit?")
    expect window.press("\r") == game and game.contains("Level 1:") and game.contains("on par!")
  })
}

test "q asks while the scores are hidden, and Ctrl-C doesn't wait for an answer" with scenarios {
  play_in_window("--seed 1 --no-save", (edit window) => {
    _ = window.press("d\rs")
    _ = window.resize(79, 24)
    expect window.press("q").starts_with("Quit?")
    expect window.exit_code_after("\x03") == 130
  })
}

test "q on a small terminal quits at once if there's nothing to lose" with scenarios {
  (arguments, keys) = each(("--seed 1 --no-save", "y"), ("--seed 1", "y"), ("--seed 1", "d\r"))
  play_in_window(arguments, (edit window) => {
    _ = window.press(keys)
    _ = window.resize(79, 24)
    expect window.exit_code_after("q") == 0
  })
}

test "Esc drops a mistyped condition, and the broadcast still sends back" with scenarios {
  play_in_window("--seed 1 --level 8", (edit window) => {
    expect window.press("\r\tr\x1b").contains("SEND BACK  everyone")
    screen = window.press("y\r")
    expect screen.contains("2 SEND BACK yellow") and screen.contains("RECALL  everyone")
    expect screen.contains("4 of 4 faulty") and screen.contains("12 healthy taken")
  })
}

test "Esc closes a dialog, then drops the conditions, and then switches to RECALL" with scenarios {
  play_in_window("--seed 1 --level 8", (edit window) => {
    expect window.press("\tr?").contains("How to play")
    screen = window.press("\x1b")
    expect not screen.contains("How to play") and screen.contains("SEND BACK  red")
    expect window.press("\x1b").contains("SEND BACK  everyone")
    expect window.press("\x1b").contains("RECALL  everyone")
  })
}

test "after a win, Esc twice drops a SEND BACK, and Enter goes on" with scenarios {
  play_in_window("--seed 1 --level 8", (edit window) => {
    won = window.press("\r" + "\te\r" + "r\r" + "\t33\r")
    expect won.contains("4 SEND BACK") and won.contains("conditions 3   par 3   best 3")
    expect window.press("\tr\x1b\x1b\r").contains("Level 9:")
    expect window.press("p") == won
  })
}
