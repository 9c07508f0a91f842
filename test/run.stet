// Types into the built program, PROGRAM, on a terminal of its own, and checks what it draws.
// It wins the first level and the largest one, and quits after the terminal has shrunk.
import exec
import net
import tasks
import extra/tui

// What to type, and what the screen should then show.
const script: List<(Text, Text)> = [
  ("", "Level 1: First call"),
  ("d\r", "on par!"),
  ("\rnnnnnnnnnn", "Level 12: Total recall"),
  ("\r".repeat(2000), "2000 RECALL everyone"),
  ("xc\rw44\r\tey\r", "9 of 10 faulty"),
  ("tr\r", "conditions 7   par 7   best 7"),
  ("\r", "2 of 12 levels won."),
  ("q", "--level 12 --seed 1"),
]

// The same, once the terminal is 40 by 6.
const small_script: List<(Text, Text)> = [
  ("", "Quit? Scores aren't saved."),
  ("\r", "Please enlarge"),
  ("q", "--level 12 --seed 1"),
]

// Plays the program's output on `screen`, which is a terminal emulator, until that shows `text`.
fn wait_for(terminal: net.Conn, edit screen: tui.Pane, text: Str) {
  while not screen.frame(0).text().contains(text) {
    output = tasks.limit_waits(10s, () => terminal.next()) catch _ { none }
    _ = screen.push(output else panic("it didn't show {text}, but {screen.frame(0).text()}"))
  }
}

fn follow(steps: [(Text, Text)], terminal: net.Conn, edit screen: tui.Pane) {
  for (keys, text) in steps {
    terminal.add(keys.bytes)
    wait_for(terminal, edit screen, text)
  }
}

fn main() {
  program = Env.get("PROGRAM") else panic("PROGRAM isn't set")
  options = exec.Start {
    input: :terminal,
    output: :terminal,
    rows: 24,
    columns: 80,
    input_permit: exec.any_input(),
    settings: [exec.EnvVar { name: "XDG_STATE_HOME", value: "state" }],
  }

  command = exec.any_program(program, ["--seed", "1", "--no-save"])
  :started(child) = exec.start(command, options) else panic("it didn't start")
  terminal = Exec.stream(child, :input) else panic("it has no terminal")
  var screen = tui.Pane.new(80, 24, 0)
  follow(script, terminal, edit screen)

  screen.resize(40, 6)
  if Exec.resize(terminal, rows: 6, columns: 40) is not :done { panic("it wasn't resized") }
  follow(small_script, terminal, edit screen)

  terminal.add("q".bytes)

  // Read to the end, since it can't end while the terminal's buffer is full.
  while tasks.limit_waits(10s, () => terminal.next()) is not none {}
  if not exec.wait_for_end(child) is :exited(0) { panic("it didn't end cleanly") }
}
