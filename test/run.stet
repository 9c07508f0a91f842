// Types into the built program, PROGRAM, on a terminal of its own, and checks what it draws.
// It wins the first level and the largest one. With --no-save, it then quits after the terminal has
// shrunk. Otherwise it's killed, and resumes.
import exec
import tasks
import extra/tui

// What to type, and what the screen should then show.
const script: List<(Text, Text)> = [
  ("", "Level 1: First call"),
  ("d\r", "on par!"),
  ("\rnnnnnnnnnn", "Level 12: Total recall"),
  ("\r".repeat(2000), "2000 RECALL everyone"),
  ("gf", "1 RECALL green"),
  ("u\r", "2001 RECALL green"),
  ("x", "No broadcasts yet."),
  ("u", "2001 RECALL green"),
  ("xc\rw44\r\tey\r", "9 of 10 faulty"),
  ("tr\r", "conditions 7   par 7   best 7"),
  ("\r", "2 of 12 levels won."),
]

// The same, once the terminal is 40 by 6.
const small_script: List<(Text, Text)> = [
  ("", "Quit? Scores aren't saved."),
  ("\r", "Please enlarge"),
  ("q", "--level 12 --seed 1"),
]

type Game { child: exec.Child, patience: Duration, screen: tui.Pane = tui.Pane.new(80, 24, 0) }

fn Game.start(arguments: [Text], patience: Duration = 10s) -> Game {
  program = Env.get("PROGRAM") else panic("PROGRAM isn't set")
  options = exec.Start {
    input: :terminal,
    output: :terminal,
    rows: 24,
    columns: 80,
    input_permit: exec.any_input(),
    settings: [exec.EnvVar { name: "XDG_STATE_HOME", value: "state" }],
  }

  command = exec.any_program(program, arguments)
  :started(child) = exec.start(command, options) else panic("it didn't start")
  Game { child, patience }
}

// Plays the program's output on a terminal emulator, until that shows each step's text.
fn Game.follow(edit self, steps: [(Text, Text)]) {
  terminal = Exec.stream(@child, :input) else panic("it has no terminal")
  for (keys, text) in steps {
    terminal.add(keys.bytes)
    while not @screen.frame(0).text().contains(text) {
      output = tasks.limit_waits(@patience, () => terminal.next()) catch _ { none }
      _ = @screen.push(output else panic("it didn't show {text}, but {@screen.frame(0).text()}"))
    }
  }
}

fn Game.shrink(edit self) {
  terminal = Exec.stream(@child, :input) else panic("it has no terminal")
  @screen.resize(40, 6)
  if Exec.resize(terminal, rows: 6, columns: 40) is not :done { panic("it wasn't resized") }
}

fn Game.quit(self) {
  terminal = Exec.stream(@child, :input) else panic("it has no terminal")
  terminal.add("q".bytes)

  // Read to the end, since it can't end while the terminal's buffer is full.
  while tasks.limit_waits(10s, () => terminal.next()) is not none {}
  if not exec.wait_for_end(@child) is :exited(0) { panic("it didn't end cleanly") }
}

fn play_without_saving() {
  var game = Game.start(["--seed", "1", "--no-save"])
  game.follow(script + [("q", "--level 12 --seed 1")])
  game.shrink()
  game.follow(small_script)
  game.quit()
}

fn play_and_come_back() {
  // Each of the 2,000 broadcasts is synced, which takes a while on a slow disk.
  var game = Game.start(["--seed", "1"], patience: 60s)
  game.follow(script)
  if Exec.signal(game.child, :kill, false) is not :done { panic("it wasn't killed") }
  _ = exec.wait_for_end(game.child)

  var resumed = Game.start([])
  resumed.follow([
    ("", "conditions 7   par 7   best 7"),
    ("u", "conditions 5   par 7   best 7"),
    ("s", "2 of 12 levels won."),
  ])
  resumed.quit()
}

fn main() {
  play_without_saving()
  play_and_come_back()
}
