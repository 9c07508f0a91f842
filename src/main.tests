// These tests run the real main on a fake terminal. Time is simulated, so waiting takes no time.
import sockets { FakeSignals }
import system { FakeLog, FakeStdin, FakeStdout }
import unix { FakeTerminal }
import extra/tui
import ./helpers/headless { render }

with save_folder,
  Log = FakeLog.new(),
  Signals = FakeSignals.new(),
  Stdin = FakeStdin { input: [], stays_open: true },
  Stdout, Console = FakeStdout.new(),
  Terminal = FakeTerminal.new()

test "q quits, and the terminal is put back" {
  // If the q were lost, the program would rightly keep running.
  run_as_written()
  Stdin.after(2s, "q")
  expect main() == 0 and Terminal.mode is :normal
  expect Stdout.out.contains("First call")
}

test "Ctrl-C isn't a success" {
  run_as_written()
  Stdin.after(1s, "\x03")
  expect main() == 130
}

test "Ctrl-C doesn't ask, even with a broadcast to lose" {
  run_as_written()
  Stdin.after(1s, "y\r")
  Stdin.after(2s, "\x03")
  expect main() == 130 and not Stdout.out.contains("Quit?")
}

test "the terminal is put back after SIGTERM" {
  run_as_written()  // If the signal were lost, the program would rightly keep running.
  Signals.after(1s, :term)
  _ = main()
  expect Terminal.mode is :normal and Signals.exit_signal == :term
}

test "it says so if there's no terminal" {
  Terminal.attached = false
  expect main() == 1 and Log.lines.any(line => line.contains("can't use the terminal"))
  expect Fs.files.is_empty()
}

test "--level and --seed choose where to start" {
  run_as_written()
  Env.arguments = ["--level", "12", "--seed", "-5"]
  Stdin.after(1s, "s")
  Stdin.after(2s, "q")
  expect main() == 0
  expect Stdout.out.contains("Level 12: Total recall") and Stdout.out.contains("seed -5")
}

test "a level that doesn't exist is refused" {
  run_as_written()
  Env.arguments = ["--level", each("0", "13")]
  expect main() == 2 and Log.lines.any(line => line.contains("from 1 to {level_count}"))
}

const leave_full_screen = "\x1b[?1049l"

// Runs the game until the keys that are scheduled have been typed, and returns its last screen.
fn last_screen(seed: Int, level: Int) -> Text {
  Env.arguments = ["--seed", "{seed}", "--level", "{level}"]
  Stdin.after(1m, "\x03")
  expect main() == 130
  var pane = tui.Pane.new(80, 24, 0)
  _ = pane.push(Stdout.out.cut_bytes(leave_full_screen).0)
  pane.frame(0).text()
}

test "Esc drops the filter, and a key that's right behind it starts the next" {
  run_as_written()
  Stdin.after(1s, "y")
  Stdin.after(2s, "\x1b")
  Stdin.after(2s + 20ms, "r")
  Stdin.after(3s, "\r")
  expect last_screen(seed: 1, level: 1).contains("1 RECALL red")
}

// Keys that don't end the game, with a row for each way that terminals send them.
table Keystroke | key: tui.Key | bytes: Str {
  yellow        | :char('y')   | "y"
  aisle         | :char('4')   | "4"
  undo          | :char('u')   | "u"
  restart       | :char('x')   | "x"
  hint          | :char('h')   | "h"
  next          | :char('n')   | "n"
  scores        | :char('s')   | "s"
  help          | :char('?')   | "?"
  enter         | :enter       | "\r"
  tab           | :tab         | "\t"
  backspace     | :backspace   | "\x7f"
  escape        | :escape      | "\x1b"
  up            | :up          | "\x1b[A"
  down          | :down        | "\x1b[B"
  keypad_enter  | :enter       | "\x1bOM"
  ctrl_h        | :backspace   | "\x08"
  keypad_up     | :up          | "\x1bOA"
  keypad_down   | :down        | "\x1bOB"
}

// How long after the key before it a key arrives.
table Pace | gap: Duration {
  together | 0ms
  quick    | 20ms
  slow     | 1s
}

type Typing = List<(Pace, Keystroke)> where it.size <= 20

// The view is handed each key as an event here, with no terminal in between to lose it.
fn screen_for_keys(seed: Int, level: Int, keys: [tui.Key]) -> Text {
  var app = App.new(seed, generate_levels(seed), level - 1), session = ui.Session.new((80, 24))
  for key in keys { session.send_event(:key(key, :plain)) }
  render(edit session, edit app).text()
}

fn expect_every_key_to_count(typing: [(Pace, Keystroke)]) {
  var time = 1s
  for (pace, stroke) in typing {
    time += pace.gap
    Stdin.after(time, stroke.bytes)
  }

  keys = typing.map(((_, stroke)) => stroke.key)
  expect last_screen(seed: 1, level: 8) == screen_for_keys(seed: 1, level: 8, keys)
}

test "every key counts once, however fast it's typed" (typing: Typing) {
  run_as_written()
  set_time_limit(120s)
  expect_every_key_to_count(typing)
}

test "every key does its job, whichever way the terminal sends it" {
  run_as_written()

  // With a filter begun and a long list of broadcasts scrolled up, any key changes the screen.
  start = List.filled(20, Keystroke.enter) + [Keystroke.up, :yellow]
  strokes = start + [each(Keystroke.all)]
  expect screen_for_keys(seed: 1, level: 8, strokes.map(stroke => stroke.key))
    != screen_for_keys(seed: 1, level: 8, start.map(stroke => stroke.key))
  expect_every_key_to_count(strokes.map(stroke => (Pace.slow, stroke)))
}

test "every key counts once, even if it arrives with any other" {
  run_as_written()
  set_time_limit(120s)
  start: List<(Pace, Keystroke)> = [(:slow, :aisle), (:slow, :enter), (:slow, :yellow)]
  expect_every_key_to_count(
    start + [(:slow, each(Keystroke.all)), (:together, each(Keystroke.all))]
  )
}

test "Backspace drops a condition on a terminal that sends it as Ctrl-H" {
  run_as_written()
  Stdin.after(1s, "yd")
  Stdin.after(2s, "\x08")
  expect last_screen(seed: 1, level: 1).contains("RECALL  yellow\n")
}

test "--new draws again if a seed has a save, even a damaged one" {
  for seed in [5, 6] { Fs.files["state/recall/seed-{seed}.json"] = [] }
  for seed in [5, 6, 7] { Random.below.answer_next(seed) }
  expect choose_seed(Options { level: none, seed: none, new: true, no_save: false, list: false })
    == 7
}
