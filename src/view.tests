// A Session runs the view with no terminal.
import ./robots
import ./samples { has, recall_level, send_back_level }

fn sample_game() -> App { App.new([recall_level(), send_back_level()]) }

// Types the keys, and returns the text on the screen.
fn play(edit state: App, keys: Str, size: (Int, Int) = (80, 24)) -> Text {
  var session = ui.Session.new(size)
  session.send_keys(keys, uses_alt: false)
  frame = session.render((edit provider) => with ui.View = edit provider { show(edit state) })
  frame.text()
}

fn screen_after(keys: Str) -> Text {
  var state = sample_game()
  play(edit state, keys)
}

test "the first screen has the level, its par and the roster" {
  screen = screen_after("")
  expect screen.contains("Level 1: First call") and screen.contains("par 3")
  expect screen.count("[x_x]") == 2 + 1  // One is in the tip.
  expect screen.count("[^_^]") == 4
}

test "n and p change the level, and stop at the ends" {
  expect screen_after("nnn").contains("Level 2:")
  expect screen_after("nppp").contains("Level 1:")
}

test "a screen of any size can be drawn, and a small one says so" (columns: u8, rows: u8) {
  var state = sample_game()
  screen = play(edit state, "", (Int(columns), Int(rows)))
  expect screen.contains("Level 1") == (columns >= 80 and rows >= 24)
  if 20 <= columns < 80 and rows >= 5 { expect screen.contains("enlarge") }
}

test "each key narrows the roster" {
  expect screen_after("").contains("RECALL  everyone")
  expect screen_after("").contains("matches 2 faulty and 4 healthy")
  expect screen_after("y").contains("matches 2 faulty and 2 healthy")
  expect screen_after("yr").contains("matches nobody")

  screen = screen_after("yc44")
  expect screen.contains("RECALL  yellow, carrying a crate, outside aisle 4")
  expect screen.contains("matches 2 faulty and 0 healthy")
  expect screen.contains("+yellow") and screen.contains("-aisle 4")
  expect screen.count("━yellow━") == 2
}

test "every feature has a key of its own" (feature: robots.Feature) {
  var state = sample_game()
  _ = play(edit state, "{keypad.key_for(feature)}")
  expect state.draft.filter == [has(feature)]
}

test "a third press, Backspace, Esc and a change of level each take conditions off" {
  expect screen_after("cycc") == screen_after("y")
  expect screen_after("yc\x7f") == screen_after("y")
  expect screen_after(each("\x7f", "yc\x1b", "ycnp")) == screen_after("")
}
