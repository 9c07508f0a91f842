// The screen as a whole: its size, the level that it shows, and its verdict on a win.
import ./generator { generate_levels }
import ./helpers/headless { play, render, sample_game, screen_after }
import ./radio { Broadcast }

test "the first screen has the level, its par and the roster" {
  screen = screen_after("")
  expect screen.contains("Level 1: First call") and screen.contains("par 3")
  expect screen.count("[x_x]") == 2 + 1  // One is in the tip.
  expect screen.count("[^_^]") == 4
}

test "n and p change the level, and stop at the ends" {
  expect screen_after("nnn").contains("Level 2:")
  expect screen_after("nppp").contains("Level 1:")
}

test "a screen of any size can be drawn, and a small one says so" (columns: u8, rows: u8) {
  var state = sample_game()
  screen = play(edit state, "", (Int(columns), Int(rows)))
  expect screen.contains("Level 1") == (columns >= 80 and rows >= 24)
  if 20 <= columns < 80 and rows >= 5 { expect screen.contains("enlarge") }
}

test "a win is compared with par, and Enter then goes on" {
  expect screen_after("yc44\r").contains("on par!")
  expect screen_after("2\r1rrw\r").contains("1 over par")
  expect screen_after("yc44\r\r").contains("Level 2:")
  expect screen_after("yc44\r\rp") == screen_after("yc44\r")
}

test "a broadcast after a win can spoil it, but not the best score" {
  screen = screen_after("yc44\rb\r")
  expect not screen.contains("Just those robots")
    and screen.contains("conditions 4   par 3   best 3")
}

test "the header and the verdict are solid bars" {
  var state = sample_game(), session = ui.Session.new((80, 24))
  session.send_keys("yc44\r")
  frame = render(edit session, edit state)
  expect ui.highlighted_text(frame).contains(each("Level 1", "par 3", "Just those robots"))
}

fn keys_for(plan: [Broadcast]) -> Text {
  var keys = ""
  for broadcast in plan {
    if broadcast.order is :send_back { keys.add("\t") }
    for condition in broadcast.filter {
      keys.add(
        "{keypad.key_for(condition.feature)}".repeat(if condition.is_wanted { 1 } else { 2 })
      )
    }

    keys.add("\r")
  }

  keys
}

test "typing each level's solution wins it on par" {
  seed = each(0..3)
  var state = App.new(seed, generate_levels(seed))
  for recipe in recipes {
    screen = play(edit state, "")
    expect screen.contains(recipe.title) and screen.contains(recipe.tip)
    expect play(edit state, keys_for(state.attempt().level.solution)).contains("on par!")
    _ = play(edit state, "\r")
  }

  expect play(edit state, "").contains("Every level won on par.")
}

test "whatever is typed, the screen announces a win only if there is one" (choices: List<u8>) {
  keys = "ryb124cdtl\r\r\r\t\x7fuxnp"
  var state = sample_game()
  for choice in choices.first_items(40) {
    screen = play(edit state, "{Char(keys[choice % keys.size])}")
    attempt = state.attempt()
    is_exact =
      attempt.level.roster.all(entry => attempt.is_gathered(entry.robot) == entry.is_faulty)
    expect screen.contains("Just those robots") == is_exact
  }
}
