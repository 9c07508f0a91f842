// A Session runs the view with no terminal.
import ./generator { generate_levels }
import ./hints
import ./helpers/phrasebook { conditions_in, keys_to_send, read_broadcast, read_winner }
import ./radio { Broadcast }
import ./helpers/headless { game_at_last_level, play, render, sample_game, screen_after }

test "the first screen has the level, its par and the roster" {
  screen = screen_after("")
  expect screen.contains("Level 1: First call") and screen.contains("par 3")
  expect screen.count("[x_x]") == 2 + 1  // One is in the tip.
  expect screen.count("[^_^]") == 4
}

test "n and p change the level, and stop at the ends" {
  expect screen_after("nnn").contains("Level 2:")
  expect screen_after("nppp").contains("Level 1:")
}

test "a screen of any size can be drawn, and a small one says so" (columns: u8, rows: u8) {
  var state = sample_game()
  screen = play(edit state, "", (Int(columns), Int(rows)))
  expect screen.contains("Level 1") == (columns >= 80 and rows >= 24)
  if 20 <= columns < 80 and rows >= 5 { expect screen.contains("enlarge") }
}

test "a win is compared with par, and Enter then goes on" {
  expect screen_after("yc44\r").contains("on par!")
  expect screen_after("2\r1rrw\r").contains("1 over par")
  expect screen_after("yc44\r\r").contains("Level 2:")
  expect screen_after("yc44\r\rp") == screen_after("yc44\r")
}

test "a broadcast after a win can spoil it, but not the best score" {
  screen = screen_after("yc44\rb\r")
  expect not screen.contains("Just those robots")
    and screen.contains("conditions 4   par 3   best 3")
}

test "the header and the verdict are solid bars" {
  var state = sample_game(), session = ui.Session.new((80, 24))
  session.send_keys("yc44\r")
  frame = render(edit session, edit state)
  expect ui.highlighted_text(frame).contains(each("Level 1", "par 3", "Just those robots"))
}

fn keys_for(plan: [Broadcast]) -> Text {
  var keys = ""
  for broadcast in plan {
    if broadcast.order is :send_back { keys.add("\t") }
    for condition in broadcast.filter {
      keys.add(
        "{keypad.key_for(condition.feature)}".repeat(if condition.is_wanted { 1 } else { 2 })
      )
    }

    keys.add("\r")
  }

  keys
}

test "typing each level's solution wins it on par" {
  seed = each(0..3)
  var state = App.new(seed, generate_levels(seed))
  for recipe in recipes {
    screen = play(edit state, "")
    expect screen.contains(recipe.title) and screen.contains(recipe.tip)
    expect play(edit state, keys_for(state.attempt().level.solution)).contains("on par!")
    _ = play(edit state, "\r")
  }

  expect play(edit state, "").contains("Every level won on par.")
}

test "whatever is typed, the screen announces a win only if there is one" (choices: List<u8>) {
  keys = "ryb124cdtl\r\r\r\t\x7fuxnp"
  var state = sample_game()
  for choice in choices.first_items(40) {
    screen = play(edit state, "{Char(keys[choice % keys.size])}")
    attempt = state.attempt()
    is_exact =
      attempt.level.roster.all(entry => attempt.is_gathered(entry.robot) == entry.is_faulty)
    expect screen.contains("Just those robots") == is_exact
  }
}

test "h gives the solution away a condition at a time, and then starts over" {
  expect not screen_after("").contains("Hint")
  expect screen_after("h").contains("Hint: step 1 of 1 is RECALL yellow, ?, ?")
  expect screen_after("hhh").contains("is RECALL yellow, carrying a crate, outside aisle 4")
  expect screen_after("hhhh") == screen_after("h")
  expect screen_after("nhh").contains("Hint: step 2 of 2 is SEND BACK in aisle 4")
  expect not screen_after("hn").contains("Hint")
}

// A hint as it's worded on the screen, such as "Hint: step 1 of 2 is RECALL yellow, ?".
type Hint { step: Int, step_count: Int, broadcast: Text }

fn ask_for_hint(edit state: App) -> Hint {
  screen = play(edit state, "h")
  (_, some(rest)) = screen.cut_text("Hint: step ") else panic("there's no hint in {screen}")
  (numbers, some(broadcast)) = rest.lines()[0].cut_text(" is ") else panic("it has no broadcast")
  (step, some(step_count)) = numbers.cut_text(" of ") else panic("it has no count of steps")
  Hint {
    step: step.to_int() else panic("the step isn't a number"),
    step_count: step_count.to_int() else panic("the count isn't a number"),
    broadcast: broadcast.trim(),
  }
}

// Asks until a broadcast has no ? left. Each hint has to fill in one, and change nothing else.
fn ask_for_whole_step(edit state: App) -> Hint {
  var hint = ask_for_hint(edit state)
  (_, description) = read_broadcast(hint.broadcast)
  expect conditions_in(description).count(words => words != "?") == 1
  while hint.broadcast.cut('?') is (known, some(_)) {
    next = ask_for_hint(edit state)
    expect next.step == hint.step and next.step_count == hint.step_count
    expect next.broadcast.starts_with(known)
    expect next.broadcast.count("?") == hint.broadcast.count("?") - 1
    hint = next
  }

  hint
}

// This player sees nothing but the screen.
test "following the hints, as they're worded, wins every level on par" {
  set_time_limit(120s)
  seed = each(0..10)
  var state = App.new(seed, generate_levels(seed))
  for _ in recipes {
    for step in 1..=10 {
      hint = ask_for_whole_step(edit state)
      expect hint.step == step
      screen = play(edit state, keys_to_send(hint.broadcast))
      expect screen.contains("Just those robots, and on par!") == (step == hint.step_count)
      if step == hint.step_count { break }
    }

    _ = play(edit state, "\r")
  }

  expect play(edit state, "").contains("Every level won on par.")
}

test "every hint fits on the screen" {
  for level in generate_levels(each(0..10)) {
    expect hints.hints_for(level.solution).all(hint => hint.char_count() < screen_width)
  }
}

test "? explains the game, and no key reaches the game until it's closed" {
  expect screen_after("?").contains("How to play") and screen_after("?").count("escape back") == 1
  expect screen_after(each("?y\x1b", "?y\r")) == screen_after("")
}

test "the help and the last level's tip give f" {
  expect screen_after("?")
    .contains("Enter  f   broadcast the filter last in the list, or put it first")
  var state = game_at_last_level(1)
  expect play(edit state, "").contains("go out last? f puts one first.")
}

test "the help says that u undoes an x" {
  expect screen_after("?").contains("u brings back a list that x cleared")
}

test "level 11's tip and the help say which broadcast overrules" {
  var state = App.new(1, generate_levels(1), 10)
  expect play(edit state, "")
    .contains("A broadcast overrules those above it, so you can recall a robot again.")
  expect play(edit state, "?").contains("overrules those above it")
}

test "the robots do what level 11's tip and the help would have a player expect" {
  var state = App.new(1, generate_levels(1), 10)
  winner = read_winner(play(edit state, each("", "?"))) else panic("the screen gives no rule")

  // A recall and a send-back of the red robots go out in either order, each by either key.
  is_recall_second = each(false, true)
  (first, second) = if is_recall_second { ("\tr", "r") } else { ("r", "\tr") }
  (first_key, second_key) = (each("\r", "f"), each("\r", "f"))
  screen = play(edit state, "\x1b{first}{first_key}{second}{second_key}")

  second_wins = winner is :latest or second_key == "\r"
  is_nobody_gathered = screen.contains("✓ 0 of") and screen.contains("✗ 0 healthy")
  expect is_nobody_gathered == (second_wins != is_recall_second)
}

test "s shows the seed, and each level's par, best score and hints" {
  screen = screen_after("hh2\r1rrw\rs")
  expect screen.contains("Scores for seed 42") and screen.contains("1 of 2 levels won.")
  expect screen.contains(" 1 First call          3     4  +1   2 hints")
  expect screen.contains(" 2 Narrow it down      2     -")
}

test "the scores count the hints of a level that isn't won yet" {
  expect screen_after("hhs").contains(" 1 First call          3     -       2 hints")
}

test "the scores follow the last level" {
  expect screen_after("2\r1rrw\r\ry\r\t4\r\r").contains("Every level won, 1 over par in all.")
}
