// What the levels' tips tell a player, and that the help agrees.
import ./app { App }
import ./generator { generate_levels }
import ./helpers/headless { game_at_last_level, play, screen_after }
import ./helpers/phrasebook { says_lowest_wins }

test "the help and the last level's tip give f" {
  expect screen_after("?")
    .contains("Enter  f   broadcast the filter last in the list, or put it first")
  var state = game_at_last_level(1)
  expect play(edit state, "").contains("go out last? f puts one first.")
}

test "level 11's tip and the help say which broadcast overrules" {
  var state = App.new(1, generate_levels(1), 10)
  expect play(edit state, "")
    .contains("A broadcast overrules those above it, so you can recall a robot again.")
  expect play(edit state, "?").contains("overrules those above it")
}

test "the robots do what level 11's tip and the help would have a player expect" {
  var state = App.new(1, generate_levels(1), 10)
  expect says_lowest_wins(play(edit state, each("", "?")))

  // A recall and a send-back of the red robots go out in either order, each by either key.
  is_recall_second = each(false, true)
  (first, second) = if is_recall_second { ("\tr", "r") } else { ("r", "\tr") }
  (first_key, second_key) = (each("\r", "f"), each("\r", "f"))
  screen = play(edit state, "\x1b{first}{first_key}{second}{second_key}")

  is_second_lowest = second_key == "\r"
  is_nobody_gathered = screen.contains("✓ 0 of") and screen.contains("✗ 0 healthy")
  expect is_nobody_gathered == (is_second_lowest != is_recall_second)
}
