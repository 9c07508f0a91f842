import ./helpers/headless { play, screen_after }
import ./helpers/samples { recall_level }

test "the whole help shows at 80 by 24, below the header" {
  var state = App.new(1, [recall_level()])
  lines = play(edit state, "?").lines().map(line => copy line)
  expect lines[0].contains("Level 1: First call") and lines[0].contains("conditions 0   par 3")
  expect lines[1].contains("How to play") and lines[22].contains("╰")

  inside = lines[2..22].map(line => line.char_list()[3..77].map(char => "{char}").join(""))
  expected = [rules] + keys.map(((key, meaning)) => "{key} {meaning}") + ["escape back q quit"]
  expect inside.join(" ").words().list() == expected.join(" ").words().list()
}

test "? explains the game, and no key reaches the game until it's closed" {
  expect screen_after("?").contains("How to play") and screen_after("?").count("escape back") == 1
  expect screen_after(each("?y\x1b", "?y\r")) == screen_after("")
}

test "the help says that u undoes an x" {
  expect screen_after("?").contains("u brings back a list that x cleared")
}

test "s shows the seed, and each level's par, best score and hints" {
  screen = screen_after("hh2\r1rrw\rs")
  expect screen.contains("Scores for seed 42") and screen.contains("1 of 2 levels won.")
  expect screen.contains(" 1 First call          3     4  +1   2 hints")
  expect screen.contains(" 2 Narrow it down      2     -")
}

test "the scores count the hints of a level that isn't won yet" {
  expect screen_after("hhs").contains(" 1 First call          3     -       2 hints")
}

test "the scores follow the last level" {
  expect screen_after("2\r1rrw\r\ry\r\t4\r\r").contains("Every level won, 1 over par in all.")
}
