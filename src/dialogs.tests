import ./helpers/samples { recall_level }
import ./helpers/headless { play }

test "the whole help shows at 80 by 24, below the header" {
  var state = App.new(1, [recall_level()])
  lines = play(edit state, "?").lines().map(line => copy line)
  expect lines[0].contains("Level 1: First call") and lines[0].contains("conditions 0   par 3")
  expect lines[1].contains("How to play") and lines[22].contains("╰")

  inside = lines[2..22].map(line => line.char_list()[3..77].map(char => "{char}").join(""))
  expected = [rules] + keys.map(((key, meaning)) => "{key} {meaning}") + ["escape back q quit"]
  expect inside.join(" ").words().list() == expected.join(" ").words().list()
}
