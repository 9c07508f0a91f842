// Which part of a long list of broadcasts the radio shows.
import server/scenarios
import ./helpers/headless { screen_after }
import ./helpers/window { play_in_window, radio_lines }

test "a long list of broadcasts shows its end, and scrolls" {
  hundred = "g\r" + "b\r".repeat(98) + "r\r"
  to_the_top = "\x1b[A".repeat(100)
  expect screen_after(hundred).contains("100 RECALL red")
  expect screen_after(hundred + to_the_top).contains("1 RECALL green")
  expect screen_after(hundred + to_the_top + "\x1b[B").contains("12 RECALL blue")
  expect screen_after(hundred + to_the_top + "y\r").contains("101 RECALL yellow")
}

test "f and its undo scroll a long list to the top, and Enter and its undo to the end" {
  hundred = "g\r" + "b\r".repeat(98) + "r\r"
  expect screen_after(hundred + "yf").contains("1 RECALL yellow")
  expect screen_after(hundred + "yf\x1b[B").contains("12 RECALL blue")
  expect screen_after(hundred + "yf" + "\x1b[B".repeat(100) + "u").contains("1 RECALL green")
  expect screen_after(hundred + "yfg\r").contains("102 RECALL green")
  expect screen_after(hundred + "yfg\ru").contains("101 RECALL red")
}

test "f shows the top of a long list, and Enter its end" with scenarios {
  play_in_window("--seed 1", (edit window) => {
    screen = window.press("r\r".repeat(20) + "gf")
    expect radio_lines(screen)[..2] == ["1 RECALL green", "2 RECALL red"]
    expect screen.contains("conditions 21")
    expect radio_lines(window.press("b\r")).last() == "22 RECALL blue"
  })
}
