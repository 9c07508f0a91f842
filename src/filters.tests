// Building a broadcast, with the traits' keys, Tab, Backspace and Esc.
import server/scenarios
import ./helpers/headless { play, sample_game, screen_after }
import ./helpers/samples { has }
import ./helpers/window { play_in_window }
import ./keypad
import ./robots

test "each key narrows the roster" {
  expect screen_after("").contains("RECALL  everyone")
  expect screen_after("").contains("matches 2 faulty and 4 healthy")
  expect screen_after("y").contains("matches 2 faulty and 2 healthy")
  expect screen_after("yr").contains("matches nobody")

  screen = screen_after("yc44")
  expect screen.contains("RECALL  yellow, carrying a crate, outside aisle 4")
  expect screen.contains("matches 2 faulty and 0 healthy")
  expect screen.contains("+yellow") and screen.contains("-aisle 4")
  expect screen.count("━yellow━") == 2
}

test "every feature has a key of its own" (feature: robots.Feature) {
  var state = sample_game()
  _ = play(edit state, "{keypad.key_for(feature)}")
  expect state.draft.filter == [has(feature)]
}

test "a third press, Backspace, Esc and a change of level each take conditions off" {
  expect screen_after("cycc") == screen_after("y")
  expect screen_after("yc\x7f") == screen_after("y")
  expect screen_after(each("\x7f", "yc\x1b", "ycnp")) == screen_after("")
}

test "Tab switches to sending back, in the levels that allow it" {
  expect screen_after("\t") == screen_after("")
  expect screen_after("n\t").contains("SEND BACK  everyone")
  expect screen_after("n\t\t") == screen_after("n")
  expect screen_after("n\tp") == screen_after("")
  expect screen_after("ny\r\t4\r").contains("on par!")
  expect screen_after("n\r\tyy\r\t4\r").contains("on par!")
}

test "Esc switches back to RECALL only if there's nothing to drop, and Backspace never does" {
  expect screen_after("n\ty\x1b") == screen_after("n\t")
  expect screen_after("n\ty\x1b\x1b") == screen_after("n")
  expect screen_after("?").contains("drop them all, or if none, switch back to RECALL")
  expect screen_after("n\ty\x7f\x7f") == screen_after("n\t")
}

test "Esc drops a mistyped condition, and the broadcast still sends back" with scenarios {
  play_in_window("--seed 1 --level 8", (edit window) => {
    expect window.press("\r\tr\x1b").contains("SEND BACK  everyone")
    screen = window.press("y\r")
    expect screen.contains("2 SEND BACK yellow") and screen.contains("RECALL  everyone")
    expect screen.contains("4 of 4 faulty") and screen.contains("12 healthy taken")
  })
}

test "Esc closes a dialog, then drops the conditions, and then switches to RECALL" with scenarios {
  play_in_window("--seed 1 --level 8", (edit window) => {
    expect window.press("\tr?").contains("How to play")
    screen = window.press("\x1b")
    expect not screen.contains("How to play") and screen.contains("SEND BACK  red")
    expect window.press("\x1b").contains("SEND BACK  everyone")
    expect window.press("\x1b").contains("RECALL  everyone")
  })
}

test "after a win, Esc twice drops a SEND BACK, and Enter goes on" with scenarios {
  play_in_window("--seed 1 --level 8", (edit window) => {
    won = window.press("\r" + "\te\r" + "r\r" + "\t33\r")
    expect won.contains("4 SEND BACK") and won.contains("conditions 3   par 3   best 3")
    expect window.press("\tr\x1b\x1b\r").contains("Level 9:")
    expect window.press("p") == won
  })
}
