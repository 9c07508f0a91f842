// Sending a broadcast, to the bottom by Enter or to the top by f.
import server/scenarios
import ./helpers/headless { screen_after }
import ./helpers/window { expect_to_show, play_in_window, radio_lines }

test "Enter broadcasts the filter, and the screen says who came" {
  screen = screen_after("y\r")
  expect screen.contains("1 RECALL yellow") and screen.contains("RECALL  everyone")
  expect screen.contains("✓ 2 of 2 faulty") and screen.contains("✗ 2 healthy taken")
  expect screen.count("[>_<]") == 2 and screen.contains("conditions 1")
  expect not screen.contains("Just those robots") and not screen.contains("best")
}

test "with no broadcasts out, f does what Enter does" {
  keys = each("", "y", "yc44", "n\tr", "y\rxb", "rryyggbb11223344ccddeewwttll")
  after = each("", "u", "b\ru", "b\ruu")
  expect screen_after(keys + "f" + after) == screen_after(keys + "\r" + after)
}

test "after a win, f sends only a broadcast that has been begun" {
  expect screen_after("yc44\rf") == screen_after("yc44\r")
  expect screen_after("yc44\rbf").contains("1 RECALL blue")
  expect screen_after("ny\r\t4\r\tf").contains("1 SEND BACK everyone")
}

test "f puts a recall of everyone above a send-back" with scenarios {
  play_in_window("--seed 1 --level 8", (edit window) => {
    screen = window.press("\te\rf")
    expect radio_lines(screen) == ["1 RECALL everyone", "2 SEND BACK empty-handed"]
    expect_to_show(screen, ["3 of 4 faulty", "10 healthy taken", "conditions 1   par 3"])
  })
}

test "f makes no difference to a robot that a broadcast below it matches" with scenarios {
  play_in_window("--seed 1 --level 8", (edit window) => {
    expect_to_show(window.press("r\r"), ["2 of 4 faulty", "✗ 1 healthy taken"])
    screen = window.press("\trf")
    expect radio_lines(screen) == ["1 SEND BACK red", "2 RECALL red"]
    expect_to_show(screen, ["2 of 4 faulty", "✗ 1 healthy taken", "conditions 2 "])
    expect screen.contains("RECALL  everyone")
  })
}

test "f wins the last level backward, and takes no healthy robot on the way" with scenarios {
  play_in_window("--seed 1 --level 12", (edit window) => {
    for (keys, faulty) in [("cf", 4), ("rtf\t4f\twwf", 5), ("yyf", 9), ("df", 10)] {
      for key in keys.chars { expect window.press("{key}").contains("✗ 0 healthy taken") }
      expect window.screen().contains("✓ {faulty} of 10 faulty")
    }

    screen = window.screen()
    expect_to_show(screen, ["on par!", "conditions 7   par 7   best 7"])
    expect radio_lines(screen).first() == "1 RECALL carrying a drum"
    expect radio_lines(screen).last() == "6 RECALL carrying a crate"
  })
}

test "f can win a level, but only Enter carries on" with scenarios {
  play_in_window("--seed 1", (edit window) => {
    won = window.press("df")
    expect_to_show(won, ["on par!", "conditions 1   par 1   best 1"])
    expect window.press("f") == won
    expect window.press("\r").contains("Level 2:")
  })
}

test "f sends nothing from behind a dialog" with scenarios {
  play_in_window("--seed 1 --level 2", (edit window) => {
    screen = window.press("4w" + each("s", "?") + "f\x1b")
    expect_to_show(screen, ["No broadcasts yet.", "RECALL  in aisle 4, on wheels"])
  })
}
