// These tests run the real main in a simulated window, which they type into, resize and look at.
import server/scenarios
import ./helpers/window { Window, expect_to_show, play_in_window, radio_lines }

test "f puts a recall of everyone above a send-back" with scenarios {
  play_in_window("--seed 1 --level 8", (edit window) => {
    screen = window.press("\te\rf")
    expect radio_lines(screen) == ["1 RECALL everyone", "2 SEND BACK empty-handed"]
    expect_to_show(screen, ["3 of 4 faulty", "10 healthy taken", "conditions 1   par 3"])
  })
}

test "f makes no difference to a robot that a broadcast below it matches" with scenarios {
  play_in_window("--seed 1 --level 8", (edit window) => {
    expect_to_show(window.press("r\r"), ["2 of 4 faulty", "✗ 1 healthy taken"])
    screen = window.press("\trf")
    expect radio_lines(screen) == ["1 SEND BACK red", "2 RECALL red"]
    expect_to_show(screen, ["2 of 4 faulty", "✗ 1 healthy taken", "conditions 2 "])
    expect screen.contains("RECALL  everyone")
  })
}

test "f wins the last level backward, and takes no healthy robot on the way" with scenarios {
  play_in_window("--seed 1 --level 12", (edit window) => {
    for (keys, faulty) in [("cf", 4), ("rtf\t4f\twwf", 5), ("yyf", 9), ("df", 10)] {
      for key in keys.chars { expect window.press("{key}").contains("✗ 0 healthy taken") }
      expect window.screen().contains("✓ {faulty} of 10 faulty")
    }

    screen = window.screen()
    expect_to_show(screen, ["on par!", "conditions 7   par 7   best 7"])
    expect radio_lines(screen).first() == "1 RECALL carrying a drum"
    expect radio_lines(screen).last() == "6 RECALL carrying a crate"
  })
}

test "a list that both keys built comes back, and u retraces it" with scenarios {
  play_in_window("--seed 1 --level 8", (edit window) => {
    earlier = ["r", "\r\te", "f\t33", "\r"].map(keys => window.press(keys))
    won = window.press("f")
    expect radio_lines(won) == [
      "1 RECALL everyone",
      "2 SEND BACK empty-handed",
      "3 RECALL red",
      "4 SEND BACK outside aisle 3",
    ]
    expect_to_show(won, ["on par!", "conditions 3   par 3   best 3"])
    expect window.exit_code_after("q") == 0

    var again = Window.open("--seed 1")
    expect again.screen() == won

    // The header differs, since it now has a best.
    for screen in earlier.reversed() { expect again.press("u").lines()[1..] == screen.lines()[1..] }
  })
}

test "f can win a level, but only Enter carries on" with scenarios {
  play_in_window("--seed 1", (edit window) => {
    won = window.press("df")
    expect_to_show(won, ["on par!", "conditions 1   par 1   best 1"])
    expect window.press("f") == won
    expect window.press("\r").contains("Level 2:")
  })
}

test "f shows the top of a long list, and Enter its end" with scenarios {
  play_in_window("--seed 1", (edit window) => {
    screen = window.press("r\r".repeat(20) + "gf")
    expect radio_lines(screen)[..2] == ["1 RECALL green", "2 RECALL red"]
    expect screen.contains("conditions 21")
    expect radio_lines(window.press("b\r")).last() == "22 RECALL blue"
  })
}

test "f sends nothing from behind a dialog" with scenarios {
  play_in_window("--seed 1 --level 2", (edit window) => {
    screen = window.press("4w" + each("s", "?") + "f\x1b")
    expect_to_show(screen, ["No broadcasts yet.", "RECALL  in aisle 4, on wheels"])
  })
}

test "u brings back the list that x cleared, and then retraces it" with scenarios {
  play_in_window("--seed 1 --level 8", (edit window) => {
    screen = window.press("r\r\tef\t33\rxxnpu")
    expect radio_lines(screen)
      == ["1 SEND BACK empty-handed", "2 RECALL red", "3 SEND BACK outside aisle 3"]
    expect_to_show(screen, [
      "2 of 4 faulty", "✗ 0 healthy taken", "conditions 3 ", "RECALL  everyone",
    ])

    shorter = window.press("uu")
    expect radio_lines(shorter) == ["1 RECALL red"] and shorter.contains("SEND BACK  empty-handed")
    expect_to_show(window.press("uu"), ["No broadcasts yet.", "RECALL  red"])
  })
}

test "a list that u brought back is saved, and one that's still cleared isn't" with scenarios {
  play_in_window("--seed 1", (edit window) => {
    expect_to_show(window.press("d\rxg\ru"), ["No broadcasts yet.", "RECALL  green"])
    won = window.press("u")
    expect_to_show(won, ["on par!", "conditions 1   par 1   best 1"])
    expect radio_lines(won) == ["1 RECALL carrying a drum"]
    window.game.signal(:kill)

    var second = Window.open("--seed 1")
    expect second.screen() == won and second.exit_code_after("xq") == 0

    var third = Window.open("--seed 1")
    expect_to_show(third.press("u"), ["No broadcasts yet.", "best 1"])
  })
}

test "u brings back only the last list that x cleared, and only once" with scenarios {
  play_in_window("--seed 1", (edit window) => {
    expect radio_lines(window.press("r\rxg\rxu")) == ["1 RECALL green"]
    expect window.press("uu").contains("No broadcasts yet.")
  })
}

test "x shows the tip again, and the next h shows my last hint without counting it" with scenarios {
  play_in_window("--seed 1 --level 8", (edit window) => {
    second = window.press("hh")
    expect second.contains("Hint: step 2 of 2 is SEND BACK on treads, ?")
    expect window.press("x")
      .contains("New: Tab switches to SEND BACK. Recall too many, then return some.")
    expect window.press("h") == second and window.press("s").contains("2 hints")

    third = window.press("\rh")
    expect third.contains("on treads, blue\n") and window.press("s").contains("3 hints")
    expect window.press("\rxnp") == third
    expect window.exit_code_after("xq") == 0

    var again = Window.open("--seed 1")
    expect again.screen() == third
  })
}
