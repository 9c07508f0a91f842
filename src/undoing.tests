// Taking broadcasts back by u, and clearing them all by x.
import server/scenarios
import ./helpers/headless { screen_after }
import ./helpers/window { Window, expect_to_show, play_in_window, radio_lines }

test "u takes a broadcast back to be changed, and x starts again" {
  expect screen_after("ny\r\t3\ru") == screen_after("ny\r\t3")
  expect screen_after("ny\r\t4\ru").contains("conditions 1   par 2   best 2")
  expect screen_after("yu") == screen_after("y")
  expect screen_after("y\rb\rcx") == screen_after("")
}

test "a list that both keys built comes back, and u retraces it" with scenarios {
  play_in_window("--seed 1 --level 8", (edit window) => {
    earlier = ["r", "\r\te", "f\t33", "\r"].map(keys => window.press(keys))
    won = window.press("f")
    expect radio_lines(won) == [
      "1 RECALL everyone",
      "2 SEND BACK empty-handed",
      "3 RECALL red",
      "4 SEND BACK outside aisle 3",
    ]
    expect_to_show(won, ["on par!", "conditions 3   par 3   best 3"])
    expect window.exit_code_after("q") == 0

    var again = Window.open("--seed 1")
    expect again.screen() == won

    // The header differs, since it now has a best.
    for screen in earlier.reversed() { expect again.press("u").lines()[1..] == screen.lines()[1..] }
  })
}

test "u brings back the list that x cleared, and then retraces it" with scenarios {
  play_in_window("--seed 1 --level 8", (edit window) => {
    screen = window.press("r\r\tef\t33\rxxnpu")
    expect radio_lines(screen)
      == ["1 SEND BACK empty-handed", "2 RECALL red", "3 SEND BACK outside aisle 3"]
    expect_to_show(screen, [
      "2 of 4 faulty", "✗ 0 healthy taken", "conditions 3 ", "RECALL  everyone",
    ])

    shorter = window.press("uu")
    expect radio_lines(shorter) == ["1 RECALL red"] and shorter.contains("SEND BACK  empty-handed")
    expect_to_show(window.press("uu"), ["No broadcasts yet.", "RECALL  red"])
  })
}

test "a list that u brought back is saved, and one that's still cleared isn't" with scenarios {
  play_in_window("--seed 1", (edit window) => {
    expect_to_show(window.press("d\rxg\ru"), ["No broadcasts yet.", "RECALL  green"])
    won = window.press("u")
    expect_to_show(won, ["on par!", "conditions 1   par 1   best 1"])
    expect radio_lines(won) == ["1 RECALL carrying a drum"]
    window.game.signal(:kill)

    var second = Window.open("--seed 1")
    expect second.screen() == won and second.exit_code_after("xq") == 0

    var third = Window.open("--seed 1")
    expect_to_show(third.press("u"), ["No broadcasts yet.", "best 1"])
  })
}

test "u brings back only the last list that x cleared, and only once" with scenarios {
  play_in_window("--seed 1", (edit window) => {
    expect radio_lines(window.press("r\rxg\rxu")) == ["1 RECALL green"]
    expect window.press("uu").contains("No broadcasts yet.")
  })
}

test "each level remembers its own cleared list" with scenarios {
  play_in_window("--seed 1", (edit window) => {
    expect radio_lines(window.press("r\rxng\rxpu")) == ["1 RECALL red"]
    expect radio_lines(window.press("nu")) == ["1 RECALL green"]
    expect_to_show(window.press("nu"), ["Level 3:", "No broadcasts yet."])
  })
}
