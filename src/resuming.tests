// Leaving the real main, by q or by a kill, and coming back to the game.
import sim
import server/scenarios
import ./helpers/machine { on_machine }
import ./helpers/samples { win_over_par }
import ./helpers/window { Window, play_and_kill, play_and_quit }

test "a seed resumes where it was left, without its filter or its dialog" with scenarios {
  on_machine(() => {
    left = play_and_kill("--seed 1", "d\r\rh4\r")
    expect play_and_kill("--seed 1") == left and left.contains("1 RECALL in aisle 4")
    _ = play_and_kill("--seed 1", "w?")
    expect play_and_kill("--seed 1") == left
    expect play_and_kill("--seed 1 --level 1").contains("conditions 1   par 1   best 1")
    expect play_and_kill("--seed 1").contains("Level 1:")
    expect play_and_kill("--seed 2").contains("conditions 0   par 1\n")
  })
}

test "a worse win after coming back leaves the best alone" with scenarios {
  on_machine(() => {
    _ = play_and_quit("--seed 1 --level 2", "4w\rx")
    var window = Window.open("--seed 1")
    expect window.screen().contains("Level 2:")
    expect window.screen().contains("conditions 0   par 2   best 2")
    expect window.exit_code_after("4wbb\rq") == 0
    expect play_and_quit("--seed 1").contains("conditions 3   par 2   best 2")
  })
}

test "a start with no options resumes the level, the broadcasts and the hints" with scenarios {
  on_machine(() => {
    expect Window.open("--seed 1").exit_code_after("d\r\rh4\rwq") == 0
    var window = Window.open("")
    screen = window.screen()
    expect screen.contains("Level 2:") and screen.contains("conditions 1   par 2\n")
    expect screen.contains("1 RECALL in aisle 4") and screen.contains("RECALL  everyone")
    expect screen.contains("Hint: step 1 of 1 is RECALL in aisle 4, ?")
    expect window.press("h").contains("in aisle 4, on wheels\n")

    scores = window.press("s")
    expect scores.contains("Scores for seed 1 ") and scores.contains("First call          1     1")
    expect scores.contains("Narrow it down      2     -       2 hints")
  })
}

test "a game that's killed comes back, and u takes its broadcasts back" with scenarios {
  on_machine(() => {
    left = play_and_kill("--seed 1 --level 8", "\r\te\r")
    expect left.contains("1 RECALL everyone") and left.contains("2 SEND BACK")
    expect left.contains("3 of 4 faulty") and left.contains("10 healthy taken")

    var window = Window.open("")
    expect window.screen() == left
    screen = window.press("u")
    expect screen.contains("SEND BACK  empty-handed")
    expect screen.contains("4 of 4 faulty") and screen.contains("16 healthy taken")
    expect window.exit_code_after("\x03") == 130

    last = play_and_quit("")
    expect last.contains("1 RECALL everyone") and not last.contains("2 SEND BACK")
  })
}

test "whatever fails, I come back to what I last saw, or to a later change" with scenarios {
  set_time_limit(120s)
  on_machine(() => {
    changes: List<Text> = ["x", "h", "4w\r"]
    var unsaved = Window.open("--seed 1 --level 2 --no-save")
    screens = [unsaved.press(win_over_par)] + changes.map(keys => unsaved.press(keys))
    _ = play_and_quit("--seed 1 --level 2", win_over_par)

    var last_seen = 0
    simulate(() => {
      var window = Window.start("")
      for at, keys in changes {
        _ = window.exit_code_after(keys)
        screen = window.last_drawn()
        if screen.contains("NOT SAVED") { continue }

        // The game may have been killed or held up, or have dropped the key at an injected panic.
        if screen != screens[at + 1] { break }
        last_seen = at + 1
      }

      if not Sim.is_varied() { expect last_seen == changes.size }
      window.game.signal(:kill)
    })

    expect screens[last_seen..].has(play_and_kill(""))
  })
}
