// These tests leave the real main and come back to it, on a simulated machine.
import sim
import server/scenarios {
  main_host, read_file, remove_file, run_command, set_disk_fault, write_file,
}
import ./helpers/machine { files, on_machine }
import ./helpers/window { Window, play_and_kill, play_and_quit }
import ./save_folder { first_save }

test "a seed resumes where it was left, without its filter or its dialog" with scenarios {
  on_machine(() => {
    left = play_and_kill("--seed 1", "d\r\rh4\r")
    expect play_and_kill("--seed 1") == left and left.contains("1 RECALL in aisle 4")
    _ = play_and_kill("--seed 1", "w?")
    expect play_and_kill("--seed 1") == left
    expect play_and_kill("--seed 1 --level 1").contains("conditions 1   par 1   best 1")
    expect play_and_kill("--seed 1").contains("Level 1:")
    expect play_and_kill("--seed 2").contains("conditions 0   par 1\n")
  })
}

test "a save that's damaged while I play is left alone, and leaving says why" with scenarios {
  on_machine(() => {
    var window = Window.open("--seed 1")
    write_file(first_save, "damaged")
    expect window.press("d\r").contains("NOT SAVED")
    expect window.exit_code_after("\x03") == 130
    expect window.game.terminal_output().contains("wasn't saved: the save {first_save} is damaged")
    expect read_file(first_save) == "damaged"

    refusal = run_command("--seed 1")
    expect refusal.exit_code == 1 and refusal.stderr.lines().size == 1
    expect refusal.stderr.contains(first_save) and refusal.stderr.contains("--new")
  })
}

test "a save that's removed while I play comes back whole at the next change" with scenarios {
  on_machine(() => {
    var window = Window.open("--seed 1")
    won = window.press("d\r")
    remove_file(first_save)
    _ = window.press("n")
    expect play_and_kill("--seed 1 --level 1") == won
  })
}

test "a worse win after coming back leaves the best alone" with scenarios {
  on_machine(() => {
    _ = play_and_quit("--seed 1 --level 2", "4w\rx")
    var window = Window.open("--seed 1")
    expect window.screen().contains("Level 2:")
    expect window.screen().contains("conditions 0   par 2   best 2")
    expect window.exit_code_after("4wbb\rq") == 0
    expect play_and_quit("--seed 1").contains("conditions 3   par 2   best 2")
  })
}

test "two windows on a seed keep the lower best and the last broadcasts" with scenarios {
  on_machine(() => {
    var a = Window.open("--seed 1 --level 2"), b = Window.open("--seed 1 --level 2")
    _ = a.press("4w\rpd\r")
    expect b.exit_code_after("4wbb\rpq") == 0
    expect a.exit_code_after("q") == 0

    var window = Window.open("--seed 1 --level 2")
    expect window.screen().contains("conditions 3   par 2   best 2")
    expect window.press("p").contains("conditions 1   par 1   best 1")
  })
}

test "q that catches up doesn't replace broadcasts that were changed later" with scenarios {
  on_machine(() => {
    var a = Window.open("--seed 1"), b = Window.open("--seed 1")
    set_disk_fault(:full)
    expect a.press("d\r").contains("NOT SAVED")
    set_disk_fault(:ok)
    _ = b.press("y\r")
    expect a.exit_code_after("q") == 0
    screen = play_and_quit("--seed 1")
    expect screen.contains("1 RECALL yellow") and screen.contains("best 1")
  })
}

test "q notices a save that was damaged or removed after the last change" with scenarios {
  on_machine(() => {
    var window = Window.open("--seed 1")
    won = window.press("d\r")
    write_file(first_save, "damaged")
    question = window.press("q")
    expect question.contains("Quit?") and question.contains("NOT SAVED")
    expect read_file(first_save) == "damaged"

    remove_file(first_save)
    expect window.exit_code_after("q") == 0 and play_and_quit("--seed 1") == won
  })
}

test "a start with no options resumes the level, the broadcasts and the hints" with scenarios {
  on_machine(() => {
    expect Window.open("--seed 1").exit_code_after("d\r\rh4\rwq") == 0
    var window = Window.open("")
    screen = window.screen()
    expect screen.contains("Level 2:") and screen.contains("conditions 1   par 2\n")
    expect screen.contains("1 RECALL in aisle 4") and screen.contains("RECALL  everyone")
    expect screen.contains("Hint: step 1 of 1 is RECALL in aisle 4, ?")
    expect window.press("h").contains("in aisle 4, on wheels\n")

    scores = window.press("s")
    expect scores.contains("Scores for seed 1 ") and scores.contains("First call          1     1")
    expect scores.contains("Narrow it down      2     -       2 hints")
  })
}

test "a game that's killed comes back, and u takes its broadcasts back" with scenarios {
  on_machine(() => {
    left = play_and_kill("--seed 1 --level 8", "\r\te\r")
    expect left.contains("1 RECALL everyone") and left.contains("2 SEND BACK")
    expect left.contains("3 of 4 faulty") and left.contains("10 healthy taken")

    var window = Window.open("")
    expect window.screen() == left
    screen = window.press("u")
    expect screen.contains("SEND BACK  empty-handed")
    expect screen.contains("4 of 4 faulty") and screen.contains("16 healthy taken")
    expect window.exit_code_after("\x03") == 130

    last = play_and_quit("")
    expect last.contains("1 RECALL everyone") and not last.contains("2 SEND BACK")
  })
}

test "with a file in the folder's place, I play on until there's a folder" with scenarios {
  on_machine(() => {
    write_file("state", "")
    var window = Window.open("--seed 1")
    screen = window.press("d\r")
    expect screen.contains("on par!") and screen.lines()[0].contains("NOT SAVED")
    expect window.press("q").contains("Quit?") and window.press("\x1b") == screen

    remove_file("state")
    main_host().edit_disk(disk => disk.folders["state"] = true)
    expect not window.press("n").contains("NOT SAVED") and window.exit_code_after("q") == 0

    var again = Window.open("")
    expect again.screen().contains("Level 2:")
    expect again.press("p").contains("conditions 1   par 1   best 1")
  })
}

test "a save that's cut in half stops only its own seed, and stays as it is" with scenarios {
  on_machine(() => {
    _ = play_and_quit("--seed 2", "g\r")
    _ = play_and_quit("--seed 1", "d\r")
    whole = read_file(first_save) else panic("there's no save")
    half = whole.first_bytes(whole.size / 2)
    write_file(first_save, half)

    refusal = run_command("--seed 1", has_terminal: true)
    expect refusal.exit_code == 1 and refusal.stderr.contains(first_save)
    expect play_and_quit("--seed 2").contains("best 1")

    listed = run_command("--list")
    expect listed.stdout == "seed 2: 1 of 12 won, 1 on par, at level 1 (latest)\n"
    expect listed.exit_code == 1 and listed.stderr.contains(first_save)
    expect read_file(first_save) == half
  })
}

// Wins level 2 with three conditions.
const first_win = "4wbb\r"

test "whatever fails, I come back to what I last saw, or to a later change" with scenarios {
  set_time_limit(120s)
  on_machine(() => {
    changes: List<Text> = ["x", "h", "4w\r"]
    var unsaved = Window.open("--seed 1 --level 2 --no-save")
    screens = [unsaved.press(first_win)] + changes.map(keys => unsaved.press(keys))
    _ = play_and_quit("--seed 1 --level 2", first_win)

    var last_seen = 0
    simulate(() => {
      var window = Window.start("")
      for at, keys in changes {
        _ = window.exit_code_after(keys)
        screen = window.last_drawn()
        if screen.contains("NOT SAVED") { continue }

        // The game may have been killed or held up, or have dropped the key at an injected panic.
        if screen != screens[at + 1] { break }
        last_seen = at + 1
      }

      if not Sim.is_varied() { expect last_seen == changes.size }
      window.game.signal(:kill)
    })

    expect screens[last_seen..].has(play_and_kill(""))
  })
}

test "whatever fails as two windows save at once, no best that was shown is lost" with scenarios {
  set_time_limit(120s)
  on_machine(() => {
    _ = play_and_quit("--seed 1 --level 2", first_win + "x")
    var a = Window.open("--seed 1 --level 2"), b = Window.open("--seed 1 --level 1")
    simulate(() => {
      a.game.type_text("4w\r")
      _ = b.exit_code_after("d\r")
      for window in [a, b] { window.game.signal(:kill) }
    })

    second = play_and_kill("--seed 1 --level 2")
    expect second.contains("best 2") or second.contains("best 3")
    first = play_and_kill("--seed 1 --level 1")
    for (shown, resumed) in [(a.last_drawn(), second), (b.last_drawn(), first)] {
      if shown.contains("on par!") and not shown.contains("NOT SAVED") { expect resumed == shown }
    }
  })
}

test "a window that saves in the middle of another's save loses nothing of either" with scenarios {
  set_time_limit(120s)
  on_machine(() => {
    var a = Window.open("--seed 1 --level 2"), b = Window.open("--seed 1 --level 1")
    (first, second) = (a.game, b.game)
    operation = each(1..=40)
    (_, interruption) = sim.pause_at_file_operation(
      operation,
      1s,
      () => {
        first.type_text("4w\r")
        first.wait_for_exit(3s)
      },
      _ => {
        second.type_text("d\r")
        second.wait_for_exit(2s)
      },
    )

    if operation == 40 { expect interruption is none }  // So no operation was left out.
    if interruption is none { _ = b.press("d\r") }
    expect play_and_kill("--seed 1 --level 2") == a.screen() and a.screen().contains("best 2")
    expect play_and_kill("--seed 1 --level 1") == b.screen() and b.screen().contains("best 1")
  })
}
