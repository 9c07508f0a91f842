// Saves that are removed, damaged or out of reach, and each way of leaving the game then.
import server/scenarios {
  main_host, move_clock, read_file, remove_file, run_command, set_disk_fault, write_file,
}
import ./helpers/machine { move_folder, on_machine, put_folder_back, put_folder_out_of_reach }
import ./helpers/window { Window, play_and_kill, play_and_quit, radio_lines, seed_after_opening }
import ./save_folder { first_save }

fn win_first_level() -> Window {
  var window = Window.open("--seed 1")
  expect window.press("d\r").contains("best 1")
  window
}

table Exit | status: Int {
  ctrl_c   | 130
  sigint   | 130
  sigterm  | 143
  sighup   | 129
  sigquit  | 131
}

fn Window.leave(self, exit: Exit) {
  match exit {
    :ctrl_c => @game.type_text("\x03")
    :sigint => @game.signal(:int)
    :sigterm => @game.signal(:term)
    :sighup => @game.signal(:hup)
    :sigquit => @game.signal(:quit)
  }

  expect @game.wait_for_exit(20s) == exit.status and not @game.terminal_output().contains("Quit?")
}

test "a save that's removed while I play comes back whole at the next change" with scenarios {
  on_machine(() => {
    var window = Window.open("--seed 1")
    won = window.press("d\r")
    remove_file(first_save)
    _ = window.press("n")
    expect play_and_kill("--seed 1 --level 1") == won
  })
}

test "Ctrl-C or a signal puts back a save that was removed" with scenarios {
  on_machine(() => {
    window = win_first_level()
    remove_file(first_save)
    window.leave(each(Exit.all))
    expect not window.has_reported_anything()
    expect run_command("--list").stdout == "seed 1: 1 of 12 won, 1 on par, at level 1 (latest)\n"
  })
}

test "q doesn't put back a removed save that never had a broadcast or a hint" with scenarios {
  on_machine(() => {
    var window = Window.open("--seed 1")
    _ = window.press("n")
    remove_file(first_save)
    expect window.exit_code_after("q") == 0 and not window.has_reported_anything()
    expect run_command("--list").stdout == "No saved games.\n"
  })
}

test "a save that's damaged while I play is left alone, and leaving says why" with scenarios {
  on_machine(() => {
    var window = Window.open("--seed 1")
    write_file(first_save, "damaged")
    expect window.press("d\r").contains("NOT SAVED")
    expect window.exit_code_after("\x03") == 130
    expect window.game.terminal_output().contains("wasn't saved: the save {first_save} is damaged")
    expect read_file(first_save) == "damaged"

    refusal = run_command("--seed 1")
    expect refusal.exit_code == 1 and refusal.stderr.lines().size == 1
    expect refusal.stderr.contains(first_save) and refusal.stderr.contains("--new")
  })
}

test "a save that's cut in half stops only its own seed, and stays as it is" with scenarios {
  on_machine(() => {
    _ = play_and_quit("--seed 2", "g\r")
    _ = play_and_quit("--seed 1", "d\r")
    whole = read_file(first_save) else panic("there's no save")
    half = whole.first_bytes(whole.size / 2)
    write_file(first_save, half)

    refusal = run_command("--seed 1", has_terminal: true)
    expect refusal.exit_code == 1 and refusal.stderr.contains(first_save)
    expect play_and_quit("--seed 2").contains("best 1")

    listed = run_command("--list")
    expect listed.stdout == "seed 2: 1 of 12 won, 1 on par, at level 1 (latest)\n"
    expect listed.exit_code == 1 and listed.stderr.contains(first_save)
    expect read_file(first_save) == half
  })
}

test "q notices a save that was damaged or removed after the last change" with scenarios {
  on_machine(() => {
    var window = Window.open("--seed 1")
    won = window.press("d\r")
    write_file(first_save, "damaged")
    question = window.press("q")
    expect question.contains("Quit?") and question.contains("NOT SAVED")
    expect read_file(first_save) == "damaged"

    remove_file(first_save)
    expect window.exit_code_after("q") == 0 and play_and_quit("--seed 1") == won
  })
}

test "Ctrl-C or a signal leaves a damaged save alone, and says so" with scenarios {
  on_machine(() => {
    window = win_first_level()
    write_file(first_save, "junk")
    window.leave(each(Exit.all))
    expect window.has_said_why() and read_file(first_save) == "junk"
  })
}

test "a damaged latest save stops a start with no options, but not --new" with scenarios {
  on_machine(() => {
    for seed in [2, 1] { _ = play_and_quit("--seed {seed}") }
    write_file(first_save, "")
    refusal = run_command("")
    expect refusal.exit_code == 1 and refusal.stderr.contains(first_save)
    expect seed_after_opening("--new") is not 1 | 2 and read_file(first_save) == ""
  })
}

test "with a file in the folder's place, I play on until there's a folder" with scenarios {
  on_machine(() => {
    write_file("state", "")
    var window = Window.open("--seed 1")
    screen = window.press("d\r")
    expect screen.contains("on par!") and screen.lines()[0].contains("NOT SAVED")
    expect window.press("q").contains("Quit?") and window.press("\x1b") == screen

    remove_file("state")
    main_host().edit_disk(disk => disk.folders["state"] = true)
    expect not window.press("n").contains("NOT SAVED") and window.exit_code_after("q") == 0

    var again = Window.open("")
    expect again.screen().contains("Level 2:")
    expect again.press("p").contains("conditions 1   par 1   best 1")
  })
}

test "q asks if the folder has gone out of reach, and tries again" with scenarios {
  on_machine(() => {
    var window = win_first_level()
    put_folder_out_of_reach()
    question = window.press("q")
    expect question.contains("Quit?") and question.lines()[0].contains("NOT SAVED")

    is_put_back = each(false, true)
    if is_put_back {
      _ = window.press("\x1b")
      put_folder_back()
    }

    expect window.exit_code_after("q") == 0 and window.has_said_why() == not is_put_back
  })
}

test "q says that the folder is out of reach, even with nothing to ask about" with scenarios {
  on_machine(() => {
    var window = Window.open("--seed 1")
    _ = window.press("n")
    put_folder_out_of_reach()
    expect window.exit_code_after("q") == 0 and window.has_said_why()
  })
}

test "q doesn't ask about an x that couldn't reach the save" with scenarios {
  on_machine(() => {
    var window = Window.open("--seed 1")
    _ = window.press("r\r")
    put_folder_out_of_reach()
    expect window.exit_code_after("xq") == 0 and window.has_said_why()
    put_folder_back()
    expect radio_lines(play_and_quit("--seed 1")) == ["1 RECALL red"]
  })
}

// Saves two levels' lists, and sets the clock back. Then sends green and blue in a window that
// can't reach the folder, and puts the folder back.
fn play_out_of_reach_an_hour_earlier() -> Window {
  _ = play_and_quit("--seed 1", "r\rn4w\rp")
  move_clock(-1h)
  put_folder_out_of_reach()
  var window = Window.open("--seed 1")
  expect window.press("g\rb\r").contains("NOT SAVED")
  put_folder_back()
  window
}

test "a start out of reach replaces the lists that it changed, whatever the clock" with scenarios {
  on_machine(() => {
    var window = play_out_of_reach_an_hour_earlier()
    if each(true, false) { expect not window.press("h").contains("NOT SAVED") }
    expect window.exit_code_after("q") == 0 and not window.has_said_why()

    var again = Window.open("--seed 1")
    expect radio_lines(again.screen()) == ["1 RECALL green", "2 RECALL blue"]
    second = again.press("n")
    expect radio_lines(second) == ["1 RECALL in aisle 4, on wheels"]
    expect second.contains("conditions 2   par 2   best 2")
  })
}

test "q asks about those lists if the folder is back, but the disk is full" with scenarios {
  on_machine(() => {
    var window = play_out_of_reach_an_hour_earlier()
    set_disk_fault(:full)
    expect window.press("q").contains("Quit?")
  })
}

test "a list that a start out of reach changed and emptied replaces the saved one" with scenarios {
  on_machine(() => {
    _ = play_and_quit("--seed 1", "d\r")
    put_folder_out_of_reach()
    var window = Window.open("--seed 1")
    _ = window.press("g\ru")
    put_folder_back()
    expect window.exit_code_after("q") == 0 and not window.has_reported_anything()

    screen = play_and_quit("--seed 1")
    expect screen.contains("No broadcasts yet.")
      and screen.contains("conditions 0   par 1   best 1")
  })
}

test "a start out of reach replaces saved lists only the first time that it saves" with scenarios {
  on_machine(() => {
    _ = play_and_quit("--seed 1", "r\r")
    put_folder_out_of_reach()
    var a = Window.open("--seed 1")
    expect a.press("g\r").contains("NOT SAVED")
    put_folder_back()
    expect not a.press("h").contains("NOT SAVED")

    var b = Window.open("--seed 1")
    expect radio_lines(b.screen()) == ["1 RECALL green"]
    expect b.exit_code_after("y\rq") == 0 and a.exit_code_after("hq") == 0

    var again = Window.open("--seed 1")
    expect radio_lines(again.screen()) == ["1 RECALL green", "2 RECALL yellow"]
    expect again.press("s").contains("2 hints")
  })
}

type Mishap =
  | nothing
  | save_removed
  | save_removed_on_a_full_disk
  | save_removed_on_a_slow_disk
  | save_damaged
  | save_replaced_by_an_older_one
  | folder_removed
  | folder_replaced_by_a_file

fn suffer(mishap: Mishap, older_save: Str) {
  match mishap {
    :nothing => {}
    :save_removed | :save_removed_on_a_full_disk | :save_removed_on_a_slow_disk =>
      remove_file(first_save)
    :save_damaged => write_file(first_save, "junk")
    :save_replaced_by_an_older_one => write_file(first_save, older_save)
    :folder_removed => move_folder("state/recall", "state/away")
    :folder_replaced_by_a_file => put_folder_out_of_reach()
  }

  if mishap is :save_removed_on_a_full_disk { set_disk_fault(:full) }
  if mishap is :save_removed_on_a_slow_disk { set_disk_fault(:slow(3s)) }
}

test "however I leave, and whatever befell the save, I come back or am told why not"
    with scenarios {
  set_time_limit(120s)
  on_machine(() => {
    var window = Window.open("--seed 1")
    older_save = read_file(first_save) else panic("there's no save")

    // Just a broadcast, just a best, or just a hint.
    (keys, is_worth_asking) = each(("r\r", true), ("d\rx", true), ("h", false))
    last_seen = window.press(keys)
    mishap = each(Mishap.all)
    suffer(mishap, older_save)

    is_lost = mishap is :save_removed_on_a_full_disk | :save_damaged | :folder_replaced_by_a_file
    if each(false, true) {
      window.leave(each(Exit.ctrl_c, Exit.sigterm, Exit.sighup))
    } else {
      if is_lost and is_worth_asking { expect window.press("q").contains("Quit?") }
      window.game.type_text("q")
      expect window.game.wait_for_exit(20s) == 0
    }

    expect window.has_said_why() == is_lost
    set_disk_fault(:ok)
    if not is_lost { expect play_and_quit("--seed 1") == last_seen }
  })
}
