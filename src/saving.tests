// These tests leave the real main and come back to it, on a simulated machine.
import server/scenarios {
  main_host, read_file, remove_file, run_command, set_disk_fault, write_file,
}
import ./window { Window, on_machine }

const first_save = "state/recall/seed-1.json"

fn files() -> Map<Text, List<u8>> { main_host().edit_disk(disk => copy disk.files) }

// Types the keys into a new window, kills it, and returns what it last showed.
fn play_and_kill(arguments: Str, keys: Str = "") -> Text {
  var window = Window.open(arguments)
  screen = window.press(keys)
  window.game.signal(:kill)
  screen
}

test "a seed resumes where it was left, without its filter or its dialog" with scenarios {
  on_machine(() => {
    left = play_and_kill("--seed 1", "d\r\rh4\r")
    expect play_and_kill("--seed 1") == left and left.contains("1 RECALL in aisle 4")
    _ = play_and_kill("--seed 1", "w?")
    expect play_and_kill("--seed 1") == left
    expect play_and_kill("--seed 1 --level 1").contains("conditions 1   par 1   best 1")
    expect play_and_kill("--seed 1").contains("Level 1:")
    expect play_and_kill("--seed 2").contains("conditions 0   par 1\n")
  })
}

test "--no-save neither reads a save nor writes one" with scenarios {
  on_machine(() => {
    write_file(first_save, "damaged")
    before = files()
    screen = play_and_kill("--no-save " + each("--seed 1", "--seed 2", ""), "h\r")
    expect screen.contains("1 RECALL everyone") and not screen.contains("NOT SAVED")
    expect files() == before
  })
}

test "on a full disk the header warns, until a change catches up on everything" with scenarios {
  on_machine(() => {
    var window = Window.open("--seed 1")
    set_disk_fault(:full)
    expect not window.press("d").contains("NOT SAVED")
    expect window.press("\rnh4\r").lines()[0].contains("NOT SAVED")
    set_disk_fault(:ok)
    expect window.press("w").contains("NOT SAVED")
    expect not window.press(each("h", "\r", "u", "x", "n")).contains("NOT SAVED")
    expect window.exit_code_after("\x03") == 130
    expect not window.game.terminal_output().contains("wasn't saved")

    expect play_and_kill("--seed 1 --level 1").contains("conditions 1   par 1   best 1")
    expect play_and_kill("--seed 1 --level 2").contains("Hint: step 1 of 1")
  })
}

test "a save that's damaged while I play is left alone, and leaving says why" with scenarios {
  on_machine(() => {
    var window = Window.open("--seed 1")
    write_file(first_save, "damaged")
    expect window.press("d\r").contains("NOT SAVED")
    expect window.exit_code_after("\x03") == 130
    expect window.game.terminal_output().contains("wasn't saved: the save {first_save} is damaged")
    expect read_file(first_save) == "damaged"

    refusal = run_command("--seed 1")
    expect refusal.exit_code == 1 and refusal.stderr.lines().size == 1
    expect refusal.stderr.contains(first_save) and refusal.stderr.contains("--new")
  })
}

test "a save that's removed while I play comes back whole at the next change" with scenarios {
  on_machine(() => {
    var window = Window.open("--seed 1")
    won = window.press("d\r")
    remove_file(first_save)
    _ = window.press("n")
    expect play_and_kill("--seed 1 --level 1") == won
  })
}
