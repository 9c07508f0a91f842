// Which game a start opens, with each option or none.
import server/scenarios { remove_file, run_command, write_file }
import ./helpers/machine { files, on_machine }
import ./helpers/window { Window, play_and_kill, play_and_quit, seed_after_opening }
import ./save_folder { first_save }

test "the latest seed is the one last opened or changed, and not the last to quit" with scenarios {
  on_machine(() => {
    first = seed_after_opening("")
    expect seed_after_opening("") == first and seed_after_opening("--no-save") != first

    var a = Window.open("--seed 1"), b = Window.open("--seed 2")
    _ = a.press("y")
    expect seed_after_opening("") == 2
    _ = a.press(each("\r", "h", "n"))
    expect b.exit_code_after("q") == 0 and seed_after_opening("") == 1
  })
}

test "removing a save forgets its seed, and losing the recent list forgets none" with scenarios {
  on_machine(() => {
    for seed in [3, 2, 1] { _ = play_and_quit("--seed {seed}", "h") }
    remove_file(first_save)
    if each(false, true) { write_file("state/recall/recent.json", "[3,") }
    expect seed_after_opening("") == 2 and not play_and_quit("--seed 1").contains("Hint")
  })
}

test "--no-save neither reads a save nor writes one" with scenarios {
  on_machine(() => {
    write_file(first_save, "damaged")
    before = files()
    screen = play_and_kill("--no-save " + each("--seed 1", "--seed 2", ""), "h\r")
    expect screen.contains("1 RECALL everyone") and not screen.contains("NOT SAVED")
    expect files() == before
  })
}

test "--no-save shows no saved best, asks before quitting and changes nothing" with scenarios {
  on_machine(() => {
    _ = play_and_quit("--seed 1", "d\r")
    before = files()
    var window = Window.open("--seed 1 --no-save")
    expect window.screen().lines()[0].words().list().join(" ")
      == "Level 1: First call conditions 0 par 1"
    expect window.press("n4w\rq").contains("Quit?")
    expect window.exit_code_after("q") == 0 and files() == before
  })
}

test "options that don't go together are refused" with scenarios {
  on_machine(() => {
    for arguments in [
      "--new --seed 1",
      "--new --seed 1 --no-save",
      "--list --seed 1",
      "--list --level 1",
      "--list --new",
      "--no-save --list",
    ] {
      refusal = run_command(arguments, has_terminal: true)
      expect refusal.exit_code == 2 and refusal.stderr.contains("can't be used with")
    }

    expect files().is_empty()
  })
}

test "--help and the help explain saving, and the help leaves the warning in sight" with scenarios {
  on_machine(() => {
    usage = run_command("--help").stdout
    for words in ["is saved", "$XDG_STATE_HOME/recall", "--new", "--no-save", "--list"] {
      expect usage.contains(words)
    }

    write_file("state", "")
    screen = play_and_kill("", "?")
    expect screen.contains("each change is saved") and screen.contains("escape back")
    expect screen.lines()[0].contains("NOT SAVED")
  })
}
