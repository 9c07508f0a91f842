import server/scenarios { CommandResult, main_host, run_command, write_file }
import ./helpers/machine { files, on_machine }
import ./helpers/window { play_and_quit, seed_after_opening }
import ./save_folder { first_save }

test "--list has a line for each seed, and --level and --new choose among them" with scenarios {
  on_machine(() => {
    expect run_command("--list") == CommandResult { stdout: "No saved games.\n" }
    expect main_host().edit_disk(disk => not disk.is_folder("state"))

    _ = play_and_quit("--seed 2", "g\r")
    _ = play_and_quit("--seed 1", "d\r\r4wbb\r")
    before = files()
    stdout = "seed 1: 2 of 12 won, 1 on par, at level 2 (latest)\n"
      + "seed 2: 1 of 12 won, 1 on par, at level 1\n"
    expect run_command("--list") == CommandResult { stdout } and files() == before

    screen = play_and_quit("--level 3", "s")
    expect screen.contains("Level 3:") and screen.contains("Scores for seed 1 ")
    expect play_and_quit("--new").contains("Level 1:")
    third = seed_after_opening("")
    expect run_command("--list").stdout.lines() == [
      "seed 1: 2 of 12 won, 1 on par, at level 3",
      "seed 2: 1 of 12 won, 1 on par, at level 1",
      "seed {third}: 0 of 12 won, 0 on par, at level 1 (latest)",
    ]
  })
}

test "--list doesn't say that there are no saves if it can't read them" with scenarios {
  on_machine(() => {
    write_file(first_save, "")
    if each(false, true) {
      main_host().edit_disk(disk => disk.denied = ["state/recall"])
    }

    listed = run_command("--list")
    expect listed.exit_code == 1 and listed.stdout == "" and listed.stderr.contains("state/recall")
  })
}
