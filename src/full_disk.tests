// Playing on, and quitting, while the save can be read but not written.
import server/scenarios { set_disk_fault }
import ./helpers/machine { files, on_machine }
import ./helpers/window { Window, play_and_kill, play_and_quit }

test "on a full disk the header warns, until a change catches up on everything" with scenarios {
  on_machine(() => {
    var window = Window.open("--seed 1")
    set_disk_fault(:full)
    expect not window.press("d").contains("NOT SAVED")
    expect window.press("\rnh4\r").lines()[0].contains("NOT SAVED")
    set_disk_fault(:ok)
    expect window.press("w").contains("NOT SAVED")
    expect not window.press(each("h", "\r", "u", "x", "n")).contains("NOT SAVED")
    expect window.exit_code_after("\x03") == 130
    expect not window.game.terminal_output().contains("wasn't saved")

    expect play_and_kill("--seed 1 --level 1").contains("conditions 1   par 1   best 1")
    expect play_and_kill("--seed 1 --level 2").contains("Hint: step 1 of 1")
  })
}

test "while saving fails, q asks only if a broadcast or a best would be lost" with scenarios {
  (keys, asks) = each(
    ("h", false),
    ("n", false),
    ("u", false),
    ("x", false),
    ("y\ru", false),
    ("pu\r", false),  // wins the first level again, as it's saved
    ("\r", true),
    ("uw\r", true),
    ("x4w\rx", true),  // only a best
  )

  on_machine(() => {
    var window = Window.open("--seed 1")
    _ = window.press("d\r\r4\r")
    set_disk_fault(:full)
    expect window.press(keys).contains("NOT SAVED")
    if each(false, true) { _ = window.resize(40, 6) }
    if asks { expect window.press("q").contains("Quit?") }
    expect window.exit_code_after("q") == 0 and window.has_said_why()
  })
}

test "while saving fails, q asks about an f, but not about undoing one" with scenarios {
  (keys, asks) = each(
    ("u", false),
    ("uu", false),
    ("uuu", false),
    ("uf", false),  // puts it back as it's saved
    ("yfu", false),
    ("yf", true),
    ("u\r", true),  // moves it to the bottom
    ("uuf", true),
  )

  on_machine(() => {
    var window = Window.open("--seed 1")
    _ = window.press("r\rg\rbf")
    set_disk_fault(:full)
    expect window.press(keys).contains("NOT SAVED")
    if asks { expect window.press("q").contains("Quit?") }
    expect window.exit_code_after("q") == 0 and window.has_said_why()
  })
}

test "q tries to save again, whether it has asked yet or not" with scenarios {
  on_machine(() => {
    var window = Window.open("--seed 1")
    set_disk_fault(:full)
    _ = window.press("d\r" + each("", "q"))
    set_disk_fault(:ok)
    expect window.exit_code_after("q") == 0 and not window.has_said_why()
    expect play_and_quit("--seed 1").contains("best 1")
  })
}

test "q with everything saved writes nothing" with scenarios {
  on_machine(() => {
    var window = Window.open("--seed 1")
    _ = window.press("d\r")
    _ = play_and_quit("--seed 1", "xnn")
    before = files()
    set_disk_fault(each(:ok, :full), optional: true)
    expect window.exit_code_after("q") == 0 and not window.has_said_why() and files() == before
  })
}
