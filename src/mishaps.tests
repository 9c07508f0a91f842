// These tests play the real main while the saves are taken away from it, or the clock is changed.
import io
import server/scenarios {
  main_host, move_clock, read_file, remove_file, run_command, set_disk_fault, write_file,
}
import ./saving { first_save, play_and_quit }
import ./window { Window, on_machine, radio_lines }

// Moves the folder of saves away, and puts an ordinary file in its place.
fn put_folder_out_of_reach() {
  main_host().run_function(() => io.rename("state/recall", "state/away") catch e { panic("{e}") })
  write_file("state/recall", "")
}

fn put_folder_back() {
  remove_file("state/recall")
  main_host().run_function(() => io.rename("state/away", "state/recall") catch e { panic("{e}") })
}

// Saves two levels' lists, and sets the clock back. Then sends green and blue in a window that
// can't reach the folder, and puts the folder back.
fn play_out_of_reach_an_hour_earlier() -> Window {
  _ = play_and_quit("--seed 1", "r\rn4w\rp")
  move_clock(-1h)
  put_folder_out_of_reach()
  var window = Window.open("--seed 1")
  expect window.press("g\rb\r").contains("NOT SAVED")
  put_folder_back()
  window
}

test "a start out of reach replaces the lists that it changed, whatever the clock" with scenarios {
  on_machine(() => {
    var window = play_out_of_reach_an_hour_earlier()
    if each(true, false) { expect not window.press("h").contains("NOT SAVED") }
    expect window.exit_code_after("q") == 0 and not window.has_said_why()

    var again = Window.open("--seed 1")
    expect radio_lines(again.screen()) == ["1 RECALL green", "2 RECALL blue"]
    second = again.press("n")
    expect radio_lines(second) == ["1 RECALL in aisle 4, on wheels"]
    expect second.contains("conditions 2   par 2   best 2")
  })
}

test "q asks about those lists if the folder is back, but the disk is full" with scenarios {
  on_machine(() => {
    var window = play_out_of_reach_an_hour_earlier()
    set_disk_fault(:full)
    expect window.press("q").contains("Quit?")
  })
}

table Exit | status: Int {
  ctrl_c   | 130
  sigint   | 130
  sigterm  | 143
  sighup   | 129
  sigquit  | 131
}

fn Window.leave(self, exit: Exit) {
  match exit {
    :ctrl_c => @game.type_text("\x03")
    :sigint => @game.signal(:int)
    :sigterm => @game.signal(:term)
    :sighup => @game.signal(:hup)
    :sigquit => @game.signal(:quit)
  }

  expect @game.wait_for_exit(20s) == exit.status and not @game.terminal_output().contains("Quit?")
}

fn win_first_level() -> Window {
  var window = Window.open("--seed 1")
  expect window.press("d\r").contains("best 1")
  window
}

test "Ctrl-C or a signal puts back a save that was removed" with scenarios {
  on_machine(() => {
    window = win_first_level()
    remove_file(first_save)
    window.leave(each(Exit.all))
    expect not window.game.terminal_output().contains("recall:")
    expect run_command("--list").stdout == "seed 1: 1 of 12 won, 1 on par, at level 1 (latest)\n"
  })
}

test "Ctrl-C or a signal leaves a damaged save alone, and says so" with scenarios {
  on_machine(() => {
    window = win_first_level()
    write_file(first_save, "junk")
    window.leave(each(Exit.all))
    expect window.has_said_why() and read_file(first_save) == "junk"
  })
}

test "q asks if the folder has gone out of reach, and tries again" with scenarios {
  on_machine(() => {
    var window = win_first_level()
    put_folder_out_of_reach()
    question = window.press("q")
    expect question.contains("Quit?") and question.lines()[0].contains("NOT SAVED")

    is_put_back = each(false, true)
    if is_put_back {
      _ = window.press("\x1b")
      put_folder_back()
    }

    expect window.exit_code_after("q") == 0 and window.has_said_why() == not is_put_back
  })
}
