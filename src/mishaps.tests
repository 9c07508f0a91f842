// These tests play the real main while the saves are taken away from it, or the clock is changed.
import io
import server/scenarios { main_host, move_clock, remove_file, set_disk_fault, write_file }
import ./saving { play_and_quit }
import ./window { Window, on_machine, radio_lines }

// Moves the folder of saves away, and puts an ordinary file in its place.
fn put_folder_out_of_reach() {
  main_host().run_function(() => io.rename("state/recall", "state/away") catch e { panic("{e}") })
  write_file("state/recall", "")
}

fn put_folder_back() {
  remove_file("state/recall")
  main_host().run_function(() => io.rename("state/away", "state/recall") catch e { panic("{e}") })
}

// Saves two levels' lists, and sets the clock back. Then sends green and blue in a window that
// can't reach the folder, and puts the folder back.
fn play_out_of_reach_an_hour_earlier() -> Window {
  _ = play_and_quit("--seed 1", "r\rn4w\rp")
  move_clock(-1h)
  put_folder_out_of_reach()
  var window = Window.open("--seed 1")
  expect window.press("g\rb\r").contains("NOT SAVED")
  put_folder_back()
  window
}

test "a start out of reach replaces the lists that it changed, whatever the clock" with scenarios {
  on_machine(() => {
    var window = play_out_of_reach_an_hour_earlier()
    if each(true, false) { expect not window.press("h").contains("NOT SAVED") }
    expect window.exit_code_after("q") == 0 and not window.has_said_why()

    var again = Window.open("--seed 1")
    expect radio_lines(again.screen()) == ["1 RECALL green", "2 RECALL blue"]
    second = again.press("n")
    expect radio_lines(second) == ["1 RECALL in aisle 4, on wheels"]
    expect second.contains("conditions 2   par 2   best 2")
  })
}

test "q asks about those lists if the folder is back, but the disk is full" with scenarios {
  on_machine(() => {
    var window = play_out_of_reach_an_hour_earlier()
    set_disk_fault(:full)
    expect window.press("q").contains("Quit?")
  })
}
