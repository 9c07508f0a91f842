// These tests run the real main in a simulated window, which they type into, resize and look at.
import server/scenarios
import ./helpers/window { Window, expect_to_show, play_in_window, radio_lines }

test "x shows the tip again, and the next h shows my last hint without counting it" with scenarios {
  play_in_window("--seed 1 --level 8", (edit window) => {
    second = window.press("hh")
    expect second.contains("Hint: step 2 of 2 is SEND BACK on treads, ?")
    expect window.press("x")
      .contains("New: Tab switches to SEND BACK. Recall too many, then return some.")
    expect window.press("h") == second and window.press("s").contains("2 hints")

    third = window.press("\rh")
    expect third.contains("on treads, blue\n") and window.press("s").contains("3 hints")
    expect window.press("\rxnp") == third
    expect window.exit_code_after("xq") == 0

    var again = Window.open("--seed 1")
    expect again.screen() == third
  })
}
