import server/scenarios
import ./app { App }
import ./campaign { recipes }
import ./generator { generate_levels }
import ./helpers/headless { play, screen_after }
import ./helpers/phrasebook { conditions_in, keys_to_send, read_broadcast }
import ./helpers/window { Window, play_in_window }

test "h gives the solution away a condition at a time, and then starts over" {
  expect not screen_after("").contains("Hint")
  expect screen_after("h").contains("Hint: step 1 of 1 is RECALL yellow, ?, ?")
  expect screen_after("hhh").contains("is RECALL yellow, carrying a crate, outside aisle 4")
  expect screen_after("hhhh") == screen_after("h")
  expect screen_after("nhh").contains("Hint: step 2 of 2 is SEND BACK in aisle 4")
  expect not screen_after("hn").contains("Hint")
}

// A hint as it's worded on the screen, such as "Hint: step 1 of 2 is RECALL yellow, ?".
type Hint { step: Int, step_count: Int, broadcast: Text }

fn ask_for_hint(edit state: App) -> Hint {
  screen = play(edit state, "h")
  (_, some(rest)) = screen.cut_text("Hint: step ") else panic("there's no hint in {screen}")
  (numbers, some(broadcast)) = rest.lines()[0].cut_text(" is ") else panic("it has no broadcast")
  (step, some(step_count)) = numbers.cut_text(" of ") else panic("it has no count of steps")
  Hint {
    step: step.to_int() else panic("the step isn't a number"),
    step_count: step_count.to_int() else panic("the count isn't a number"),
    broadcast: broadcast.trim(),
  }
}

// Asks until a broadcast has no ? left. Each hint has to fill in one, and change nothing else.
fn ask_for_whole_step(edit state: App) -> Hint {
  var hint = ask_for_hint(edit state)
  (_, description) = read_broadcast(hint.broadcast)
  expect conditions_in(description).count(words => words != "?") == 1
  while hint.broadcast.cut('?') is (known, some(_)) {
    next = ask_for_hint(edit state)
    expect next.step == hint.step and next.step_count == hint.step_count
    expect next.broadcast.starts_with(known)
    expect next.broadcast.count("?") == hint.broadcast.count("?") - 1
    hint = next
  }

  hint
}

// This player sees nothing but the screen.
test "following the hints, as they're worded, wins every level on par" {
  set_time_limit(120s)
  seed = each(0..10)
  var state = App.new(seed, generate_levels(seed))
  for _ in recipes {
    for step in 1..=10 {
      hint = ask_for_whole_step(edit state)
      expect hint.step == step
      screen = play(edit state, keys_to_send(hint.broadcast))
      expect screen.contains("Just those robots, and on par!") == (step == hint.step_count)
      if step == hint.step_count { break }
    }

    _ = play(edit state, "\r")
  }

  expect play(edit state, "").contains("Every level won on par.")
}

test "every hint fits on the screen" {
  for level in generate_levels(each(0..10)) {
    expect hints_for(level.solution).all(hint => hint.char_count() < 80)
  }
}

test "x shows the tip again, and the next h shows my last hint without counting it" with scenarios {
  play_in_window("--seed 1 --level 8", (edit window) => {
    second = window.press("hh")
    expect second.contains("Hint: step 2 of 2 is SEND BACK on treads, ?")
    expect window.press("x")
      .contains("New: Tab switches to SEND BACK. Recall too many, then return some.")
    expect window.press("h") == second and window.press("s").contains("2 hints")

    third = window.press("\rh")
    expect third.contains("on treads, blue\n") and window.press("s").contains("3 hints")
    expect window.press("\rxnp") == third
    expect window.exit_code_after("xq") == 0

    var again = Window.open("--seed 1")
    expect again.screen() == third
  })
}
