// Two windows that play the same seed, and share its save.
import sim
import server/scenarios { set_disk_fault }
import ./helpers/machine { on_machine }
import ./helpers/samples { win_over_par }
import ./helpers/window { Window, play_and_kill, play_and_quit, radio_lines }

test "two windows on a seed keep the lower best and the last broadcasts" with scenarios {
  on_machine(() => {
    var a = Window.open("--seed 1 --level 2"), b = Window.open("--seed 1 --level 2")
    _ = a.press("4w\rpd\r")
    expect b.exit_code_after("4wbb\rpq") == 0
    expect a.exit_code_after("q") == 0

    var window = Window.open("--seed 1 --level 2")
    expect window.screen().contains("conditions 3   par 2   best 2")
    expect window.press("p").contains("conditions 1   par 1   best 1")
  })
}

test "q that catches up doesn't replace broadcasts that were changed later" with scenarios {
  on_machine(() => {
    var a = Window.open("--seed 1"), b = Window.open("--seed 1")
    set_disk_fault(:full)
    expect a.press("d\r").contains("NOT SAVED")
    set_disk_fault(:ok)
    _ = b.press("y\r")
    expect a.exit_code_after("q") == 0
    screen = play_and_quit("--seed 1")
    expect screen.contains("1 RECALL yellow") and screen.contains("best 1")
  })
}

test "whatever fails as two windows save at once, no best that was shown is lost" with scenarios {
  set_time_limit(120s)
  on_machine(() => {
    _ = play_and_quit("--seed 1 --level 2", win_over_par + "x")
    var a = Window.open("--seed 1 --level 2"), b = Window.open("--seed 1 --level 1")
    simulate(() => {
      a.game.type_text("4w\r")
      _ = b.exit_code_after("d\r")
      for window in [a, b] { window.game.signal(:kill) }
    })

    second = play_and_kill("--seed 1 --level 2")
    expect second.contains("best 2") or second.contains("best 3")
    first = play_and_kill("--seed 1 --level 1")
    for (shown, resumed) in [(a.last_drawn(), second), (b.last_drawn(), first)] {
      if shown.contains("on par!") and not shown.contains("NOT SAVED") { expect resumed == shown }
    }
  })
}

test "a window that saves in the middle of another's save loses nothing of either" with scenarios {
  set_time_limit(120s)
  on_machine(() => {
    var a = Window.open("--seed 1 --level 2"), b = Window.open("--seed 1 --level 1")
    (first, second) = (a.game, b.game)
    operation = each(1..=40)
    (_, interruption) = sim.pause_at_file_operation(
      operation,
      1s,
      () => {
        first.type_text("4w\r")
        first.wait_for_exit(3s)
      },
      _ => {
        second.type_text("d\r")
        second.wait_for_exit(2s)
      },
    )

    if operation == 40 { expect interruption is none }  // So no operation was left out.
    if interruption is none { _ = b.press("d\r") }
    expect play_and_kill("--seed 1 --level 2") == a.screen() and a.screen().contains("best 2")
    expect play_and_kill("--seed 1 --level 1") == b.screen() and b.screen().contains("best 1")
  })
}

test "a list that u brings back replaces one that another window sent meanwhile" with scenarios {
  on_machine(() => {
    var a = Window.open("--seed 1"), b = Window.open("--seed 1")
    _ = a.press("r\rx")
    _ = b.press("y\r")
    expect radio_lines(a.press("u")) == ["1 RECALL red"]
    expect radio_lines(b.screen()) == ["1 RECALL yellow"]
    expect a.exit_code_after("q") == 0 and b.exit_code_after("q") == 0
    expect radio_lines(play_and_quit("--seed 1")) == ["1 RECALL red"]
  })
}
