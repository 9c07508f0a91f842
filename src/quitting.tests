// q, and the question that it asks. full_disk.tests and mishaps.tests have q when saving fails.
import extra/term_ui as ui
import server/scenarios
import ./helpers/headless { game_at_last_level, play, render, sample_game, screen_after }
import ./helpers/window { play_in_window }

fn quits_after(keys: Str) -> Bool {
  var state = sample_game(), session = ui.Session.new((80, 24))
  session.send_keys(keys, uses_alt: false)
  _ = render(edit session, edit state)
  session.has_quit()
}

test "q asks first if there's anything to lose" {
  expect quits_after(each("q", "?q", "y\rqq", "y\rsqq"))
  expect not quits_after(each("y\rq", "y\rnq", "yc44\rxq", "y\rsq", "y\rq\x1bq"))
  expect screen_after("y\rnq").contains("--level 2 --seed 42")
}

test "a terminal that's too small takes no key but q and the answers to its question" {
  var state = sample_game(), session = ui.Session.new(each((79, 24), (80, 23)))
  screen = play(edit state, "y\r")
  for keys in ["b\ruxn", "qb\x1b", "quxn\r\r"] {
    session.send_keys(keys, uses_alt: false)
    _ = render(edit session, edit state)
    expect not session.has_quit() and play(edit state, "") == screen
  }
}

const question_text =
  "Quit? Scores aren't saved. q quits, and Esc or Enter cancels. To return here:"

test "the whole question fits in 40 by 6, for any seed" {
  seed = each(0, 999_999, Int.max_value(), Int.min_value())
  var state = game_at_last_level(seed)
  _ = play(edit state, "y\r")
  screen = play(edit state, "q", each((40, 6), (79, 6), (40, 24), (80, 23)))
  expect screen.words().list().join(" ") == "{question_text} --level 12 --seed {seed}"
  expect screen.lines().has("--level 12 --seed {seed}")
}

test "a terminal of any size asks, and shows as much of the question as fits" {
  (columns, rows) = (each(0, 1, 6, 13, 39), each(0, 1, 2, 5))
  var state = game_at_last_level(Int.min_value())
  _ = play(edit state, "y\r")
  screen = play(edit state, "q", (columns, rows))
  expect state.is_asking_to_quit

  // Words may be split, so the spaces are left out.
  whole = "{question_text} --level 12 --seed {Int.min_value()}".replace(" ", "")
  shown = screen.words().list().join("")
  expect shown == whole or whole.starts_with(shown.trim_suffix("…"))
  if columns >= 6 and rows >= 1 {
    expect shown.starts_with("Quit?")
    expect shown == whole or screen.lines().count(line => not line.is_blank()) == rows
  }
}

test "q on a small terminal asks before it loses a score, and a second q quits" with scenarios {
  play_in_window("--seed 1 --no-save", (edit window) => {
    _ = window.press("d\r")
    expect window.resize(79, 24).contains("or press q to quit")
    question = window.press("q")
    expect question.starts_with("Quit?") and question.contains("--level 1 --seed 1")
    expect window.exit_code_after("q") == 0
  })
}

test "backing out on a small terminal leaves the hidden game as it was" with scenarios {
  play_in_window("--seed 1 --no-save", (edit window) => {
    game = window.press("d\rny")
    request = window.resize(40, 6)
    question = window.press("q")
    expect question.starts_with("Quit?") and question.contains("--level 2 --seed 1")
    expect window.press("xp") == question
    expect window.press("\x1b") == request and request.contains("enlarge")
    expect window.press("\x1b") == request
    expect window.resize(80, 24) == game and game.contains("RECALL  yellow")
    expect window.press("p").contains("conditions 1   par 1   best 1")
  })
}

test "the question stays open as the terminal shrinks and grows" with scenarios {
  play_in_window("--seed 1 --no-save", (edit window) => {
    game = window.press("d\r")
    question = window.press("q")
    expect window.resize(80, 23).starts_with("Quit?")
    expect window.resize(80, 24) == question and question.contains("Quit?")
    expect window.press("\r") == game and game.contains("Level 1:") and game.contains("on par!")
  })
}

test "q asks while the scores are hidden, and Ctrl-C doesn't wait for an answer" with scenarios {
  play_in_window("--seed 1 --no-save", (edit window) => {
    _ = window.press("d\rs")
    _ = window.resize(79, 24)
    expect window.press("q").starts_with("Quit?")
    expect window.exit_code_after("\x03") == 130
  })
}

test "q on a small terminal quits at once if there's nothing to lose" with scenarios {
  (arguments, keys) = each(("--seed 1 --no-save", "y"), ("--seed 1", "y"), ("--seed 1", "d\r"))
  play_in_window(arguments, (edit window) => {
    _ = window.press(keys)
    _ = window.resize(79, 24)
    expect window.exit_code_after("q") == 0
  })
}
