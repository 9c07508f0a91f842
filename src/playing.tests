// Types the same keys into the game and a plain model of it, and reads the screen after each one.
import random
import tasks
import extra/term_ui as ui
import ./app { App }
import ./campaign { recipes }
import ./generator { generate_levels }
import ./helpers/eyes { Cell, Sighting, cells_of, shade, sightings, text_of }
import ./helpers/headless { render }
import ./helpers/phrasebook { fits, keys_to_send, phrases }
import ./helpers/plain_game { Floor, Message, PlainGame, PlainSave, Trouble }
import ./helpers/samples { sample_levels }
import ./levels { Level }
import ./save_folder
import ./save_format { decode, encode }
import ./words { filter_text, order_text }

type Screen = List<List<Cell>>

// Where things are on a screen of 80 by 24.
const radio_column = 53
const verdict_row = 17
const legend_row = 19
const draft_row = 21
const scores_column = 34
const scores_edge = 68

type Match { state: App, session: ui.Session, model: PlainGame }

fn Match.new(seed: Int, level_index: Size) -> Match {
  Match.of(seed, generate_levels(seed), level_index)
}

fn Match.of(seed: Int, levels: [Level], level_index: Size) -> Match {
  Match {
    state: App.new(seed, levels, level_index),
    session: ui.Session.new((80, 24)),
    model: PlainGame.new(levels, level_index),
  }
}

fn Match.screen(edit self) -> Screen { cells_of(render(edit @session, edit @state)) }

fn Match.press(edit self, key: Char) {
  @session.send_keys("{key}", uses_alt: false)
  @model.press(key)
  @expect_true_screen()
}

fn Match.resize(edit self, columns: Int, rows: Int) {
  @session.resize((columns, rows))
  @model.resize(columns, rows)
  @expect_true_screen()
}

// The scores are closed again whenever they open.
fn Match.play(edit self, keys: Str) {
  for key in keys.chars {
    @press(key)
    if @model.page is :scores { @press('\x1b') }
  }
}

fn Match.expect_true_screen(edit self) {
  screen = @screen()
  expect @session.has_quit() == @model.has_quit
  if @model.has_quit { return }

  text = screen.map(row => text_of(row)).join("\n")
  expect text.contains("Quit?") == @model.is_asking
  expect text.contains("enlarge") == (@model.is_too_small and not @model.is_asking)
  if @model.is_asking {
    expect text.contains("--level {@model.at + 1} --seed {@state.seed}")
  } else if not @model.is_too_small {
    expect text.contains("How to play") == (@model.page is :help)
    expect text.contains("Scores for seed") == (@model.page is :scores)
    if @model.page is :scores { expect_true_scores(screen, @model.floors) }
    if @model.page is :warehouse { expect_true_game(screen, @model) }
  }
}

fn Match.solution_keys(self) -> Text {
  @model.floor().level.solution
    .map(sent => keys_to_send("{order_text(sent.order)} {filter_text(sent.filter)}"))
    .join("")
}

fn expect_true_game(screen: Screen, model: PlainGame) {
  floor = model.floor()
  expect text_of(screen[0]).starts_with("Level {model.at + 1}:")
  expect text_of(screen[0]).contains("NOT SAVED") == model.is_not_saved
  expect_true_score(screen, floor)
  if not floor.is_won() { expect_true_advice(text_of(screen[verdict_row]), model) }
  expect_true_picture(screen, floor, model.draft)
  expect_true_radio(screen, floor, model.shows_top)
  expect_true_draft(screen, floor, model.draft)
}

fn expect_true_score(screen: Screen, floor: Floor) {
  best: Text = if floor.best is some(score) { "   best {score}" } else { "" }
  expect text_of(screen[0]).ends_with("conditions {floor.score()}   par {floor.level.par}{best}")

  verdict = text_of(screen[verdict_row])
  over_par = floor.score() - floor.level.par
  expect verdict.contains("Just those robots") == floor.is_won()
  if floor.is_won() {
    expect over_par >= 0
    expect verdict.contains(if over_par == 0 { "and on par!" } else { "but {over_par} over par" })
    expect shade(screen[verdict_row][1].style.color) == if over_par == 0 { :green } else { :yellow }
  }
}

// The line has the tip, or else the latest hint, which is known by its step and what it holds back.
fn expect_true_advice(line: Str, model: PlainGame) {
  floor = model.floor()
  if model.wants_tip or floor.hints == 0 {
    expect line == recipes[model.at].tip
    return
  }

  var hints = List<(Int, Int)>()
  for at, broadcast in floor.level.solution {
    for held_back in reverse 0..broadcast.filter.size { hints.push((at + 1, held_back)) }
  }

  (step, held_back) = hints[(floor.hints - 1) % hints.size]
  expect line.starts_with("Hint: step {step} of") and line.count("?") == held_back
}

fn expect_true_picture(screen: Screen, floor: Floor, draft: Message) {
  roster = floor.level.roster
  truth = List.filled_by(roster.size, at => Sighting {
    robot: roster[at].robot,
    is_faulty: roster[at].is_faulty,
    is_gathered: floor.gathered[at],
    is_matched: fits(draft.description(), roster[at].robot),
  })

  picture = screen[1..verdict_row].map(row => copy row[..radio_column])
  expect sightings(picture) == truth.sorted_by(sighting => sighting.robot.aisle)
}

fn expect_true_radio(screen: Screen, floor: Floor, shows_top: Bool) {
  var faulty = 0, rightly = 0, wrongly = 0
  for at, entry in floor.level.roster {
    if entry.is_faulty { faulty += 1 }
    if floor.gathered[at] {
      if entry.is_faulty { rightly += 1 } else { wrongly += 1 }
    }
  }

  panel = screen[2..verdict_row - 1].map(row => copy row[radio_column + 2..78])
  expect text_of(panel[0]) == "✓ {rightly} of {faulty} faulty"
  expect (shade(panel[0][0].style.color) is :green) == (rightly == faulty)
  expect text_of(panel[1]) == "✗ {wrongly} healthy taken"
  expect (shade(panel[1][0].style.color) is :red) == (wrongly > 0)

  var log: Text = if floor.sent.is_empty() { "No broadcasts yet." } else { "" }
  for at, message in floor.sent {
    log.add("{at + 1} {message.order()} {message.description()}")
  }

  // Lines wrap, so the spaces are left out. A list that has a scroll bar shows just one end.
  shown = panel[3..].map(row => text_of(row)).join("").replace(" ", "")
  if shown.contains("┃") {
    if shows_top {
      expect text_of(panel[3]).ends_with("┃")
      expect log.replace(" ", "").starts_with(shown.replace("┃", ""))
    } else {
      expect shown.ends_with("┃") and log.replace(" ", "").ends_with(shown.replace("┃", ""))
    }

    expect panel[3..].all(row => not text_of(row).trim_suffix("┃").is_blank())
  } else {
    expect shown == log.replace(" ", "")
  }
}

fn expect_true_draft(screen: Screen, floor: Floor, draft: Message) {
  whole = "{draft.order()}  {draft.description()}"
  shown = text_of(screen[draft_row])
  expect if whole.size <= 78 { shown == whole } else { whole.starts_with(shown.trim_suffix("…")) }

  matched = floor.level.roster.filter(entry => fits(draft.description(), entry.robot))
  faulty = matched.count(entry => entry.is_faulty)
  healthy = matched.count(entry => not entry.is_faulty)
  expect text_of(screen[draft_row + 1]).starts_with(
    if matched.is_empty() {
      "matches nobody."
    } else {
      "matches {faulty} faulty and {healthy} healthy"
    }
  )

  legend = screen[legend_row] + screen[legend_row + 1]
  for phrase in phrases {
    expect text_of(legend).contains("+{phrase.name}") == draft.conditions.has(phrase.wanted)
    expect text_of(legend).contains("-{phrase.name}") == draft.conditions.has(phrase.unwanted)
  }

  for at in 1..legend.size {
    if legend[at - 1].char != ' ' { continue }
    if legend[at].char == '+' { expect shade(legend[at].style.color) is :green }
    if legend[at].char == '-' { expect shade(legend[at].style.color) is :red }
  }
}

// The dialog has a line for each level, which ends with its par, its best, a rating and its hints.
fn expect_true_scores(screen: Screen, floors: [Floor]) {
  heading = screen.find_where(row => text_of(row).contains("par  best")) else panic("no scores")
  for at, floor in floors {
    par = floor.level.par
    var expected: List<Text> = match floor.best {
      none => ["{par}", "-"]
      some(best) => ["{par}", "{best}", if best == par { "★" } else { "+{best - par}" }]
    }

    if floor.hints == 1 { expected.push("1 hint") }
    if floor.hints > 1 { expected.push("{floor.hints} hints") }

    line = text_of(screen[heading + 1 + at][scores_column..scores_edge])
    expect line.words().list().join(" ") == expected.join(" ")
  }

  won = floors.count(floor => floor.best is not none)
  over_par = floors.sum(floor => (floor.best else floor.level.par) - floor.level.par)
  summary: Text = if won < floors.size {
    " {won} of {floors.size} levels won."
  } else if over_par > 0 {
    "Every level won, {over_par} over par in all."
  } else {
    "Every level won on par."
  }

  expect text_of(screen[heading + floors.size + 2]).contains(summary)
}

test "every level's screen is true through a win, undos, a second win and a restart" {
  set_time_limit(120s)
  var game = Match.new(1, each(0..12))
  steps = game.model.floor().level.solution.size
  game.play(game.solution_keys() + "u".repeat(steps) + "\x1b")
  expect game.model.floor().sent.is_empty()
  game.play("rb\r" + game.solution_keys())
  expect game.model.floor().is_won()
  game.play("xh")
}

test "every level is won on par backward, and undone a step at a time" {
  set_time_limit(120s)
  var game = Match.new(1, each(0..12))
  steps = game.solution_keys().trim_suffix("\r").split('\r').list()
  for keys in steps.reversed() { game.play("{keys}f") }
  expect game.model.floor().best == game.model.floor().level.par
  game.play("f" + "u".repeat(steps.size))
  expect game.model.floor().sent.is_empty()
}

test "the screen is true as a list outgrows the radio at both ends, and shrinks again" {
  set_time_limit(120s)
  var game = Match.new(1, 11), rng = random.new(each(0..6))
  for _ in 0..20 {
    for _ in 0..rng.below(3) { game.play("{phrases[rng.below(phrases.size)].key}") }
    game.play(["f", "f", "\tf", "\r", "\t\r", "fu\r", "\ruf", "fpn", "fxu", "\rxu"][rng.below(10)])
  }

  game.play("u".repeat(20))
}

test "the scores are true as every level is won over par, and then on par" {
  set_time_limit(120s)
  var game = Match.new(2, 0)
  for at in 0..12 {
    nobody = "rb" + "123".first_bytes(at % 4) + "\r"
    game.play(nobody + game.solution_keys() + "s\r")
  }

  expect game.model.floors.all(floor => floor.best is some(best) and best >= floor.level.par + 2)
  for _ in 0..12 { game.play("x" + game.solution_keys() + "sp") }
  expect game.model.floors.all(floor => floor.best == floor.level.par)
}

test "the scores count every hint, before a win and after it" {
  set_time_limit(120s)
  var game = Match.new(3, each(0..12))
  game.play("shshs" + game.solution_keys() + "shsxhsnhsphs")
}

test "the screen is true after every key of a long game" {
  set_time_limit(120s)
  seed = each(0..12)
  var game = Match.new(seed, seed), rng = random.new(seed)
  for _ in 0..150 {
    game.play(match rng.below(20) {
      0..=7 => "{phrases[rng.below(phrases.size)].key}".repeat(rng.between(1, 3))
      8..=11 => if rng.below(3) == 0 { "f" } else { "\r" }
      12 => "\x1b\x1b" + game.solution_keys()
      else => "{Char("\t\tuu\x7f\x1bxhnps"[rng.below(11)])}"
    })
  }
}

fn sample_match() -> Match { Match.of(42, sample_levels(), 0) }

// Presses a key. Whatever the model says, that mustn't lose anything without a warning.
fn Match.press_unless_over(edit self, key: Char) {
  if @model.has_quit { return }
  was_warned = @screen().any(row => text_of(row).contains("Quit?"))
  @press(key)
  if @session.has_quit() { expect was_warned or not @model.has_something_to_lose() }
}

test "any key does the right thing on any screen, whatever there is to lose" {
  set_time_limit(120s)
  var game = sample_match()

  // Nothing, a filter, a broadcast, or just a score. Then perhaps a filter in the next level.
  game.play(each("", "y", "y\r", "yc44\rx") + each("", "n\tr"))
  for key in each("", "?", "s").chars { game.press(key) }

  // | shrinks the terminal, and + enlarges it.
  for step in each("", "q", "|", "|q", "q|", "|q+", "q|+").chars {
    match step {
      '|' => game.resize(79, 24)
      '+' => game.resize(80, 24)
      else => game.press_unless_over(step)
    }
  }

  game.press_unless_over(each('q', '\r', '\x1b', 'x', 'f'))
  game.resize(80, 24)
}

test "the screen is true, and nothing is lost unasked, as the terminal changes size" {
  set_time_limit(120s)
  keys = "qqq\r\r\r\x1b\x1b\x1b\t\x7fyc4fuxhnps?"
  sizes = [(80, 24), (80, 24), (80, 24), (79, 24), (80, 23), (40, 6), (200, 10), (50, 60)]
  var game = sample_match(), rng = random.new(each(0..8))
  for _ in 0..400 {
    if game.model.has_quit { game = sample_match() }
    match rng.below(10) {
      0 | 1 => {
        (columns, rows) = sizes[rng.below(sizes.size)]
        game.resize(columns, rows)
      }
      2 => for key in "x{game.solution_keys()}".chars { game.press(key) }
      else => game.press_unless_over(Char(keys[rng.below(keys.size)]))
    }
  }
}

test "any key does the right thing to a recall or a send-back, however it was begun" {
  set_time_limit(120s)
  var game = sample_match()
  game.play("ny\r" + each("", "\t") + each("", "r", "rr4") + each("", "\ru", "fu"))
  game.play(
    each("\x1b", "\x7f", "\t", "\r", "f", "r", "u", "x", "h", "n", "p", "s", "?\x1b", "q\x1b")
  )
}

test "whichever key I slip onto, one more gets my list back, to be undone in the same order" {
  set_time_limit(120s)
  var game = sample_match()
  game.play("n" + each("r\r", "y\r\t4\r", "r\r\tbfg\r", "r\rxgfbf"))
  before = copy game.state.attempt().sent
  slip = each("ycd4uxhf\r\t\x7f\x1b".char_list())
  game.play("{slip}")

  // Only u leaves a broadcast in the filter, and it goes back by the key that sent it.
  if slip == 'u' {
    game.play(if before.ends.last() is some(:top) { "f" } else { "\r" })
  } else if game.state.attempt().sent.plan != before.plan {
    game.play("u")
  }

  expect game.state.attempt().sent == before
  game.play("u".repeat(before.plan.size + 2))
}

test "x shows the tip whatever came before, and the hints go on rightly whatever follows" {
  set_time_limit(120s)
  var game = sample_match()
  game.play(each("", "h", "hhh", "y\rh", "hyc44\r") + "x")
  expect text_of(game.screen()[verdict_row]) == recipes[0].tip
  game.play(each("", "x", "u", "r\r", "p", "np", "s", "yc44\rhu") + "hshs")
}

with save_folder

// Opens a window on the sample levels, as they're saved.
fn resume_match(edit plain_save: PlainSave) -> Match {
  var game = Match {
    state: App.open(42, sample_levels()),
    session: ui.Session.new((80, 24)),
    model: plain_save.open(),
  }

  game.state.save()
  game.expect_true_screen()
  game
}

fn set_trouble(edit save: PlainSave, trouble: Trouble?) {
  save.trouble = trouble
  Env.vars["XDG_STATE_HOME"] = if trouble is some(:out_of_reach) { "/dev/null" } else { "state" }
  Fs.free_bytes = if trouble is some(:full_disk) { 0 } else { 1_000_000_000 }
}

// To a window that opens afterward, this is the same as setting the clock back.
fn date_save_an_hour_later() {
  edit contents = Fs.files["state/recall/seed-42.json"]
  var save = decode(contents, 42, sample_levels()) else panic("the save is damaged")
  for edit saved in save.levels { saved.plan_changed += 1h }
  contents = encode(save).into_bytes()
}

// Plays in several windows, which quit or are killed, and open again whatever the trouble.
fn play_and_come_back(seed: Int, window_count: Size, before_opening: fn()) {
  keys = "qqq\r\r\r\x1b\x1b\tyc4ffuuxhhnnpps"
  troubles: List<Trouble?> = [none, none, Trouble.out_of_reach, Trouble.full_disk]
  var save = PlainSave.new(sample_levels()), rng = random.new(seed)
  var games = List.filled_by(window_count, _ => resume_match(edit save))
  for _ in 0..150 {
    edit game = games[rng.below(games.size)]
    action = rng.below(12)
    if action < 2 {
      set_trouble(edit save, troubles[rng.below(troubles.size)])
    } else if action == 2 or game.model.has_quit {
      before_opening()
      game = resume_match(edit save)
    } else {
      waste = "rb" + "123".first_bytes(rng.below(4)) + "\r"
      typed: Text = if action == 3 {
        "x" + waste + game.solution_keys()
      } else {
        "{Char(keys[rng.below(keys.size)])}"
      }

      for key in typed.chars {
        _ = tasks.sleep(100ms)
        game.session.send_keys("{key}", uses_alt: false)
        game.model.press_and_save(key, edit save)
        game.expect_true_screen()
      }
    }
  }
}

test "three windows play, quit and come back, as saving fails and recovers" {
  set_time_limit(120s)
  play_and_come_back(each(0..32), window_count: 3, before_opening: () => {})
}

test "one window does the same, though the clock is set back before each start" {
  set_time_limit(120s)
  play_and_come_back(each(0..16), window_count: 1, before_opening: date_save_an_hour_later)
}
