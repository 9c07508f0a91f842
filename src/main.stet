// recall [--level N] [--seed N | --new] [--no-save]
// recall --list
//
// Deals the levels or resumes them, and runs the game on the terminal until the player quits.
import cli
import io
import screen_io { ScreenIo }
import system
import tasks
import terminal
import extra/term_ui as ui
import ./app { App }
import ./campaign { recipes }
import ./generator { generate_levels }
import ./listing
import ./save_folder
import ./view

// Only an update writes a file. It takes turns with other windows, and is all or nothing.
claim never uses files except [files.read, io.make_folders, io.update]

const level_count = recipes.size
const random_seeds = 1_000_000  // short enough to read off the screen and pass to a friend

type LevelNumber = Int where 1 <= it <= level_count, "must be from 1 to 12"

// Recall Just Those Robots: gather exactly the faulty robots, with the fewest conditions.
// Each change is saved, in $XDG_STATE_HOME/recall or else $HOME/.local/state/recall.
// With no options, the seed that was last opened or changed resumes.
data Options {
  level: LevelNumber?,  // the level to open, in place of the one that you were on
  seed: Int?,           // resume this seed, or start it: the same seed gives the same levels
  new: Bool,            // deal a seed that has no save, and keep the others
  no_save: Bool,        // play without reading or writing any save
  list: Bool,           // list the saved games, and exit
}
  where not (new and seed is not none), "--new can't be used with --seed",
    not list or (level is none and seed is none and not new and not no_save),
    "--list can't be used with any other option"

Options is cli.Cli { level as "--level N", seed as "--seed N" }

// Enough for a last save to wait its turn at both files, and then to write them.
const time_to_save = save_folder.longest_wait * 2 + 5s

// How long the program has to finish after a signal such as SIGTERM.
const time_to_stop = time_to_save + 5s

// Takes over the terminal, runs the view until it ends, and then puts the terminal back.
fn run_on_screen(edit app: App) -> ui.Ending {
  // Ctrl-C and signals don't go through q's key, but they leave no less saved.
  claim after ui.run returned :interrupted { App.save_before_quitting called }

  // The game has no use for Alt, so Esc and a quick second key are two keys.
  ui_options = ui.Options { uses_alt: false }
  (ending, received) = terminal.full_screen(time_to_stop, screen => with ScreenIo = screen.io() {
    app.save()  // Opening a seed saves it, but not if there's no terminal to play it on.
    how = ui.run(edit app, ui_options, (edit draft, edit provider) => with ui.View = edit provider {
      view.show(edit draft)
    })

    // A signal cancels this task. Saving here, while signals are caught, survives a second one.
    if how is :interrupted {
      tasks.uncanceled(time_to_save, () => app.save_before_quitting())
    }

    how
  })

  // If a signal stopped the program, it exits by that signal once main has returned.
  if received is some(signal) { Signals.exit_with_signal(signal) }
  ending
}

fn choose_seed(options: Options) -> Int {
  if options.seed is some(seed) { return seed }
  if options.no_save { return Random.below(random_seeds) }
  if not options.new and save_folder.latest_seed() is some(latest) { return latest }
  loop {
    seed = Random.below(random_seeds)

    // With no folder to use, the game goes on, and the header says that it isn't saved.
    is_taken = save_folder.has_save(seed) catch _ { false }
    if not is_taken { return seed }
  }
}

fn open_game(options: Options) -> App {
  claim if succeeds { (result.autosave is none) == options.no_save }

  seed = choose_seed(options)
  levels = generate_levels(seed)
  level_index = options.level.map(number => number - 1)
  if options.no_save { return App.new(seed, levels, level_index else 0) }
  App.open(seed, levels, level_index)
}

fn main() -> u8 {
  options = cli.read<Options>("recall") catch e { return cli.report(e) }
  if options.list { return listing.print_saved_games() }

  var app = open_game(options) catch e {
    return io.report(1, "recall: {e}. To play other levels, use --new.")
  }

  ending = run_on_screen(edit app) catch e {
    return io.report(1, "recall: can't use the terminal: {e}")
  }

  if app.save_failure() is some(reason) {
    Log.line("recall: the game wasn't saved: {system.unquoted_line(reason)}")
  }

  match ending {
    :quit => 0
    :interrupted => 130  // as a shell reports Ctrl-C
  }
}
