// recall [--level N] [--seed N]
//
// Deals the levels, and runs the game on the terminal until the player quits.
import cli
import io
import screen_io { ScreenIo }
import terminal
import extra/term_ui as ui
import ./app { App }
import ./campaign { recipes }
import ./generator { generate_levels }
import ./view

const level_count = recipes.size
const random_seeds = 1_000_000  // short enough to read off the screen and pass to a friend

type LevelNumber = Int where 1 <= it <= level_count, "must be from 1 to 12"

// Recall Just Those Robots: gather exactly the faulty robots, with the fewest conditions.
data Options {
  level: LevelNumber = 1,  // the level to start at
  seed: Int?,              // the same seed gives the same levels
}

Options is cli.Cli { level as "--level N", seed as "--seed N" }

// How long the program has to finish after a signal such as SIGTERM.
const time_to_stop = 5s

// Takes over the terminal, runs the view until it ends, and then puts the terminal back.
fn run_on_screen(edit app: App) -> ui.Ending {
  // The game has no use for Alt, so Esc and a quick second key are two keys.
  ui_options = ui.Options { uses_alt: false }
  (ending, received) = terminal.full_screen(time_to_stop, screen => with ScreenIo = screen.io() {
    ui.run(edit app, ui_options, (edit draft, edit provider) => with ui.View = edit provider {
      view.show(edit draft)
    })
  })

  // If a signal stopped the program, it exits by that signal once main has returned.
  if received is some(signal) { Signals.exit_with_signal(signal) }
  ending
}

fn main() -> u8 {
  options = cli.read<Options>("recall") catch e { return cli.report(e) }
  seed = options.seed else Random.below(random_seeds)
  var app = App.new(seed, generate_levels(seed), options.level - 1)
  ending = run_on_screen(edit app) catch e {
    return io.report(1, "recall: can't use the terminal: {e}")
  }

  match ending {
    :quit => 0
    :interrupted => 130  // as a shell reports Ctrl-C
  }
}
