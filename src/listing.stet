// What --list prints.
import io
import ./generator { generate_levels }
import ./levels { Level }
import ./save_folder
import ./saves { Save, is_sound }

// Returns the exit status.
pub fn print_saved_games() -> u8 {
  claim never uses files except [files.read]

  seeds = save_folder.saved_seeds() catch e {
    return io.report(1, "recall: can't list the saves: {e}")
  }

  if seeds.is_empty() { Console.print("No saved games.") }
  latest = save_folder.latest_seed()
  var status: u8 = 0
  for seed in seeds {
    levels = generate_levels(seed)
    match save_folder.find(seed, levels) {
      :save(save) =>
        Console.print(summary(save, levels) + if seed == latest { " (latest)" } else { "" })
      :damaged(damaged) => status = io.report(1, "recall: {damaged}")
      :no_folder => status = io.report(1, "recall: can't reach the save of seed {seed}")
      :no_save => {}  // It has just been removed.
    }
  }

  status
}

fn summary(save: Save, levels: [Level]) -> Text {
  proved require is_sound(save, levels)

  attempts = save.resume(levels) else panic("the save fits its levels")
  won = attempts.count(attempt => attempt.best() is not none)
  on_par = attempts.count(attempt => attempt.best() == attempt.level.par)
  "seed {save.seed}: {won} of {levels.size} won, {on_par} on par, at level {save.level_index + 1}"
}
