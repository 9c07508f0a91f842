// The folder of saves, which has a file for each seed. No other module touches a file.
import io
import settings
import ./levels { Level }
import ./saves { Save }

// Another window's save takes a few milliseconds, unless it has been stopped halfway.
const longest_wait = 5s

pub data Damaged { file: Text }

Damaged is Shown {
  fn text(self) -> LogLine { "the save {@file} is damaged or can't be read" }
}

fn folder() -> Path {
  settings.path("XDG_STATE_HOME/recall")
    else settings.path("HOME/.local/state/recall")
    else fail settings.invalid("HOME", "neither it nor XDG_STATE_HOME is set")
}

fn file_name(seed: Int) -> Text { "seed-{seed}.json" }

fn file_for(seed: Int) -> Path { "{folder()}/{file_name(seed)}" }

pub type Found = save(Save) | no_save | damaged(Damaged) | no_folder

pub fn find(seed: Int, levels: [Level]) -> Found {
  claim if result is :save(save) { save.seed == seed and saves.is_sound(save, levels) }

  file = file_for(seed) catch _ { return :no_folder }
  contents = io.read(file) catch e {
    if e.reason is :missing { return :no_save }
    is_there = io.exists(file) catch _ { false }
    return if is_there { :damaged(Damaged { file: file.display() }) } else { :no_folder }
  }

  :save(Save.decode(contents, seed, levels) else return :damaged(Damaged { file: file.display() }))
}

// Merges a window's game into its seed's save, while other windows wait. Returns what's then saved.
pub fn save(mine: Save, levels: [Level]) -> Save {
  file = file_for(mine.seed)
  if not io.exists(file) { io.make_folders(folder()) }

  var merged = copy mine
  io.update(file, wait: longest_wait, contents => {
    on_disk = if contents is some(saved) {
      Save.decode(saved, mine.seed, levels) else fail Damaged { file: file.display() }
    } else {
      Save.blank(mine.seed, levels.size)
    }

    merged = on_disk.merge(mine)
    merged.encode().into_bytes()
  })

  merged
}
