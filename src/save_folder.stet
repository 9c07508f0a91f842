// The folder of saves, which has a file for each seed, and one that lists the recent seeds. No
// other module touches a file.
import io
import json
import settings
import ./levels { Level }
import ./merging { Footing, merge_into }
import ./save_format { decode, encode }
import ./saves { Save }

// How long to wait for a turn at a file. Another window's save takes a few milliseconds, unless it
// has been stopped halfway. main's `time_to_save` is worked out from this.
pub const longest_wait = 5s

pub data Damaged { file: Text }

Damaged is Shown {
  fn text(self) -> LogLine { "the save {@file} is damaged or can't be read" }
}

fn folder() -> Path {
  settings.path("XDG_STATE_HOME/recall")
    else settings.path("HOME/.local/state/recall")
    else fail settings.invalid("HOME", "neither it nor XDG_STATE_HOME is set")
}

fn file_name(seed: Int) -> Text { "seed-{seed}.json" }

fn file_for(seed: Int) -> Path { "{folder()}/{file_name(seed)}" }

// Any other failure is the disk's, and may hide a save, so it mustn't pass for there being none.
fn means_no_folder(error: io.Error) -> Bool {
  error.reason is :missing | :not_folder | :denied | :invalid
}

pub type Found = save(Save) | no_save | damaged(Damaged) | no_folder

pub fn find(seed: Int, levels: [Level]) -> Found {
  claim if result is :save(save) { save.seed == seed and saves.is_sound(save, levels) }

  file = file_for(seed) catch _ { return :no_folder }
  contents = io.read(file) catch e {
    if e.reason is :missing { return :no_save }
    is_there = io.exists(file) catch lookup { not means_no_folder(lookup) }
    return if is_there { :damaged(Damaged { file: file.display() }) } else { :no_folder }
  }

  :save(decode(contents, seed, levels) else return :damaged(Damaged { file: file.display() }))
}

// Merges a window's game into its seed's save, while other windows wait. Returns what's then saved.
pub fn save(mine: Save, levels: [Level], footing: Footing) -> Save {
  claim if succeeds { io.update returned _ }

  file = file_for(mine.seed)
  if not io.exists(file) { io.make_folders(folder()) }

  var merged = copy mine
  io.update(file, wait: longest_wait, contents => {
    merged = merge_into(contents, mine, levels, footing) else fail Damaged { file: file.display() }
    encode(merged).into_bytes()
  })

  merged
}

// The seeds that have a save, damaged or not, in order of number.
pub fn saved_seeds() -> List<Int> {
  dir = folder() catch _ { return [] }
  names = io.list_names(dir) catch e {
    if e.reason is :missing | :not_folder { return [] }
    fail e
  }

  names.filter_map(name => seed_of(name)).sorted()
}

fn seed_of(name: Str) -> Int? {
  seed = try name.trim_prefix("seed-").trim_suffix(".json").to_int()
  if name == file_name(seed) { seed } else { none }
}

// Lists the seeds in the order that they were last opened or changed. It's apart from the saves, so
// that a damaged one can be the latest. It holds no progress, so it's started again if it's lost.
fn recent_file() -> Path { "{folder()}/recent.json" }

fn read_recent() -> List<Int> {
  json.decode<List<Int>>(io.read(recent_file())) catch _ { [] }
}

// A damaged save counts.
pub fn has_save(seed: Int) -> Bool { io.exists(file_for(seed)) }

// The saved seed that was last opened or changed.
pub fn latest_seed() -> Int? {
  recent = read_recent()
  if recent.last_where(seed => has_save(seed) catch _ { true }) is some(latest) { return latest }
  seeds = saved_seeds() catch e {
    if means_no_folder(e) { [] } else { fail e }
  }

  seeds.max_by(seed => last_written(seed) else Moment.epoch())
}

fn last_written(seed: Int) -> Moment? {
  stat = io.stat(file_for(seed)) catch _ { none }
  stat?.modified.moment()
}

pub fn make_latest(seed: Int) {
  if read_recent().last() == seed { return }
  io.update(recent_file(), wait: longest_wait, contents => {
    var recent = json.decode<List<Int>>(contents else []) catch _ { [] }
    recent.retain(other => other != seed)
    json.encode(recent + [seed]).into_bytes()
  })
}
