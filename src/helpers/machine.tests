// The simulated machine that the real main runs on, and what can befall its folder of saves.
import io
import server/scenarios { main_host, remove_file, write_file }
import ../main

// The machine starts with no saves.
pub fn on_machine(scene: fn()) {
  scenarios.run(main.main, autostart: false, settings: ["XDG_STATE_HOME=state"], scene)
}

pub fn files() -> Map<Text, List<u8>> { main_host().edit_disk(disk => copy disk.files) }

pub fn move_folder(from: Path, to: Path) {
  main_host().run_function(() => io.rename(from, to) catch e { panic("{e}") })
}

// Moves the folder of saves away, and puts an ordinary file in its place.
pub fn put_folder_out_of_reach() {
  move_folder("state/recall", "state/away")
  write_file("state/recall", "")
}

pub fn put_folder_back() {
  remove_file("state/recall")
  move_folder("state/away", "state/recall")
}
