// An empty folder of saves on a fake disk, for any test that says `with save_folder`.
import system { FakeDisk, FakeEnv }

with Env = FakeEnv { vars: Map.of_pairs([("XDG_STATE_HOME", "state")]) },
  Fs, Disk, FileInfo, FileControl = FakeDisk.new()

pub const first_save = "state/recall/seed-1.json"
