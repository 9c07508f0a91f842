import ./helpers/samples { recall_level }

with save_folder

fn won() -> Save {
  var game = Save.blank(1, 1)
  game.levels[0].best_plan = recall_level().solution
  game
}

fn find_sample() -> Found { find(1, [recall_level()]) }

fn save_sample(mine: Save) -> Save { save(mine, [recall_level()], :in_step) }

test "a save is found again, and a later one keeps its best" {
  Env.vars["HOME"] = "home"  // XDG_STATE_HOME comes first.
  expect find_sample() is :no_save
  expect save_sample(won()) == won() and save_sample(Save.blank(1, 1)) == won()
  expect find_sample() == :save(won()) and find(2, [recall_level()]) is :no_save
  expect Fs.files.keys() == [first_save]
}

test "saves go under HOME if XDG_STATE_HOME isn't set" {
  Env.vars["HOME"] = "home"
  if each(false, true) {
    Env.vars["XDG_STATE_HOME"] = ""
  } else {
    _ = Env.vars.swap_remove("XDG_STATE_HOME")
  }

  _ = save_sample(won())
  expect Fs.files.keys() == ["home/.local/state/recall/seed-1.json"]
}

test "with no folder to use, no save is damaged, and saving fails" {
  match each(0..3) {
    0 => Env.vars.clear()
    1 => Fs.files["state"] = []
    else => Fs.files["state/recall"] = []
  }

  expect find_sample() is :no_folder
  expect save_sample(won()) fails _
}

test "a damaged save is named, and isn't overwritten" {
  contents: Text = each("", encode(won()).first_bytes(40), encode(Save.blank(2, 1)))
  Fs.files[first_save] = contents.bytes
  expect find_sample() is :damaged(damaged) and damaged.file.ends_with("seed-1.json")
  expect save_sample(won()) fails Damaged { .. }
  expect Fs.files[first_save] == contents.bytes
}

test "a save that can't be read is damaged" {
  Fs.files["{first_save}/inside"] = []
  expect find_sample() is :damaged(_)
  expect save_sample(won()) fails _
}

test "a full disk leaves the save as it was" {
  _ = save_sample(Save.blank(1, 1))
  Fs.free_bytes = 0
  expect save_sample(won()) fails io.Error { reason: :full, .. }
  expect find_sample() == :save(Save.blank(1, 1))
}

test "only a save's own name counts, and seeds are in order of number" {
  expect saved_seeds().is_empty()
  names = "seed-10.json seed-9.json seed--5.json seed-01.json seed-+2.json 3 seed-4 .seed-6.json"
  for name in names.words() { Fs.files["state/recall/{name}"] = [] }
  expect saved_seeds() == [-5, 9, 10]
}

test "the latest seed is the last one used that still has a save" {
  for seed in [1, 2, 3, 1, 2, 2] {
    _ = save_sample(Save.blank(seed, 1))
    make_latest(seed)
  }

  for seed in [2, 1, 3] {
    expect latest_seed() == seed
    io.remove(file_for(seed))
  }

  expect latest_seed() is none
}

test "a folder that fails to be listed still has a latest seed" {
  _ = save_sample(won())
  make_latest(1)
  Fs.list.answer_next(:failed(:other))
  expect latest_seed() == 1
  expect saved_seeds() fails io.Error { reason: :other, .. }
}

test "a failing disk doesn't pass for having no saves" {
  _ = save_sample(won())
  make_latest(1)
  Fs.read.answer_next(:failed(:other))
  Fs.list.answer_next(:failed(:other))
  expect latest_seed() fails io.Error { reason: :other, .. }

  Fs.read.answer_next(:failed(:other))
  Fs.stat_path.answer_next(:failed(:other))
  expect find_sample() is :damaged(_)
}
