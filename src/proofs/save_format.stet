// That a save reads back as it was written.
part of save_format

pub proof fn reads_back(save: Save, levels: [Level]) {
  require is_sound(save, levels)
  claim decode(encode(save), save.seed, levels) == save
}

spec fn stores(stored: StoredSave, save: Save) -> Bool {
  stored.seed == save.seed
    and stored.level_index == save.level_index
    and stored.levels.size == save.levels.size
    and every at, saved in save.levels { stores_level(stored.levels[at], saved) }
}

spec fn stores_level(stored: StoredLevel, saved: SavedLevel) -> Bool {
  stored.plan == saved.sent.plan
    and stored.ends == saved.sent.ends
    and stored.plan_changed == saved.plan_changed
    and stored.best_plan == saved.best_plan
    and stored.hints_taken == saved.hints_taken
}
