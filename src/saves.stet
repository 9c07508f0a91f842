// What's saved for one seed, and how it's written. This knows nothing about files.
import json { Json }
import ./attempts { Attempt, fits }
import ./levels { Level }
import ./radio { Broadcast }

pub data SavedLevel {
  plan: List<Broadcast>,
  plan_changed: Moment,         // settles which of two windows' plans is kept
  best_plan: List<Broadcast>?,  // the broadcasts and not their score, so that it can be checked
  hints_taken: Size,
}

pub data Save { seed: Int, level_index: Size, levels: List<SavedLevel> }

pub Save is Json { is_saved = true }

// A seed that hasn't been played.
pub fn Save.blank(seed: Int, level_count: Size) -> Save {
  unplayed = SavedLevel { plan: [], plan_changed: Moment.epoch(), best_plan: none, hints_taken: 0 }
  Save { seed, level_index: 0, levels: List.filled(level_count, unplayed) }
}

pub fn Save.encode(self) -> Text { json.encode(self) }

// Returns none if the save is damaged.
pub fn Save.decode(contents: [u8], seed: Int, levels: [Level]) -> Save? {
  claim if result is some(save) { save.seed == seed and is_sound(save, levels) }

  save = json.decode_saved<Save>(contents) catch _ { return none }
  if save.seed == seed and save.resume(levels) is not none { save } else { none }
}

pub spec fn is_sound(save: Save, levels: [Level]) -> Bool {
  save.levels.size == levels.size
    and save.level_index < levels.size
    and every at, saved in save.levels { fits(levels[at], saved.plan, saved.best_plan) }
}

// The save has exactly these levels' broadcasts, bests and hints.
pub spec fn holds(save: Save, attempts: [Attempt]) -> Bool {
  save.levels.size == attempts.size and every at, attempt in attempts {
    save.levels[at].plan == attempt.plan
      and save.levels[at].best_plan == attempt.best_plan
      and save.levels[at].hints_taken == attempt.hints_taken
  }
}

// Each level as it was left. Returns none if the save doesn't fit the levels.
pub fn Save.resume(self, levels: [Level]) -> List<Attempt>? {
  claim (result is not none) == is_sound(self, levels)
  claim if result is some(attempts) {
    holds(self, attempts) and every at, attempt in attempts { attempt.level == levels[at] }
  }

  if @levels.size != levels.size or @level_index >= levels.size { return none }
  var attempts = List<Attempt>()
  for at, saved in @levels {
    attempts.push(try Attempt.resume(levels[at], saved.plan, saved.hints_taken, saved.best_plan))
  }

  attempts
}
