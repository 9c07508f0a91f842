// What's saved for one seed, and the game that resumes from it. This knows nothing about files.
import ./attempts { Attempt, can_resume, fits }
import ./levels { Level }
import ./radio { Broadcast }
import ./sent_list { SentList }

pub data SavedLevel {
  sent: SentList,
  plan_changed: Moment,         // settles which of two windows' plans is kept
  best_plan: List<Broadcast>?,  // the broadcasts and not their score, so that it can be checked
  hints_taken: Size,
}

pub data Save { seed: Int, level_index: Size, levels: List<SavedLevel> }

// A seed that hasn't been played.
pub fn Save.blank(seed: Int, level_count: Size) -> Save {
  claim every saved in result.levels { saved.sent.is_empty() and saved.best_plan is none }

  unplayed = SavedLevel {
    sent: SentList.new(),
    plan_changed: Moment.epoch(),
    best_plan: none,
    hints_taken: 0,
  }

  Save { seed, level_index: 0, levels: List.filled(level_count, unplayed) }
}

// When each level's list was last changed.
pub fn Save.dates(self) -> List<Moment> { @levels.map(saved => saved.plan_changed) }

// Whether `resume` would work. Every read of a file asks this, so it copies nothing.
pub fn Save.can_resume(self, levels: [Level]) -> Bool {
  claim result == is_sound(self, levels)

  if @levels.size != levels.size or @level_index >= levels.size { return false }
  for at, saved in @levels {
    if not can_resume(levels[at], saved.sent.plan, saved.best_plan) { return false }
  }

  true
}

pub spec fn is_sound(save: Save, levels: [Level]) -> Bool {
  save.levels.size == levels.size
    and save.level_index < levels.size
    and every at, saved in save.levels { fits(levels[at], saved.sent.plan, saved.best_plan) }
}

// The save has exactly these levels' broadcasts, bests and hints.
pub spec fn holds(save: Save, attempts: [Attempt]) -> Bool {
  save.levels.size == attempts.size and every at, attempt in attempts {
    save.levels[at].sent == attempt.sent
      and save.levels[at].best_plan == attempt.best_plan
      and save.levels[at].hints_taken == attempt.hints_taken
  }
}

// Each level as it was left. Returns none if the save doesn't fit the levels.
pub fn Save.resume(self, levels: [Level]) -> List<Attempt>? {
  claim (result is not none) == is_sound(self, levels)
  claim if result is some(attempts) {
    holds(self, attempts) and every at, attempt in attempts { attempt.level == levels[at] }
  }

  if @levels.size != levels.size or @level_index >= levels.size { return none }
  var attempts = List<Attempt>()
  for at, saved in @levels {
    attempts.push(try Attempt.resume(levels[at], saved.sent, saved.hints_taken, saved.best_plan))
  }

  attempts
}

// Whether it has exactly this game.
pub fn Save.is_of(self, attempts: [Attempt], level_index: Size) -> Bool {
  require attempts.size == @levels.size
  claim result == (@level_index == level_index and holds(self, attempts))

  for at, attempt in attempts {
    saved = @levels[at]
    if saved.sent != attempt.sent or saved.best_plan != attempt.best_plan { return false }
    if saved.hints_taken != attempt.hints_taken { return false }
  }

  @level_index == level_index
}
