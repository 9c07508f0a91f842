// What's saved for one seed. This knows nothing about files.
import ./attempts { Attempt, fits }
import ./levels { Level }
import ./radio { Broadcast, condition_count, cost }
import ./save_format { decode }
import ./sent_list { SentList, undoes_to }

pub data SavedLevel {
  sent: SentList,
  plan_changed: Moment,         // settles which of two windows' plans is kept
  best_plan: List<Broadcast>?,  // the broadcasts and not their score, so that it can be checked
  hints_taken: Size,
}

pub data Save { seed: Int, level_index: Size, levels: List<SavedLevel> }

// A seed that hasn't been played.
pub fn Save.blank(seed: Int, level_count: Size) -> Save {
  claim every saved in result.levels { saved.sent.is_empty() and saved.best_plan is none }

  unplayed = SavedLevel {
    sent: SentList.new(),
    plan_changed: Moment.epoch(),
    best_plan: none,
    hints_taken: 0,
  }

  Save { seed, level_index: 0, levels: List.filled(level_count, unplayed) }
}

pub spec fn is_sound(save: Save, levels: [Level]) -> Bool {
  save.levels.size == levels.size
    and save.level_index < levels.size
    and every at, saved in save.levels { fits(levels[at], saved.sent.plan, saved.best_plan) }
}

// The save has exactly these levels' broadcasts, bests and hints.
pub spec fn holds(save: Save, attempts: [Attempt]) -> Bool {
  save.levels.size == attempts.size and every at, attempt in attempts {
    save.levels[at].sent == attempt.sent
      and save.levels[at].best_plan == attempt.best_plan
      and save.levels[at].hints_taken == attempt.hints_taken
  }
}

// Each level as it was left. Returns none if the save doesn't fit the levels.
pub fn Save.resume(self, levels: [Level]) -> List<Attempt>? {
  claim (result is not none) == is_sound(self, levels)
  claim if result is some(attempts) {
    holds(self, attempts) and every at, attempt in attempts { attempt.level == levels[at] }
  }

  if @levels.size != levels.size or @level_index >= levels.size { return none }
  var attempts = List<Attempt>()
  for at, saved in @levels {
    attempts.push(try Attempt.resume(levels[at], saved.sent, saved.hints_taken, saved.best_plan))
  }

  attempts
}

// What to write in place of a file's contents, which are none if there's no file yet. Returns none
// if they're damaged. With `overrules`, each list that has been changed replaces the saved one.
pub fn Save.merge_into(self, contents: [u8]?, levels: [Level], overrules: Bool) -> Save? {
  require @levels.size == levels.size
  claim if contents is some(saved) {
    match decode(saved, @seed, levels) {
      some(was) => result is some(merged)
        and loses_nothing(was, merged)
        and if overrules { has_changes_of(self, was, merged) }
      none => result is none
    }
  } else {
    result is not none
  }

  claim if result is some(merged) { merged.seed == @seed and loses_nothing(self, merged) }

  // The game never damages a save itself.
  claim if is_sound(self, levels) and result is some(merged) { is_sound(merged, levels) }

  saved = contents else return Save.blank(@seed, levels.size).merge(self)
  was = try decode(saved, @seed, levels)
  was.merge(if overrules { @dated_after(was) } else { self })
}

// Only a list that has been changed has a date.
fn SavedLevel.is_dated(self) -> Bool { @plan_changed > Moment.epoch() }

// Each list is mine if I've changed it, and otherwise any that was saved stays.
spec fn has_changes_of(mine: Save, before: Save, after: Save) -> Bool {
  every at, my in mine.levels {
    kept = if my.is_dated() { my } else { before.levels[at] }
    is_end_of_time = before.levels[at].plan_changed + 1us == before.levels[at].plan_changed
    if kept.is_dated() and not is_end_of_time { after.levels[at].sent == kept.sent }
  }
}

// The same game, with each list that has been changed dated after the saved one.
pub fn Save.dated_after(self, saved: Save) -> Save {
  require saved.levels.size == @levels.size

  levels = List.filled_by(@levels.size, at => {
    var level = copy @levels[at]
    if level.is_dated() {
      level.plan_changed = max(level.plan_changed, saved.levels[at].plan_changed + 1us)
    }

    level
  })

  Save { ..self, levels }
}

// No best is worse or missing, no hint is uncounted, and no level's broadcasts are older.
pub spec fn loses_nothing(before: Save, after: Save) -> Bool {
  after.levels.size == before.levels.size and every at, was in before.levels {
    is_as_good(after.levels[at].best_plan, was.best_plan)
      and after.levels[at].hints_taken >= was.hints_taken
      and after.levels[at].plan_changed >= was.plan_changed
  }
}

// What the save becomes when a window saves its game over it.
pub fn Save.merge(self, mine: Save) -> Save {
  require mine.levels.size == @levels.size
  claim result.seed == mine.seed and result.level_index == mine.level_index
  claim result.levels.size == @levels.size
  claim every at, merged in result.levels { is_merged(@levels[at], mine.levels[at], merged) }

  Save { ..mine, levels: List.filled_by(@levels.size, at => @levels[at].merge(mine.levels[at])) }
}

fn SavedLevel.merge(self, mine: SavedLevel) -> SavedLevel {
  claim is_merged(self, mine, result)

  var merged = copy self
  if mine.plan_changed > @plan_changed {
    merged.sent = mine.sent
    merged.plan_changed = mine.plan_changed
  }

  if mine.beats(self) { merged.best_plan = mine.best_plan }
  merged.hints_taken = max(@hints_taken, mine.hints_taken)
  merged
}

fn SavedLevel.beats(self, other: SavedLevel) -> Bool {
  claim result == not is_as_good(other.best_plan, @best_plan)

  best = @best_plan else return false
  others = other.best_plan else return true
  condition_count(best) < condition_count(others)
}

// It has the lower best, the higher count of hints, and the broadcasts that were changed last.
pub spec fn is_merged(saved: SavedLevel, mine: SavedLevel, merged: SavedLevel) -> Bool {
  latest = if mine.plan_changed > saved.plan_changed { mine } else { saved }
  merged.sent == latest.sent
    and merged.plan_changed == latest.plan_changed
    and (merged.best_plan == saved.best_plan or merged.best_plan == mine.best_plan)
    and is_as_good(merged.best_plan, saved.best_plan)
    and is_as_good(merged.best_plan, mine.best_plan)
    and merged.hints_taken == max(saved.hints_taken, mine.hints_taken)
}

pub spec fn is_as_good(best_plan: List<Broadcast>?, other: List<Broadcast>?) -> Bool {
  if other is some(rival) { best_plan is some(best) and cost(best) <= cost(rival) }
}

// Whether merging a window's game into it would add a broadcast or a better best.
pub fn Save.lacks_progress(self, mine: Save) -> Bool {
  require mine.levels.size == @levels.size
  claim result == not has_progress_of(self, mine)

  for at, saved in @levels {
    merged = saved.merge(mine.levels[at])
    if merged.beats(saved) or not saved.sent.has_sent(merged.sent.plan) { return true }
  }

  false
}

// It has a best that's as good as each of mine, and all of my broadcasts in each level where nobody
// has changed them since.
pub spec fn has_progress_of(save: Save, mine: Save) -> Bool {
  save.levels.size == mine.levels.size and every at, saved in save.levels {
    is_as_good(saved.best_plan, mine.levels[at].best_plan)
      and (saved.plan_changed >= mine.levels[at].plan_changed
        or undoes_to(saved.sent.plan, saved.sent.ends, mine.levels[at].sent.plan))
  }
}

// Whether it has exactly this game.
pub fn Save.is_of(self, attempts: [Attempt], level_index: Size) -> Bool {
  require attempts.size == @levels.size
  claim result == (@level_index == level_index and holds(self, attempts))

  for at, attempt in attempts {
    saved = @levels[at]
    if saved.sent != attempt.sent or saved.best_plan != attempt.best_plan { return false }
    if saved.hints_taken != attempt.hints_taken { return false }
  }

  @level_index == level_index
}

// Brings a window's own copy up to date with its game. A plan that has changed is dated after the
// one that's on the disk, even if the clock has been set back.
pub fn Save.record(edit self, attempts: [Attempt], level_index: Size, now: Moment, on_disk: Save) {
  require attempts.size == @levels.size, on_disk.levels.size == @levels.size
  claim @seed == old @seed and @level_index == level_index and holds(self, attempts)

  // So merely visiting a level replaces no other window's broadcasts.
  claim every at, was in old @levels {
    if was.sent == attempts[at].sent { @levels[at].plan_changed == was.plan_changed }
  }

  @level_index = level_index
  @levels = List.filled_by(attempts.size, at => {
    (attempt, was) = (attempts[at], @levels[at])
    next = max(now, max(was.plan_changed, on_disk.levels[at].plan_changed) + 1us)
    SavedLevel {
      sent: attempt.sent,
      plan_changed: if was.sent == attempt.sent { was.plan_changed } else { next },
      best_plan: attempt.best_plan,
      hints_taken: attempt.hints_taken,
    }
  })
}
