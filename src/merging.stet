// How a window's game is merged into a save that other windows share. Each change of a list gets a
// date, and the later date wins.
import ./attempts { Attempt }
import ./levels { Level }
import ./radio { Broadcast, condition_count, cost }
import ./save_format { decode }
import ./saves { Save, SavedLevel, holds, is_sound }

// Whether a window's dates can be compared with those in its save. autosave.stet says when.
pub type Footing = blind | in_step

// Brings a window's own copy up to date with its game. A plan that has changed is dated after the
// one that's on the disk, even if the clock has been set back.
pub fn record(
  edit mine: Save,
  attempts: [Attempt],
  level_index: Size,
  now: Moment,
  saved_dates: [Moment],
) {
  require attempts.size == mine.levels.size, saved_dates.size == mine.levels.size
  claim mine.seed == old mine.seed and mine.level_index == level_index and holds(mine, attempts)

  // So merely visiting a level replaces no other window's broadcasts.
  claim every at, was in old mine.levels {
    if was.sent == attempts[at].sent { mine.levels[at].plan_changed == was.plan_changed }
  }

  mine.level_index = level_index
  mine.levels = List.filled_by(attempts.size, at => {
    (attempt, was) = (attempts[at], mine.levels[at])
    next = max(now, max(was.plan_changed, saved_dates[at]) + 1us)
    SavedLevel {
      sent: attempt.sent,
      plan_changed: if was.sent == attempt.sent { was.plan_changed } else { next },
      best_plan: attempt.best_plan,
      hints_taken: attempt.hints_taken,
    }
  })
}

// Only a list that has been changed has a date.
fn is_dated(level: SavedLevel) -> Bool { level.plan_changed > Moment.epoch() }

// The same game, with each list that has been changed dated after the saved one.
pub fn dated_after(mine: Save, saved_dates: [Moment]) -> Save {
  require saved_dates.size == mine.levels.size

  levels = List.filled_by(mine.levels.size, at => {
    var level = copy mine.levels[at]
    if is_dated(level) {
      level.plan_changed = max(level.plan_changed, saved_dates[at] + 1us)
    }

    level
  })

  Save { ..mine, levels }
}

// What to write in place of a file's contents, which are none if there's no file yet. Returns none
// if they're damaged. Each list that a blind window has changed replaces the saved one.
pub fn merge_into(contents: [u8]?, mine: Save, levels: [Level], footing: Footing) -> Save? {
  require mine.levels.size == levels.size
  claim if contents is some(saved) {
    match decode(saved, mine.seed, levels) {
      some(was) => result is some(merged)
        and loses_nothing(was, merged)
        and if footing is :blind { has_changes_of(mine, was, merged) }
      none => result is none
    }
  } else {
    result is not none
  }

  claim if result is some(merged) { merged.seed == mine.seed and loses_nothing(mine, merged) }

  // The game never damages a save itself.
  claim if is_sound(mine, levels) and result is some(merged) { is_sound(merged, levels) }

  saved = contents else return merge(Save.blank(mine.seed, levels.size), mine)
  was = try decode(saved, mine.seed, levels)
  merge(was, if footing is :blind { dated_after(mine, was.dates()) } else { mine })
}

// What the save becomes when a window saves its game over it.
pub fn merge(saved: Save, mine: Save) -> Save {
  require mine.levels.size == saved.levels.size
  claim result.seed == mine.seed and result.level_index == mine.level_index
  claim result.levels.size == saved.levels.size
  claim every at, merged in result.levels { is_merged(saved.levels[at], mine.levels[at], merged) }

  levels = List.filled_by(saved.levels.size, at => merge_level(saved.levels[at], mine.levels[at]))
  Save { ..mine, levels }
}

pub fn merge_level(saved: SavedLevel, mine: SavedLevel) -> SavedLevel {
  claim is_merged(saved, mine, result)

  var merged = copy if mine.plan_changed > saved.plan_changed { mine } else { saved }
  merged.best_plan = if beats(mine, saved) { mine.best_plan } else { saved.best_plan }
  merged.hints_taken = max(saved.hints_taken, mine.hints_taken)
  merged
}

pub fn beats(level: SavedLevel, other: SavedLevel) -> Bool {
  claim result == not is_as_good(other.best_plan, level.best_plan)

  best = level.best_plan else return false
  others = other.best_plan else return true
  condition_count(best) < condition_count(others)
}

// It has the lower best, the higher count of hints, and the broadcasts that were changed last.
pub spec fn is_merged(saved: SavedLevel, mine: SavedLevel, merged: SavedLevel) -> Bool {
  latest = if mine.plan_changed > saved.plan_changed { mine } else { saved }
  merged.sent == latest.sent
    and merged.plan_changed == latest.plan_changed
    and (merged.best_plan == saved.best_plan or merged.best_plan == mine.best_plan)
    and is_as_good(merged.best_plan, saved.best_plan)
    and is_as_good(merged.best_plan, mine.best_plan)
    and merged.hints_taken == max(saved.hints_taken, mine.hints_taken)
}

pub spec fn is_as_good(best_plan: List<Broadcast>?, other: List<Broadcast>?) -> Bool {
  if other is some(rival) { best_plan is some(best) and cost(best) <= cost(rival) }
}

// No best is worse or missing, no hint is uncounted, and no level's broadcasts are older.
pub spec fn loses_nothing(before: Save, after: Save) -> Bool {
  after.levels.size == before.levels.size and every at, was in before.levels {
    is_as_good(after.levels[at].best_plan, was.best_plan)
      and after.levels[at].hints_taken >= was.hints_taken
      and after.levels[at].plan_changed >= was.plan_changed
  }
}

// Each list is mine if I've changed it, and otherwise any that was saved stays.
spec fn has_changes_of(mine: Save, before: Save, after: Save) -> Bool {
  every at, my in mine.levels {
    kept = if is_dated(my) { my } else { before.levels[at] }
    if is_dated(kept) and not is_end_of_time(before.levels[at].plan_changed) {
      after.levels[at].sent == kept.sent
    }
  }
}

// Adding to a Moment stops at the last one that there is, in the year 20237. Nothing can be dated
// after a list that has that date, so it's never replaced.
spec fn is_end_of_time(date: Moment) -> Bool { date + 1us == date }
