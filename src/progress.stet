// What q would lose. A broadcast or a best is progress. A hint, the level that the player is on and
// the taking back of broadcasts aren't.
import ./attempts { Attempt }
import ./merging { beats, is_as_good, merge_level }
import ./saves { Save }
import ./sent_list { undoes_to }

// Whether a game that isn't saved at all has anything to lose.
pub fn has_progress(attempts: [Attempt]) -> Bool {
  claim result == not has_no_progress(attempts)

  attempts.any(attempt => attempt.best() is not none or not attempt.sent.is_empty())
}

// Whether merging a window's game into the save would add a broadcast or a better best.
pub fn lacks_progress(save: Save, mine: Save) -> Bool {
  require mine.levels.size == save.levels.size
  claim result == not has_progress_of(save, mine)

  for at, saved in save.levels {
    merged = merge_level(saved, mine.levels[at])
    if beats(merged, saved) or not saved.sent.has_sent(merged.sent.plan) { return true }
  }

  false
}

pub spec fn has_no_progress(attempts: [Attempt]) -> Bool {
  every attempt in attempts { attempt.sent.is_empty() and attempt.best_plan is none }
}

// The save has a best that's as good as each of mine, and all of my broadcasts in each level where
// nobody has changed them since.
pub spec fn has_progress_of(save: Save, mine: Save) -> Bool {
  save.levels.size == mine.levels.size and every at, saved in save.levels {
    is_as_good(saved.best_plan, mine.levels[at].best_plan)
      and (saved.plan_changed >= mine.levels[at].plan_changed
        or undoes_to(saved.sent.plan, saved.sent.ends, mine.levels[at].sent.plan))
  }
}
