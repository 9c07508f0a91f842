// The player's go at one level: the broadcasts that are out, and the best win so far.
part proofs/attempts

import ./levels { Level, gathers_exactly, is_allowed, wins }
import ./radio {
  Broadcast, End, condition_count, cost, describes, ends_gathered, gathers, only_recalls,
  top_yields,
}
import ./robots { Robot }

// The last list that a restart cleared, with its order of undo.
pub data Cleared { plan: List<Broadcast>, ends: List<End> }

pub type Attempt {
  pub readonly level: Level,
  pub readonly plan: List<Broadcast> = [],
  // Where each broadcast was sent, oldest first, so that undo can find the latest. It begins with
  // the first that went to the top, since all that came before that one went to the bottom.
  pub readonly ends: List<End> = [],
  pub readonly hints_taken: Size = 0,
  pub readonly best_plan: List<Broadcast>? = none,
  pub readonly cleared: Cleared? = none,  // This isn't saved.
}
  claim @ends.size <= @plan.size
  claim if @cleared is some(list) {
    list.ends.size <= list.plan.size and is_allowed(list.plan, @level.allows_send_back)
  }
  // A best score always comes from broadcasts that won.
  claim if @best_plan is some(best) { gathers_exactly(best, @level.roster) }
  // Nobody is sent back before the levels that allow it.
  claim @level.allows_send_back or every sent in @plan { sent.order is :recall }
  claim if @best_plan is some(best) { is_allowed(best, @level.allows_send_back) }
  // These cover methods that are added later, too.
  claim every method { @level == old @level and keeps_best(old self, self) }

// The best score stays as it was, unless the broadcasts that are out now have won with a lower one.
pub spec fn keeps_best(before: Attempt, after: Attempt) -> Bool {
  if after.best_plan == before.best_plan { return true }
  after.best_plan == after.plan
    and gathers_exactly(after.plan, after.level.roster)
    and if before.best_plan is some(best) { cost(after.plan) < cost(best) }
}

pub type SendBackLocked {}

pub fn Attempt.new(take level: Level) -> Attempt {
  claim result.level == old level and result.plan.is_empty() and result.best_plan is none

  Attempt { level }
}

// Picks up a level that was played before. Returns none if the level couldn't have been left so.
pub fn Attempt.resume(
  level: Level,
  plan: List<Broadcast>,
  ends: List<End>,
  hints_taken: Size,
  best_plan: List<Broadcast>?,
) -> Attempt? {
  claim (result is not none) == fits(level, plan, ends, best_plan)
  claim if result is some(resumed) {
    resumed.level == level
      and resumed.plan == plan
      and resumed.ends == ends
      and resumed.hints_taken == hints_taken
      and resumed.best_plan == best_plan
  }

  if ends.size > plan.size { return none }
  if not (level.allows_send_back or only_recalls(plan)) { return none }
  if best_plan is some(best) {
    if not (level.allows_send_back or only_recalls(best)) { return none }
    if not wins(best, level.roster) { return none }
  }

  Attempt { level, plan, ends, hints_taken, best_plan }
}

// The level allows all of these broadcasts, each end has one, and the best ones win the level.
pub spec fn fits(
  level: Level,
  plan: [Broadcast],
  ends: [End],
  best_plan: List<Broadcast>?,
) -> Bool {
  is_allowed(plan, level.allows_send_back)
    and ends.size <= plan.size
    and if best_plan is some(best) {
      is_allowed(best, level.allows_send_back) and gathers_exactly(best, level.roster)
    }
}

pub fn Attempt.is_gathered(self, robot: Robot) -> Bool {
  claim result == ends_gathered(@plan, robot)

  gathers(@plan, robot)
}

pub fn Attempt.is_won(self) -> Bool {
  claim result == every entry in @level.roster { @is_gathered(entry.robot) == entry.is_faulty }

  wins(@plan, @level.roster)
}

pub fn Attempt.score(self) -> Int {
  claim result == cost(@plan)

  condition_count(@plan)
}

pub fn Attempt.best(self) -> Int? {
  claim if @best_plan is some(best) {
    result is some(score) and score == cost(best)
  } else {
    result is none
  }

  @best_plan.map(best => condition_count(best))
}

// The plan with one more broadcast. The others stay as they were, and in their order.
pub spec fn joined(plan: [Broadcast], broadcast: Broadcast, end: End) -> [Broadcast] {
  if end is :top { [broadcast] + plan } else { plan + [broadcast] }
}

// Where the latest broadcast went.
pub spec fn latest_end(ends: [End]) -> End { ends.last() else :bottom }

pub fn Attempt.send(edit self, broadcast: Broadcast, end: End = :bottom) {
  claim fails == (broadcast.order is :send_back and not @level.allows_send_back)
  claim if fails { self == old self } else { @plan == joined(old @plan, broadcast, end) }

  // It moves every robot that it describes, unless one below it does too, and no others.
  claim if succeeds {
    every robot: Robot {
      ends_gathered(@plan, robot)
        == if describes(broadcast.filter, robot)
            and not (end is :top and any below in old @plan { describes(below.filter, robot) }) {
              broadcast.order is :recall
            } else {
              ends_gathered(old @plan, robot)
            }
    }
  }

  // A win is recorded.
  claim if succeeds and @is_won() { @best_plan is some(best) and cost(best) <= cost(@plan) }

  if broadcast.order is :send_back and not @level.allows_send_back { fail SendBackLocked {} }
  proof top_yields(broadcast, @plan)
  if end is :top { @plan.insert(0, broadcast) } else { @plan.push(broadcast) }
  if end is :top or not @ends.is_empty() { @ends.push(end) }
  if @is_won() and not (@best() is some(best) and best <= @score()) { @best_plan = @plan }
}

// Takes back the broadcast that was sent last, whichever end it's at, and returns it.
pub fn Attempt.undo(edit self) -> Broadcast? {
  claim old @plan
    == if result is some(last) { joined(@plan, last, latest_end(old @ends)) } else { [] }
  claim @best_plan == old @best_plan

  if @ends.pop() is some(:top) { @plan.remove(0) } else { @plan.pop() }
}

pub fn Attempt.restart(edit self) {
  claim @plan.is_empty() and @best_plan == old @best_plan
  claim if (old @plan).is_empty() { self == old self }

  if @plan.is_empty() { return }
  @cleared = Cleared { plan: @plan, ends: @ends }
  @plan.clear()
  @ends.clear()
}

// With no broadcasts out, brings back the last list that was cleared, once. Returns whether it did.
pub fn Attempt.bring_back(edit self) -> Bool {
  claim if (old @plan).is_empty() and old @cleared is some(list) {
    result and @plan == list.plan and @ends == list.ends and @cleared is none
  } else {
    not result and self == old self
  }

  claim @best_plan == old @best_plan and @hints_taken == old @hints_taken

  if not @plan.is_empty() { return false }
  list = @cleared.take() else return false
  (@plan, @ends) = (list.plan, list.ends)
  true
}

pub fn Attempt.take_hint(edit self) {
  claim @hints_taken == old @hints_taken + 1
  claim @plan == old @plan and @best_plan == old @best_plan

  @hints_taken += 1
}
