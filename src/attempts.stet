// The player's go at one level: the broadcasts that are out, and the best win so far.
part proofs/attempts

import ./levels { Level, gathers_exactly, is_allowed, wins }
import ./radio {
  Broadcast, End, condition_count, cost, describes, ends_gathered, gathers, only_recalls,
  top_yields,
}
import ./robots { Robot }
import ./sent_list { SentList, joined, latest_end }

pub type Attempt {
  pub readonly level: Level,
  pub readonly sent: SentList = SentList.new(),
  pub readonly hints_taken: Size = 0,
  pub readonly best_plan: List<Broadcast>? = none,
  // These two aren't saved.
  pub readonly cleared: SentList? = none,   // the last list that a restart cleared
  pub readonly changed_end: End = :bottom,  // where the list last changed, for the radio to show
}
  claim if @cleared is some(list) { is_allowed(list.plan, @level.allows_send_back) }
  // A best score always comes from broadcasts that won.
  claim if @best_plan is some(best) { gathers_exactly(best, @level.roster) }
  // Nobody is sent back before the levels that allow it.
  claim @level.allows_send_back or every broadcast in @sent.plan { broadcast.order is :recall }
  claim if @best_plan is some(best) { is_allowed(best, @level.allows_send_back) }
  // These cover methods that are added later, too.
  claim every method { @level == old @level and keeps_best(old self, self) }

// The best score stays as it was, unless the broadcasts that are out now have won with a lower one.
pub spec fn keeps_best(before: Attempt, after: Attempt) -> Bool {
  if after.best_plan == before.best_plan { return true }
  after.best_plan == after.sent.plan
    and gathers_exactly(after.sent.plan, after.level.roster)
    and if before.best_plan is some(best) { cost(after.sent.plan) < cost(best) }
}

pub type SendBackLocked {}

pub fn Attempt.new(take level: Level) -> Attempt {
  claim result.level == old level and result.sent.is_empty() and result.best_plan is none

  Attempt { level }
}

// Picks up a level that was played before. Returns none if the level couldn't have been left so.
pub fn Attempt.resume(
  level: Level,
  sent: SentList,
  hints_taken: Size,
  best_plan: List<Broadcast>?,
) -> Attempt? {
  claim (result is not none) == fits(level, sent.plan, best_plan)
  claim if result is some(resumed) {
    resumed.level == level
      and resumed.sent == sent
      and resumed.hints_taken == hints_taken
      and resumed.best_plan == best_plan
  }

  if not can_resume(level, sent.plan, best_plan) { return none }
  Attempt { level, sent, hints_taken, best_plan }
}

pub fn can_resume(level: Level, plan: [Broadcast], best_plan: List<Broadcast>?) -> Bool {
  claim result == fits(level, plan, best_plan)

  if not (level.allows_send_back or only_recalls(plan)) { return false }
  best = best_plan else return true
  (level.allows_send_back or only_recalls(best)) and wins(best, level.roster)
}

// The level allows all of these broadcasts, and the best ones win the level.
pub spec fn fits(level: Level, plan: [Broadcast], best_plan: List<Broadcast>?) -> Bool {
  is_allowed(plan, level.allows_send_back)
    and if best_plan is some(best) {
      is_allowed(best, level.allows_send_back) and gathers_exactly(best, level.roster)
    }
}

pub fn Attempt.is_gathered(self, robot: Robot) -> Bool {
  claim result == ends_gathered(@sent.plan, robot)

  gathers(@sent.plan, robot)
}

pub fn Attempt.is_won(self) -> Bool {
  claim result == every entry in @level.roster { @is_gathered(entry.robot) == entry.is_faulty }

  wins(@sent.plan, @level.roster)
}

pub fn Attempt.score(self) -> Int {
  claim result == cost(@sent.plan)

  condition_count(@sent.plan)
}

pub fn Attempt.best(self) -> Int? {
  claim if @best_plan is some(best) {
    result is some(score) and score == cost(best)
  } else {
    result is none
  }

  @best_plan.map(best => condition_count(best))
}

pub fn Attempt.send(edit self, broadcast: Broadcast, end: End = :bottom) {
  claim fails == (broadcast.order is :send_back and not @level.allows_send_back)
  claim if fails { self == old self } else { @sent.plan == joined(old @sent.plan, broadcast, end) }

  // It moves every robot that it describes, unless one below it does too, and no others.
  claim if succeeds {
    every robot: Robot {
      ends_gathered(@sent.plan, robot)
        == if describes(broadcast.filter, robot)
            and not (end is :top
              and any below in old @sent.plan { describes(below.filter, robot) }) {
                broadcast.order is :recall
              } else {
                ends_gathered(old @sent.plan, robot)
              }
    }
  }

  // A win is recorded.
  claim if succeeds and @is_won() { @best_plan is some(best) and cost(best) <= cost(@sent.plan) }

  if broadcast.order is :send_back and not @level.allows_send_back { fail SendBackLocked {} }
  proof top_yields(broadcast, @sent.plan)
  @sent.add(broadcast, end)
  @changed_end = end
  if @is_won() and not (@best() is some(best) and best <= @score()) { @best_plan = @sent.plan }
}

// Takes back the broadcast that was sent last, whichever end it's at, and returns it.
pub fn Attempt.undo(edit self) -> Broadcast? {
  claim old @sent.plan
    == if result is some(last) { joined(@sent.plan, last, latest_end(old @sent.ends)) } else { [] }
  claim @best_plan == old @best_plan

  @changed_end = @sent.next_to_undo()
  @sent.undo()
}

pub fn Attempt.restart(edit self) {
  claim @sent.is_empty() and @best_plan == old @best_plan
  claim if (old @sent).is_empty() { self == old self }

  if @sent.is_empty() { return }
  @cleared = replace(edit @sent, SentList.new())
}

// With no broadcasts out, brings back the last list that was cleared, once. Returns whether it did.
pub fn Attempt.bring_back(edit self) -> Bool {
  claim if (old @sent).is_empty() and old @cleared is some(list) {
    result and @sent == list and @cleared is none
  } else {
    not result and self == old self
  }

  claim @best_plan == old @best_plan and @hints_taken == old @hints_taken

  if not @sent.is_empty() { return false }
  @sent = @cleared.take() else return false
  @changed_end = @sent.next_to_undo()
  true
}

pub fn Attempt.take_hint(edit self) {
  claim @hints_taken == old @hints_taken + 1
  claim @sent == old @sent and @best_plan == old @best_plan

  @hints_taken += 1
}
