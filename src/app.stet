// The state of the game, and what the player can do to it. This knows nothing about the screen.
part proofs/app

import ./attempts { Attempt, keeps_best }
import ./autosave { Autosave, has_saved }
import ./hints { hints_for }
import ./levels { Level }
import ./progress { has_no_progress, has_progress }
import ./radio { Broadcast, Condition, End, cost }
import ./robots { Feature }
import ./saves { holds, is_sound }
import ./sent_list { joined, latest_end }

pub type Dialog = help | scores

pub type App {
  pub readonly seed: Int,  // what the levels were generated from
  pub readonly attempts: List<Attempt>,
  pub readonly level_index: Size,
  pub readonly draft: Broadcast = Broadcast {},  // the broadcast that's being put together
  is_hint_hidden: Bool = false,                  // A restart shows the tip in its place.
  pub dialog: Dialog? = none,
  pub is_asking_to_quit: Bool = false,      // This covers any dialog, and shows at any size.
  pub readonly autosave: Autosave? = none,  // none under --no-save
} where level_index < attempts.size
  // So Enter is never refused.
  claim @draft.order is :recall or @attempts[@level_index].level.allows_send_back
  // These cover methods that are added later, too.
  claim every method { keeps_scores(old @attempts, @attempts) }
  claim every method { changes_only(old @level_index, old @attempts, @attempts) }
  claim every method except [send_draft, undo, restart] {
    every at, attempt in old @attempts { @attempts[at].sent == attempt.sent }
  }
  claim every method except [undo, restart] {
    every at, attempt in old @attempts { @attempts[at].cleared == attempt.cleared }
  }
  claim every method { (@autosave is none) == (old @autosave is none) }
  // Nothing else switches a broadcast that has conditions between recalling and sending back.
  claim every method except [switch_order, send_draft, undo, restart] {
    @draft.order == old @draft.order
      or (old @draft.filter).is_empty()
      or @level_index != old @level_index
  }

// Every level stays the same puzzle, and its best score changes only by a better win.
spec fn keeps_scores(before: [Attempt], after: [Attempt]) -> Bool {
  after.size == before.size and every at, attempt in before {
    after[at].level == attempt.level and keeps_best(attempt, after[at])
  }
}

// The part of that which holds over several changes: the same puzzles, and no best is worse.
pub spec fn loses_no_score(before: [Attempt], after: [Attempt]) -> Bool {
  after.size == before.size and every at, attempt in before {
    after[at].level == attempt.level
      and if attempt.best_plan is some(earlier) {
        after[at].best_plan is some(best) and cost(best) <= cost(earlier)
      }
  }
}

pub spec fn has_nothing_to_lose(app: App) -> Bool {
  autosave = app.autosave else return has_no_progress(app.attempts)
  has_saved(autosave, app.attempts)
}

// Everything is the same, apart from how it's saved and whether the player is asked about quitting.
pub spec fn is_same_game(before: App, after: App) -> Bool {
  after == App { ..before, is_asking_to_quit: after.is_asking_to_quit, autosave: after.autosave }
}

// Nothing changes in any level but this one.
spec fn changes_only(level_index: Int, before: [Attempt], after: [Attempt]) -> Bool {
  after.size == before.size
    and every at, attempt in before { at == level_index or after[at] == attempt }
}

pub fn App.new(seed: Int, levels: [Level], level_index: Size = 0) -> App {
  require level_index < levels.size
  claim result.attempts.map(attempt => attempt.level) == levels
  claim every attempt in result.attempts { attempt.sent.is_empty() and attempt.best_plan is none }

  App { seed, attempts: levels.map(level => Attempt.new(level)), level_index }
}

// Opens a seed's game, at this level or else where it was left. Fails if its save is damaged.
pub fn App.open(seed: Int, levels: [Level], level_index: Size? = none) -> App {
  autosave = Autosave.open(seed, levels)
  start = level_index else autosave.mine.level_index
  App.resume(autosave, levels, start)
}

// Picks a game up from what was opened, and keeps it saved from then on.
fn App.resume(take autosave: Autosave, levels: [Level], level_index: Size) -> App {
  proved require is_sound(autosave.mine, levels)
  require level_index < levels.size
  claim result.seed == old autosave.mine.seed and result.level_index == level_index
  claim holds(old autosave.mine, result.attempts) and result.autosave is not none
  claim every at, attempt in result.attempts { attempt.level == levels[at] }

  attempts = autosave.mine.resume(levels) else panic("the save fits its levels")
  App { seed: autosave.mine.seed, attempts, level_index, autosave }
}

pub fn App.save(edit self) {
  if edit @autosave is some(autosave) { autosave.save(@attempts, @level_index) }
}

pub fn App.save_if_changed(edit self) {
  if edit @autosave is some(autosave) { autosave.save_if_changed(@attempts, @level_index) }
}

pub fn App.save_before_quitting(edit self) {
  claim if @autosave is not none { Autosave.save_before_quitting called }

  if edit @autosave is some(autosave) { autosave.save_before_quitting(@attempts, @level_index) }
}

// Why the game isn't saved, if it should be.
pub fn App.save_failure(self) -> Text? { (try @autosave).failure }

pub fn App.attempt(self) -> read Attempt { @attempts[@level_index] }

// Asks for a feature, then rules it out, and then drops it from the filter.
pub fn App.cycle(edit self, feature: Feature) {
  edit filter = @draft.filter
  at = filter.find_where(condition => condition.feature == feature)
    else return filter.push(Condition { feature })
  if filter[at].is_wanted { filter[at].is_wanted = false } else { _ = filter.remove(at) }
}

pub fn App.drop_last_condition(edit self) { _ = @draft.filter.pop() }

// Drops the conditions, or if there are none, switches back to recalling.
pub fn App.drop_conditions_or_order(edit self) {
  claim @level_index == old @level_index and @draft.filter.is_empty()
  claim if (old @draft.filter).is_empty() { @draft.order is :recall }

  if @draft.filter.is_empty() { @draft.order = :recall } else { @draft.filter.clear() }
}

pub fn App.switch_order(edit self) {
  @draft.order = if @draft.order is :recall and @attempt().level.allows_send_back {
    :send_back
  } else {
    :recall
  }
}

pub fn App.send_draft(edit self, end: End) {
  claim @level_index == old @level_index
  claim @attempt().sent.plan == joined((old self).attempt().sent.plan, old @draft, end)
  claim if @attempt().is_won() {
    @attempt().best_plan is some(best) and cost(best) <= cost(@attempt().sent.plan)
  }

  @attempts[@level_index].send(@draft, end) catch _ {
    prove false  // The proof shows that this is never reached.
    panic("the draft's order is one that the level allows")
  }

  @draft = Broadcast {}
}

// The broadcast that's taken back becomes the draft, since it usually needs only a small change.
// With none to take back, a list that was cleared comes back.
pub fn App.undo(edit self) {
  spec was = (old self).attempt()
  claim @level_index == old @level_index
  claim if not was.sent.is_empty() {
    joined(@attempt().sent.plan, @draft, latest_end(was.sent.ends)) == was.sent.plan
      and @attempt().cleared == was.cleared
  } else if was.cleared is some(list) {
    @attempt().sent == list and @attempt().cleared is none and @draft == Broadcast {}
  } else {
    @attempt().sent.is_empty() and @draft == old @draft
  }

  if @attempts[@level_index].bring_back() {
    @draft = Broadcast {}
  } else if @attempts[@level_index].undo() is some(last) {
    @draft = last
  }
}

pub fn App.restart(edit self) {
  claim @level_index == old @level_index and @attempt().sent.is_empty()
  claim if (old self).attempt().sent.is_empty() { @attempt() == (old self).attempt() }

  @attempts[@level_index].restart()
  @draft = Broadcast {}
  @is_hint_hidden = true
}

// Shows the latest hint again if it's hidden, and otherwise the next one.
pub fn App.take_hint(edit self) {
  has_hidden_hint = @is_hint_hidden and @attempt().hints_taken > 0
  if not has_hidden_hint { @attempts[@level_index].take_hint() }
  @is_hint_hidden = false
}

// The latest hint, unless it's hidden. After the last one, they start over.
pub fn App.hint(self) -> Text? {
  taken = @attempt().hints_taken
  if taken == 0 or @is_hint_hidden { return none }
  hints = hints_for(@attempt().level.solution)
  hints[(taken - 1) % hints.size]
}

// Whether the level is won, and the player hasn't begun another broadcast.
pub fn App.is_finished(self) -> Bool { @attempt().is_won() and @draft == Broadcast {} }

// Whether quitting would lose a broadcast or a score.
pub fn App.has_unsaved_progress(self) -> Bool {
  autosave = @autosave else return has_progress(@attempts)
  autosave.has_unsaved_progress(@attempts)
}

// Goes on from a level that's won. The scores come after the last one.
pub fn App.carry_on(edit self) {
  if @level_index + 1 < @attempts.size { @next_level() } else { @dialog = :scores }
}

pub fn App.next_level(edit self) {
  if @level_index + 1 < @attempts.size { @go_to(@level_index + 1) }
}

pub fn App.previous_level(edit self) {
  if @level_index > 0 { @go_to(@level_index - 1) }
}

fn App.go_to(edit self, level_index: Size) {
  require level_index < @attempts.size, level_index != @level_index

  @draft = Broadcast {}
  @is_hint_hidden = false
  @level_index = level_index
}
