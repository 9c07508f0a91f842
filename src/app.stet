// The state of the game, and what the player can do to it. This knows nothing about the screen.
import ./attempts { Attempt }
import ./levels { Level }
import ./radio { Broadcast, Condition }
import ./robots { Feature }

pub type App {
  pub readonly attempts: List<Attempt>,
  pub readonly level_index: Size,
  pub readonly draft: Broadcast = Broadcast {},  // the broadcast that's being put together
} where level_index < attempts.size

pub fn App.new(levels: [Level], level_index: Size = 0) -> App {
  require level_index < levels.size

  App { attempts: levels.map(level => Attempt.new(level)), level_index }
}

pub fn App.attempt(self) -> read Attempt { @attempts[@level_index] }

// Asks for a feature, then rules it out, and then drops it from the filter.
pub fn App.cycle(edit self, feature: Feature) {
  edit filter = @draft.filter
  at = filter.find_where(condition => condition.feature == feature)
    else return filter.push(Condition { feature })
  if filter[at].is_wanted { filter[at].is_wanted = false } else { _ = filter.remove(at) }
}

pub fn App.drop_last_condition(edit self) { _ = @draft.filter.pop() }

pub fn App.clear_draft(edit self) { @draft = Broadcast {} }

pub fn App.next_level(edit self) {
  if @level_index + 1 < @attempts.size { @go_to(@level_index + 1) }
}

pub fn App.previous_level(edit self) {
  if @level_index > 0 { @go_to(@level_index - 1) }
}

fn App.go_to(edit self, level_index: Size) {
  require level_index < @attempts.size

  @level_index = level_index
  @clear_draft()
}
