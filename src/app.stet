// The state of the game, and what the player can do to it. This knows nothing about the screen.
import ./attempts { Attempt }
import ./levels { Level }

pub type App { pub readonly attempts: List<Attempt>, pub readonly level_index: Size }
  where level_index < attempts.size

pub fn App.new(levels: [Level], level_index: Size = 0) -> App {
  require level_index < levels.size

  App { attempts: levels.map(level => Attempt.new(level)), level_index }
}

pub fn App.attempt(self) -> read Attempt { @attempts[@level_index] }

pub fn App.next_level(edit self) {
  if @level_index + 1 < @attempts.size { @go_to(@level_index + 1) }
}

pub fn App.previous_level(edit self) {
  if @level_index > 0 { @go_to(@level_index - 1) }
}

fn App.go_to(edit self, level_index: Size) {
  require level_index < @attempts.size

  @level_index = level_index
}
