// Makes a level from a solution.
//
// A roster that's picked blindly often has a shortcut that beats its solution, which makes par
// meaningless and a hard level easy. So robots are hired one at a time, each to spoil the best
// shortcut that's left.
part proofs/generator

import random { Rng }
import ./campaign { Recipe, Shape, recipes }
import ./levels { Entry, Level, gathers_exactly, is_allowed, marked, needs_more_than }
import ./radio { Broadcast, Condition, condition_count, cost, ends_gathered, gathers, only_recalls }
import ./robots { Color, Drive, Load, Robot, aisles, traits }
import ./solver { cheapest_plan }

const min_faulty = 3  // Fewer don't make a pattern.

// Nothing beats par, and a level that allows sending back can't be won on par without it.
pub spec fn has_no_shortcut(level: Level) -> Bool {
  needs_more_than(level.par - 1, level.roster, level.allows_send_back)
    and if level.allows_send_back { needs_more_than(level.par, level.roster, false) }
}

// The same seed always gives the same levels.
pub fn generate_levels(seed: Int) -> List<Level> {
  claim result.size == recipes.size
  claim every level in result { has_no_shortcut(level) }

  List.filled_by(recipes.size, index => {
    var rng = random.stream(seed, index)
    generate(recipes[index], edit rng)
  })
}

fn generate(recipe: Recipe, edit rng: Rng) -> Level {
  claim has_no_shortcut(result)

  loop {
    solution = recipe.shapes.map(shape => random_broadcast(shape, edit rng))
    crew = hire(solution, recipe.per_aisle, edit rng) else continue
    level = Level.new(crew, solution)
    if level.roster.count(entry => entry.is_faulty) >= min_faulty { return level }
  }
}

// Each condition is about a different trait, so the filter can't contradict itself.
fn random_broadcast(shape: Shape, edit rng: Rng) -> Broadcast {
  var filter = List<Condition>()
  for at, values in rng.sample(traits, shape.wanted + shape.unwanted) {
    filter.push(Condition { feature: values[rng.below(values.size)], is_wanted: at < shape.wanted })
  }

  Broadcast { order: shape.order, filter }
}

// Fills the aisles. Returns none if they fill up while the solution still has a shortcut.
fn hire(solution: [Broadcast], per_aisle: Size, edit rng: Rng) -> List<Robot>? {
  claim if result is some(hired) { spoils_shortcuts(hired, solution) }

  var applicants = every_robot(), crew = List<Robot>()
  rng.shuffle(edit applicants)
  while shortcut(crew, solution) is some(rival) {
    spoiler = try applicants.find_where(robot => {
      has_room(crew, robot, per_aisle) and gathers(rival, robot) != gathers(solution, robot)
    })

    crew.push(applicants.remove(spoiler))
  }

  // More robots can't bring a shortcut back. These keep about two in five faulty, where they can.
  while applicants.find_where(robot => has_room(crew, robot, per_aisle)) is some(anyone) {
    needs_faulty = 5 * crew.count(robot => gathers(solution, robot)) < 2 * crew.size
    preferred = applicants.find_where(robot => {
      has_room(crew, robot, per_aisle) and gathers(solution, robot) == needs_faulty
    })

    crew.push(applicants.remove(preferred else anyone))
  }

  rng.shuffle(edit crew)  // The order of hiring would give the spoilers away.
  crew
}

// A plan that beats the solution, or that ties with it and never has to send anyone back.
fn shortcut(crew: [Robot], solution: [Broadcast]) -> List<Broadcast>? {
  claim if result is none { spoils_shortcuts(crew, solution) }

  roster = marked(crew, solution)
  par = condition_count(solution)
  if only_recalls(solution) { return cheapest_plan(roster, false, par - 1) }
  cheapest_plan(roster, true, par - 1) else cheapest_plan(roster, false, par)
}

fn has_room(crew: [Robot], robot: Robot, per_aisle: Size) -> Bool {
  crew.count(hired => hired.aisle == robot.aisle) < per_aisle
}

fn every_robot() -> List<Robot> {
  var all = List<Robot>()
  for color in Color.all {
    for aisle in aisles {
      for load in Load.all {
        for drive in Drive.all { all.push(Robot { color, aisle, load, drive }) }
      }
    }
  }

  all
}
