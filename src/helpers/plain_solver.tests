// A slow and obvious solver to compare with. It plays forward, as a player would, and tries every
// filter from every state that it can reach. It shares no code with the game.
import ../levels { Entry }

// Which robots each possible condition selects.
fn conditions(roster: [Entry]) -> List<List<Bool>> {
  labels = roster.map(entry => labels_of(entry))
  var selected = List<List<Bool>>()
  for word in "red yellow green blue 1 2 3 4 crate drum empty wheels treads legs".words() {
    selected.push(labels.map(words => words.has(word)))
    selected.push(labels.map(words => not words.has(word)))
  }

  selected
}

fn labels_of(entry: Entry) -> List<Text> {
  robot = entry.robot
  [robot.color.name, "{robot.aisle}", robot.load.name, robot.drive.name]
}

// Item n has what the filters of n conditions select, apart from what shorter ones do too.
fn filters_by_size(roster: [Entry], max_size: Int) -> List<List<List<Bool>>> {
  singles = conditions(roster)
  everyone = List.filled(roster.size, true)
  var by_size: List<List<List<Bool>>> = [[everyone]], seen = Set.of([everyone])
  for size in 1..=max_size {
    var longer = List<List<Bool>>()
    for shorter in by_size[size - 1] {
      for single in singles {
        both = List.filled_by(roster.size, i => shorter[i] and single[i])
        if not seen.has(both) { longer.push(both) }
        seen.add(both)
      }
    }

    by_size.push(longer)
  }

  by_size
}

// The fewest conditions that win, or none if that's more than the budget.
pub fn fewest_conditions(roster: [Entry], allows_send_back: Bool, budget: Size) -> Int? {
  goal = roster.map(entry => entry.is_faulty)
  filters = filters_by_size(roster, budget)
  orders: List<Bool> = if allows_send_back { [true, false] } else { [true] }

  // Item n has the states that n conditions can reach. A state says which robots are gathered.
  var reached = List.filled(budget + 1, Set<List<Bool>>())
  reached[0] = Set.of([List.filled(roster.size, false), List.filled(roster.size, true)])
  for spent in 0..=budget {
    if reached[spent].has(goal) { return spent }
    for state in reached[spent].keys() {
      for size in 1..=budget - spent {
        for selected in filters[size] {
          for is_recall in orders {
            after = List.filled_by(roster.size, i => if selected[i] { is_recall } else { state[i] })
            reached[spent + size].add(after)
          }
        }
      }
    }
  }

  none
}
