import random
import ./helpers/plain_solver { fewest_conditions }
import ./helpers/samples { crew, has, lacks, recall, recall_level }
import ./levels { wins }
import ./radio { condition_count, only_recalls }
import ./robots { Color, Drive, Load, Robot }

fn expect_agreement(roster: [Entry], allows_send_back: Bool, budget: Size) {
  plan = cheapest_plan(roster, allows_send_back, budget)
  expect plan.map(found => condition_count(found))
    == fewest_conditions(roster, allows_send_back, budget)
  if plan is some(found) {
    expect wins(found, roster) and (allows_send_back or only_recalls(found))
  }
}

test "it finds the shortcut in a hand-made level" {
  roster = recall_level().roster
  shortcut: List<Broadcast> = [recall([has(:color(:yellow)), lacks(:drive(:treads))])]
  expect cheapest_plan(roster, false, 3) == shortcut
  expect cheapest_plan(roster, false, 1) is none
}

test "it agrees with the plain solver on every way to mark the crew" {
  faults = each(0..64)
  roster =
    List.filled_by(crew.size, i => Entry { robot: crew[i], is_faulty: (faults >> i) % 2 == 1 })
  expect_agreement(roster, each(false, true), 4)
}

test "it agrees with the plain solver on random rosters, from empty to ten robots" {
  size = each(0..=10)
  var rng = random.stream(size, each(0..5))
  roster = List.filled_by(size, _ => Entry {
    robot: Robot {
      color: Color.all[rng.below(4)],
      aisle: rng.between(1, 4),
      load: Load.all[rng.below(3)],
      drive: Drive.all[rng.below(3)],
    },
    is_faulty: rng.chance(0.5),
  })

  expect_agreement(roster, each(false, true), 6)
}

test "twins can't be told apart at any price" {
  twins = [Entry { robot: crew[0], is_faulty: true }, Entry { robot: crew[0], is_faulty: false }]
  expect cheapest_plan(twins, true, 20) is none
}
