import ./helpers/plain_solver { fewest_conditions }
import ./levels { wins }

test "the same seed gives the same levels, and another gives others" {
  expect generate_levels(7) == generate_levels(7)
  expect generate_levels(7) != generate_levels(8)
}

test "every level is full, is won at par and has no shortcut" {
  set_time_limit(120s)
  levels = generate_levels(each(0..25))
  expect levels.map(level => level.par) == [1, 2, 2, 3, 3, 4, 5, 3, 4, 5, 6, 7]
  for index, level in levels {
    crew = level.roster.map(entry => entry.robot)
    expect Set.of(crew).size == crew.size
    for aisle in aisles {
      expect crew.count(robot => robot.aisle == aisle) == recipes[index].per_aisle
    }

    expect 3 <= level.roster.count(entry => entry.is_faulty) < crew.size

    expect wins(level.solution, level.roster)
    expect cheapest_plan(level.roster, level.allows_send_back, level.par - 1) is none

    // From level 8 on, sending back is allowed, and par can't be reached without it.
    expect level.allows_send_back == (index + 1 >= 8)
    if level.allows_send_back { expect cheapest_plan(level.roster, false, level.par) is none }
  }
}

// The plain solver is too slow for the rest.
test "the plain solver can't beat par either, up to par 5" {
  set_time_limit(120s)
  for level in generate_levels(each(0..2)).filter(level => level.par <= 5) {
    expect fewest_conditions(level.roster, level.allows_send_back, level.par - 1) is none
  }
}
