import ./helpers/samples { recall, send_back }

const yellow = Condition { feature: :color(:yellow) }
const crate = Condition { feature: :load(:crate) }
const on_legs = Condition { feature: :drive(:legs) }
const outside_four = Condition { feature: :aisle(4), is_wanted: false }

const porter = Robot { color: :yellow, aisle: 2, load: :crate, drive: :legs }

test "yellow, carrying a crate and outside aisle four" {
  broadcast = recall([yellow, crate, outside_four])
  expect broadcast.matches(porter)
  expect broadcast.matches(Robot { ..porter, aisle: 1, drive: :wheels })
  expect not broadcast.matches(Robot { ..porter, color: :red })
  expect not broadcast.matches(Robot { ..porter, load: :drum })
  expect not broadcast.matches(Robot { ..porter, aisle: 4 })
}

test "an empty filter matches everyone, and a contradiction nobody" (robot: Robot) {
  expect recall([]).matches(robot)
  expect not recall([yellow, Condition { feature: :color(:red) }]).matches(robot)
}

test "a robot obeys the lowest broadcast that matches it" {
  expect not gathers([], porter)
  expect gathers([recall([yellow])], porter)
  expect gathers([recall([yellow]), recall([crate])], porter)
  expect not gathers([recall([yellow]), send_back([crate])], porter)
  expect gathers([send_back([crate]), recall([yellow])], porter)
  expect gathers([recall([yellow]), send_back([crate]), recall([on_legs])], porter)
  expect gathers([recall([yellow]), send_back([crate])], Robot { ..porter, load: :empty })
}

test "every condition counts, even one that's used twice" {
  expect condition_count([]) == 0
  expect condition_count([recall([]), send_back([yellow, outside_four]), recall([yellow])]) == 3
}
