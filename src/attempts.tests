import ./helpers/samples { crew, has, lacks, recall, recall_level, send_back, send_back_level }

fn Attempt.gathered(self) -> List<Bool> { crew.map(robot => @is_gathered(robot)) }

fn after(level: Level, plan: [Broadcast]) -> Attempt {
  var attempt = Attempt.new(level)
  for broadcast in plan { attempt.send(broadcast) }
  attempt
}

test "the solution marks the faulty robots and sets par" {
  level = recall_level()
  expect level.roster.map(entry => entry.is_faulty) == [true, false, true, false, false, false]
  expect level.par == 3 and not level.allows_send_back
  expect after(level, level.solution).best() == 3
}

test "missing a faulty robot or gathering a healthy one doesn't win" {
  expect not after(recall_level(), []).is_won()
  expect not after(recall_level(), [recall([has(:aisle(2))])]).is_won()
  expect after(recall_level(), [recall([has(:color(:yellow))])]).best() is none
}

test "a plan that's nothing like the solution wins too, however wasteful" {
  nobody = recall([has(:aisle(1)), has(:aisle(2))])
  useful = [recall([has(:aisle(2))]), recall([has(:aisle(1)), lacks(:color(:red))])]
  attempt = after(recall_level(), List.filled(500, nobody) + useful)
  expect attempt.is_won() and attempt.best() == 1003
}

test "robots can be sent back only where the level allows it" {
  plan = [recall([]), send_back([lacks(:color(:yellow))]), send_back([has(:aisle(4))])]
  expect after(send_back_level(), plan).is_won()
  expect after(recall_level(), plan) fails SendBackLocked {}
}

test "the best score outlasts a restart, and only a lower one replaces it" {
  short = recall_level().solution[0]
  long = recall(short.filter + [lacks(:aisle(3))])
  var attempt = Attempt.new(recall_level())
  for (broadcast, best) in [(long, 4), (short, 3), (long, 3)] {
    attempt.send(broadcast)
    attempt.restart()
    expect attempt.best() == best and attempt.score() == 0
  }
}

test "a hint changes neither the broadcasts nor the best score" {
  level = recall_level()
  var attempt = after(level, level.solution + [recall([has(:color(:blue))])])
  attempt.take_hint()
  expect attempt.hints_taken == 1 and attempt.best() == 3 and attempt.score() == 4
}

test "a broadcast at the top moves only the robots that none below it matches" {
  var attempt = after(send_back_level(), [send_back([has(:aisle(4))])])
  attempt.send(recall([has(:color(:yellow))]), :top)
  expect attempt.sent.plan == send_back_level().solution and attempt.best() == 2

  attempt.send(send_back([has(:color(:yellow))]), :top)
  expect attempt.is_won() and attempt.score() == 3 and attempt.best() == 2

  attempt.send(recall([]), :top)
  expect attempt.gathered() == [true, true, true, true, true, false]
}

test "a send-back can't go to the top where the level doesn't allow one" {
  var attempt = Attempt.new(recall_level())
  expect attempt.send(send_back([]), :top) fails SendBackLocked {}
}

test "undo retraces broadcasts that went to either end" (sends: List<(Broadcast, End)>) {
  var attempt = Attempt.new(send_back_level()), earlier = List<Attempt>()
  for (broadcast, end) in sends {
    earlier.push(attempt)
    attempt.send(broadcast, end)
  }

  for at, before in reverse earlier {
    expect attempt.undo() == sends[at].0
    expect attempt.sent.plan == before.sent.plan and attempt.gathered() == before.gathered()
  }
}

test "undo puts every robot back" (plan: List<Broadcast>, last: Broadcast, end: End) {
  var attempt = after(send_back_level(), plan)
  before = attempt.gathered()
  attempt.send(last, end)
  expect attempt.undo() == last
  expect attempt.gathered() == before
}

test "there's nothing to undo at the start" {
  var attempt = Attempt.new(recall_level())
  expect attempt.undo() is none
}

test "there's no broadcast to take back after a restart" {
  var attempt = Attempt.new(recall_level())
  attempt.send(recall([]), each(End.all))
  attempt.restart()
  expect attempt.undo() is none
}
