import ./helpers/samples { has, lacks, recall, recall_level }

// A window on the sample's first level, which shares `on_disk` with others.
type Player { attempt: Attempt = Attempt.new(recall_level()), mine: Save = Save.blank(1, 1) }

fn Player.record(edit self, second: Int, on_disk: Save) {
  record(edit @mine, [@attempt], 0, Moment.from_seconds(second), on_disk.dates())
  expect @mine.is_of([@attempt], 0)
}

fn Player.save(edit self, second: Int, edit on_disk: Save) {
  @record(second, on_disk)
  on_disk = merge(on_disk, @mine)
}

test "two windows keep the lower best, the most hints and the last broadcasts, by any clock" {
  short = recall_level().solution[0]
  long = recall(short.filter + [lacks(:aisle(3))])
  var first = Player {}, second = Player {}, on_disk = Save.blank(1, 1)
  first.attempt.take_hint()
  first.attempt.send(short)
  first.save(100, edit on_disk)
  second.attempt.send(long)
  second.save(each(-5, 0, 99, 100, 101), edit on_disk)
  expect on_disk.levels[0] is SavedLevel { hints_taken: 1, .. }
  expect on_disk.levels[0].sent.plan == [long] and on_disk.levels[0].best_plan == [short]

  // A hint isn't a change of broadcasts.
  first.attempt.take_hint()
  first.save(200, edit on_disk)
  expect on_disk.levels[0].sent.plan == [long] and on_disk.levels[0].hints_taken == 2

  first.attempt.restart()
  first.save(each(0, 300), edit on_disk)
  expect on_disk.levels[0].sent.plan.is_empty() and on_disk.levels[0].best_plan == [short]
}

test "a change that's saved late doesn't replace one that was made after it" {
  var first = Player {}, second = Player {}, on_disk = Save.blank(1, 1)
  first.attempt.send(recall_level().solution[0])
  first.record(100, on_disk)
  second.attempt.send(recall([]))
  second.save(200, edit on_disk)
  first.save(300, edit on_disk)
  expect on_disk.levels[0].sent.plan == [recall([])]
  expect on_disk.levels[0].best_plan == recall_level().solution
}

test "the broadcasts that were changed last keep their own order of undoing" {
  (red, blue) = (recall([has(:color(:red))]), recall([has(:color(:blue))]))
  var first = Player {}, second = Player {}, on_disk = Save.blank(1, 1)
  first.attempt.send(blue)
  first.attempt.send(red, :top)
  first.save(100, edit on_disk)
  expect on_disk.levels[0].sent.plan == [red, blue] and on_disk.levels[0].sent.ends == [:top]

  for broadcast in [red, blue] { second.attempt.send(broadcast) }
  second.save(200, edit on_disk)
  first.save(300, edit on_disk)
  expect on_disk.levels[0].sent.plan == [red, blue] and on_disk.levels[0].sent.ends.is_empty()
}
