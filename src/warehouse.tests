import ./generator { generate_levels }
import ./helpers/eyes { Sighting, cells_of, sightings }
import ./levels { Level }
import ./radio { Condition }
import ./robots { Feature, features }

fn expect_true_picture(level: Level, recalled: Feature, asked: Feature) {
  var attempt = Attempt.new(level), frame = Frame.new((width, height))
  attempt.send(Broadcast { filter: [Condition { feature: recalled }] })
  draw(edit frame, attempt, Broadcast { filter: [Condition { feature: asked, is_wanted: false }] })

  truth = attempt.level.roster.map(entry => Sighting {
    robot: entry.robot,
    is_faulty: entry.is_faulty,
    is_gathered: entry.robot.has(recalled),
    is_matched: not entry.robot.has(asked),
  })

  expect sightings(cells_of(frame)) == truth.sorted_by(sighting => sighting.robot.aisle)
}

test "the picture tells the truth about every robot" {
  set_time_limit(120s)
  for level in generate_levels(1) {
    for recalled in features {
      for asked in features { expect_true_picture(level, recalled, asked) }
    }
  }
}
