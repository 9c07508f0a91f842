import ./generator { generate_levels }
import ./levels { Level }
import ./radio { Condition }
import ./robots { Feature, Robot, features }

// What a player can tell about one robot from the characters alone.
type Sighting { robot: Robot, is_faulty: Bool, is_gathered: Bool, is_matched: Bool }

fn cells(line: Str, from: Int, count: Int) -> Text {
  var text = ""
  for at, char in line.char_list() {
    if from <= at < from + count { text.push_char(char) }
  }

  text
}

// Reads the picture back, finding each robot by its face.
fn sightings(picture: Str) -> List<Sighting> {
  lines = picture.lines()
  var seen = List<Sighting>()
  for row, line in lines {
    for column, char in line.char_list() {
      if char != '[' { continue }
      above = cells(lines[row - 1], column, 7)
      below = cells(lines[row + 1], column, 5).trim()
      floor = cells(lines[row + 2], column - 1, 8)
      is_faulty = cells(line, column, 5) == "[x_x]"
      robot = Robot {
        color: Color.all.first_where(color => floor.contains(color.name)) else panic("no color"),
        aisle: cells(lines[row + 1], 0, 5).trim().to_int() else panic("no aisle"),
        load: if above.contains("▓") {
          :crate
        } else if above.contains("≡") {
          :drum
        } else {
          :empty
        },
        drive: if below == "O-O" { :wheels } else if below == "═══" { :treads } else { :legs },
      }

      is_gathered = above.contains(if is_faulty { "✓" } else { "✗" })
      seen.push(Sighting { robot, is_faulty, is_gathered, is_matched: floor.contains("━") })
    }
  }

  seen
}

fn expect_true_picture(level: Level, recalled: Feature, asked: Feature) {
  var attempt = Attempt.new(level), frame = Frame.new((width, height))
  attempt.send(Broadcast { filter: [Condition { feature: recalled }] })
  draw(edit frame, attempt, Broadcast { filter: [Condition { feature: asked, is_wanted: false }] })

  truth = attempt.level.roster.map(entry => Sighting {
    robot: entry.robot,
    is_faulty: entry.is_faulty,
    is_gathered: entry.robot.has(recalled),
    is_matched: not entry.robot.has(asked),
  })

  expect sightings(frame.text()) == truth.sorted_by(sighting => sighting.robot.aisle)
}

test "the picture tells the truth about every robot" {
  set_time_limit(120s)
  for level in generate_levels(1) {
    for recalled in features {
      for asked in features { expect_true_picture(level, recalled, asked) }
    }
  }
}
