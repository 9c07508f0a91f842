import ./helpers/phrasebook { conditions_in, fits }
import ./radio { Broadcast }
import ./robots { Color, Drive, Robot, aisles, features }

test "each condition's words describe just the robots that it matches" {
  condition = Condition { feature: each(features), is_wanted: each(true, false) }
  for color in Color.all {
    for aisle in aisles {
      for load in Load.all {
        for drive in Drive.all {
          robot = Robot { color, aisle, load, drive }
          expect fits(condition_text(condition), robot) == condition.is_met_by(robot)
        }
      }
    }
  }
}

test "a filter's words leave no condition out" (broadcast: Broadcast, robot: Robot) {
  description = filter_text(broadcast.filter)
  expect conditions_in(description).size == broadcast.filter.size
  expect fits(description, robot) == broadcast.matches(robot)
}

test order_text {
  :recall    => "RECALL"
  :send_back => "SEND BACK"
}
