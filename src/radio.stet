// Broadcasts, and what they do to a robot.
import ./robots { Feature, Robot }

// "Yellow" is a feature that's wanted, and "not yellow" is one that isn't.
pub data Condition { feature: Feature, is_wanted: Bool = true }

pub type Order = recall | send_back

// An order to every robot that meets all of the filter's conditions.
pub data Broadcast { order: Order = :recall, filter: List<Condition> = [] }

// Where a new broadcast joins the list. The list always goes out from the top.
pub type End = top | bottom

pub fn Condition.is_met_by(self, robot: Robot) -> Bool { robot.has(@feature) == @is_wanted }

// The rule for matching, written without the code's helpers.
pub spec fn describes(filter: [Condition], robot: Robot) -> Bool {
  every condition in filter {
    condition.is_wanted
      == (condition.feature == :color(robot.color)
        or condition.feature == :aisle(robot.aisle)
        or condition.feature == :load(robot.load)
        or condition.feature == :drive(robot.drive))
  }
}

pub fn Broadcast.matches(self, robot: Robot) -> Bool {
  claim result == describes(@filter, robot)

  @filter.all(condition => condition.is_met_by(robot))
}

// Every robot starts at work. A broadcast moves those that it describes, and leaves the others.
pub spec fn ends_gathered(plan: [Broadcast], robot: Robot) -> Bool {
  last = plan.last() else return false
  if describes(last.filter, robot) { return last.order is :recall }
  ends_gathered(plan[..plan.size - 1], robot)
}

// A broadcast above all the others decides only for a robot that none of them describes.
pub proof fn top_yields(top: Broadcast, plan: [Broadcast]) {
  claim every robot: Robot {
    ends_gathered([top] + plan, robot)
      == if any below in plan { describes(below.filter, robot) } {
        ends_gathered(plan, robot)
      } else {
        describes(top.filter, robot) and top.order is :recall
      }
  }

  if plan.size > 0 { top_yields(top, plan[..plan.size - 1]) }
}

// Whether the robot is gathered once these broadcasts have gone out, in order.
pub fn gathers(plan: [Broadcast], robot: Robot) -> Bool {
  claim result == ends_gathered(plan, robot)

  // A robot obeys the lowest broadcast that describes it.
  claim if plan.last_where(sent => describes(sent.filter, robot)) is some(lowest) {
    result == (lowest.order is :recall)
  }

  // No robot leaves its work unless a recall described it.
  claim if result {
    any sent in plan { sent.order is :recall and describes(sent.filter, robot) }
  }

  var is_gathered = false
  for broadcast in plan {
    if broadcast.matches(robot) { is_gathered = broadcast.order is :recall }
  }

  is_gathered
}

pub spec fn cost(plan: [Broadcast]) -> Int { plan.sum(broadcast => broadcast.filter.size) }

// A plan's score. The lower, the better.
pub fn condition_count(plan: [Broadcast]) -> Int {
  claim result == cost(plan)

  plan.sum(broadcast => broadcast.filter.size)
}

pub fn only_recalls(plan: [Broadcast]) -> Bool { plan.all(broadcast => broadcast.order is :recall) }
