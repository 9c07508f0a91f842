// A level: the roster that the player sees, and the solution that it was made from.
import ./radio { Broadcast, condition_count, cost, ends_gathered, gathers, only_recalls }
import ./robots { Robot }

// One line of the roster.
pub data Entry { robot: Robot, is_faulty: Bool }

pub type Level {
  pub readonly roster: List<Entry>,
  pub readonly solution: List<Broadcast>,
  pub readonly par: Int,
  pub readonly allows_send_back: Bool,
}
  // The level can be won at par, with the kinds of broadcast that it allows.
  claim gathers_exactly(@solution, @roster)
  claim @par == cost(@solution)
  claim @allows_send_back or every broadcast in @solution { broadcast.order is :recall }

// The faulty robots are whichever ones the solution gathers, so it can't fail to work.
pub fn Level.new(robots: [Robot], solution: [Broadcast]) -> Level {
  claim result.roster.map(entry => entry.robot) == robots and result.solution == solution
  claim result.allows_send_back == any broadcast in solution { broadcast.order is :send_back }

  Level {
    roster: marked(robots, solution),
    solution,
    par: condition_count(solution),
    allows_send_back: not only_recalls(solution),
  }
}

pub fn marked(robots: [Robot], solution: [Broadcast]) -> List<Entry> {
  robots.map(robot => Entry { robot, is_faulty: gathers(solution, robot) })
}

pub spec fn gathers_exactly(plan: [Broadcast], roster: [Entry]) -> Bool {
  every entry in roster { ends_gathered(plan, entry.robot) == entry.is_faulty }
}

// The plan uses only the kinds of broadcast that are allowed.
pub spec fn is_allowed(plan: [Broadcast], allows_send_back: Bool) -> Bool {
  allows_send_back or every broadcast in plan { broadcast.order is :recall }
}

// No plan at all, however many broadcasts it has, wins with so few conditions.
pub spec fn needs_more_than(budget: Int, roster: [Entry], allows_send_back: Bool) -> Bool {
  every plan: List<Broadcast> {
    if is_allowed(plan, allows_send_back) and gathers_exactly(plan, roster) { cost(plan) > budget }
  }
}

// This never looks at the level's own solution, so any plan that works is as good.
pub fn wins(plan: [Broadcast], roster: [Entry]) -> Bool {
  claim result == gathers_exactly(plan, roster)

  roster.all(entry => gathers(plan, entry.robot) == entry.is_faulty)
}
