// Why a level that the generator makes has no shortcut.
part of generator

// The plan gathers the same robots of the crew as the solution does.
spec fn agrees(plan: [Broadcast], solution: [Broadcast], crew: [Robot]) -> Bool {
  every robot in crew { ends_gathered(plan, robot) == ends_gathered(solution, robot) }
}

// This is `has_no_shortcut`, for a crew that isn't in a level yet.
spec fn spoils_shortcuts(crew: [Robot], solution: [Broadcast]) -> Bool {
  sends_back = not is_allowed(solution, false)
  every plan: List<Broadcast> {
    if is_allowed(plan, sends_back) and agrees(plan, solution, crew) {
      cost(plan) >= cost(solution)
        and if sends_back and is_allowed(plan, false) { cost(plan) > cost(solution) }
    }
  }
}

proof fn agreeing_wins(crew: [Robot], solution: [Broadcast], roster: [Entry]) {
  require roster.map(entry => entry.robot) == crew, gathers_exactly(solution, roster)
  claim every plan: List<Broadcast> {
    agrees(plan, solution, crew) == gathers_exactly(plan, roster)
  }
}

// A plan that's right about the larger crew is right about the smaller one.
proof fn stays_spoiled(crew: [Robot], larger: [Robot], solution: [Broadcast]) {
  require spoils_shortcuts(crew, solution)
  require every robot in crew { larger.has(robot) }
  claim spoils_shortcuts(larger, solution)

  prove every plan: List<Broadcast> {
    if agrees(plan, solution, larger) { agrees(plan, solution, crew) }
  }
}

proof fn spoiled_level(level: Level, crew: [Robot]) {
  require level.roster.map(entry => entry.robot) == crew, spoils_shortcuts(crew, level.solution)
  require level.allows_send_back == not is_allowed(level.solution, false)
  claim has_no_shortcut(level)

  agreeing_wins(crew, level.solution, level.roster)
}
