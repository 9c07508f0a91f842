// The terms that the generator's helpers use in their claims.
part of generator

// The plan gathers the same robots of the crew as the solution does.
spec fn agrees(plan: [Broadcast], solution: [Broadcast], crew: [Robot]) -> Bool {
  every robot in crew { ends_gathered(plan, robot) == ends_gathered(solution, robot) }
}

// This is `has_no_shortcut`, for a crew that isn't in a level yet.
spec fn spoils_shortcuts(crew: [Robot], solution: [Broadcast]) -> Bool {
  sends_back = not is_allowed(solution, false)
  every plan: List<Broadcast> {
    if is_allowed(plan, sends_back) and agrees(plan, solution, crew) {
      cost(plan) >= cost(solution)
        and if sends_back and is_allowed(plan, false) { cost(plan) > cost(solution) }
    }
  }
}
