// Why the solver misses no plan: the terms that its claims use, and their lemmas.
part of solver

// The group has just the robots that the filter describes.
spec fn selects(group: Group, filter: [Condition], roster: [Entry]) -> Bool {
  every at in 0..32 {
    has_bit32(group, at) == (at < roster.size and describes(filter, roster[at].robot))
  }
}

spec fn lists_conditions(singles: [Single], roster: [Entry]) -> Bool {
  (every single in singles { selects(single.group, [single.condition], roster) })
    and every condition: Condition {
      any single in singles { single.condition == condition }
    }
}

spec fn is_shortest_first(found: [Selection]) -> Bool {
  every later in 0..found.size {
    every earlier in 0..later { found[earlier].filter.size <= found[later].filter.size }
  }
}

// The filter matches nobody, or one that was found matches the same robots and is no longer.
spec fn covers(found: [Selection], filter: [Condition], roster: [Entry]) -> Bool {
  selects(0, filter, roster) or any selection in found {
    selection.filter.size <= filter.size and selects(selection.group, filter, roster)
  }
}

spec fn covers_filters(found: [Selection], roster: [Entry], max_conditions: Int) -> Bool {
  every filter: List<Condition> {
    if filter.size <= max_conditions { covers(found, filter, roster) }
  }
}

spec fn lists_filters(found: [Selection], roster: [Entry], max_conditions: Int) -> Bool {
  (every selection in found { selects(selection.group, selection.filter, roster) })
    and is_shortest_first(found)
    and covers_filters(found, roster, max_conditions)
}

// Each group that one more condition makes of `wider` has been found.
spec fn has_narrowed(found: [Selection], wider: Selection, singles: [Single]) -> Bool {
  every single in singles {
    (wider.group & single.group) == 0 or any selection in found {
      selection.group == (wider.group & single.group)
        and selection.filter.size <= wider.filter.size + 1
    }
  }
}

proof fn narrows(group: Group, filter: [Condition], single: Single, roster: [Entry]) {
  require selects(group, filter, roster), selects(single.group, [single.condition], roster)
  claim selects(group & single.group, filter + [single.condition], roster)
}

// Any filter is built by adding one condition at a time, and the search took each of those steps.
proof fn reaches_filter(
  found: [Selection],
  singles: [Single],
  roster: [Entry],
  max_conditions: Int,
  filter: [Condition],
) {
  require lists_conditions(singles, roster)
  require found.size > 0 and found[0].filter.is_empty() and selects(found[0].group, [], roster)
  require every wider in found {
    if wider.filter.size < max_conditions { has_narrowed(found, wider, singles) }
  }

  claim if filter.size <= max_conditions { covers(found, filter, roster) }
  decreases filter.size

  if filter.size > max_conditions { return }
  last = filter.last() else return
  shorter = filter[..filter.size - 1]
  reaches_filter(found, singles, roster, max_conditions, shorter)
  if singles.first_where(single => single.condition == last) is some(single) {
    if selects(0, shorter, roster) {
      narrows(0, shorter, single, roster)
    } else if found.first_where(selection => {
      selection.filter.size <= shorter.size and selects(selection.group, shorter, roster)
    }) is some(wider) {
      // The search added this same condition to `wider`.
      prove has_narrowed(found, wider, singles)
    }
  }
}

spec fn has_the_faulty(group: Group, roster: [Entry]) -> Bool {
  every at in 0..32 {
    has_bit32(group, at) == (at < roster.size and roster[at].is_faulty)
  }
}

spec fn is_within(group: Group, roster: [Entry]) -> Bool {
  every at in 0..32 {
    if has_bit32(group, at) { at < roster.size }
  }
}

// The plan leaves each robot of the group where it belongs, whatever it does to the others.
spec fn settles(plan: [Broadcast], group: Group, roster: [Entry]) -> Bool {
  every at, entry in roster {
    if has_bit32(group, at) { ends_gathered(plan, entry.robot) == entry.is_faulty }
  }
}

spec fn is_too_small(budget: Int, group: Group, roster: [Entry], allows_send_back: Bool) -> Bool {
  every plan: List<Broadcast> {
    if is_allowed(plan, allows_send_back) and settles(plan, group, roster) { cost(plan) > budget }
  }
}

// If this selection can go last, it leaves too little of the budget for the other robots.
spec fn is_dead_end(
  last: Selection,
  budget: Int,
  unsettled: Group,
  faulty: Group,
  roster: [Entry],
  allows_send_back: Bool,
) -> Bool {
  matched = last.group & unsettled
  can_go_last =
    matched != 0 and ((matched & ~faulty) == 0 or (matched & faulty) == 0 and allows_send_back)
  if can_go_last and last.filter.size <= budget {
    is_too_small(budget - last.filter.size, unsettled & ~matched, roster, allows_send_back)
  } else {
    true
  }
}

proof fn splits(a: Group, b: Group) {
  claim every at in 0..32 {
    has_bit32(a & b, at) == (has_bit32(a, at) and has_bit32(b, at))
  } by bits

  claim every at in 0..32 {
    has_bit32(a & ~b, at) == (has_bit32(a, at) and not has_bit32(b, at))
  } by bits

  claim ((a & b) == 0) == every at in 0..32 { not has_bit32(a & b, at) } by bits
  claim ((a & ~b) == 0) == every at in 0..32 { not has_bit32(a & ~b, at) } by bits
}

// A broadcast that's right for all that it matches can follow a plan that's right for the rest.
proof fn goes_last(
  plan: [Broadcast],
  last: Selection,
  order: radio.Order,
  unsettled: Group,
  faulty: Group,
  roster: [Entry],
) {
  require roster.size <= 32,
    has_the_faulty(faulty, roster),
    selects(last.group, last.filter, roster)
  require settles(plan, unsettled & ~(last.group & unsettled), roster)
  require (last.group & unsettled & (if order is :recall { ~faulty } else { faulty })) == 0
  claim settles(plan + [Broadcast { order, filter: last.filter }], unsettled, roster)
}

// Take any plan that works. If its last broadcast matches no unsettled robot, it works without
// that one. Otherwise a selection matches the same robots as cheaply, and that was a dead end.
proof fn misses_no_plan(
  plan: [Broadcast],
  selections: [Selection],
  budget: Int,
  unsettled: Group,
  faulty: Group,
  roster: [Entry],
  allows_send_back: Bool,
) {
  require plan.size <= 1 << 48
  require roster.size <= 32, has_the_faulty(faulty, roster), (unsettled & faulty) != 0
  require covers_filters(selections, roster, budget), is_within(unsettled, roster)
  require every tried in selections {
    is_dead_end(tried, budget, unsettled, faulty, roster, allows_send_back)
  }

  claim if is_allowed(plan, allows_send_back) and settles(plan, unsettled, roster) {
    cost(plan) > budget
  }

  decreases plan.size

  if not is_allowed(plan, allows_send_back) or not settles(plan, unsettled, roster) { return }
  last = plan.last() else return
  earlier = plan[..plan.size - 1]
  prove cost(plan) == cost(earlier) + last.filter.size and cost(earlier) >= 0
  prove is_allowed(earlier, allows_send_back)
  if last.filter.size > budget { return }
  if every at, entry in roster {
    not (has_bit32(unsettled, at) and describes(last.filter, entry.robot))
  } {
    misses_no_plan(earlier, selections, budget, unsettled, faulty, roster, allows_send_back)
    return
  }

  if selections.first_where(selection => {
    selection.filter.size <= last.filter.size and selects(selection.group, last.filter, roster)
  }) is some(same) {
    matched = same.group & unsettled
    splits(matched, faulty)
    prove settles(earlier, unsettled & ~matched, roster)

    // So the earlier broadcasts cost more than this one leaves for them.
    prove is_too_small(budget - same.filter.size, unsettled & ~matched, roster, allows_send_back)
  }
}
