// Finds the plan that wins a roster with the fewest conditions.
//
// It works backward. A robot obeys the lowest broadcast that matches it, so the bottom one settles
// all that it matches, and they have to be all faulty or all healthy. The one above it only has to
// be right about the robots that are left, and so on.
part proofs/solver

import ./levels { Entry, gathers_exactly, is_allowed, needs_more_than }
import ./radio { Broadcast, Condition, cost, describes, ends_gathered }
import ./robots { features }

// A set of robots, with a bit for each position in the roster.
type Group = u32

const conditions: List<Condition> = features.map(feature => Condition { feature })
  + features.map(feature => Condition { feature, is_wanted: false })

// One condition, and the robots that meet it.
type Single { condition: Condition, group: Group }

// A group of robots, and the shortest filter that matches just them.
type Selection { group: Group, filter: List<Condition> }

type Search {
  selections: List<Selection>,  // shortest filters first
  faulty: Group,
  allows_send_back: Bool,
  // The largest budget that's known to be too small to settle each group.
  too_small: Map<Group, Int> = Map(),
  // What the selections were made from.
  roster: ProofOnly<List<Entry>>,
  max_budget: ProofOnly<Int>,
}
  claim @roster.size <= 32 and has_the_faulty(@faulty, @roster)
  claim lists_filters(@selections, @roster, @max_budget)
  claim every group, budget in @too_small {
    is_too_small(budget, group, @roster, @allows_send_back)
  }

// Returns none if every winning plan has more conditions than the budget.
pub fn cheapest_plan(roster: [Entry], allows_send_back: Bool, budget: Int) -> List<Broadcast>? {
  require roster.size <= 32
  claim if result is some(plan) {
    gathers_exactly(plan, roster)
      and is_allowed(plan, allows_send_back)
      and cost(plan) <= budget
      and needs_more_than(cost(plan) - 1, roster, allows_send_back)
  } else {
    needs_more_than(budget, roster, allows_send_back)
  }

  everyone = group_of(roster, _ => true)
  var search = Search {
    selections: selections(roster, budget),
    faulty: group_of(roster, entry => entry.is_faulty),
    allows_send_back,
    roster: proof_only(roster),
    max_budget: proof_only(budget),
  }

  for spent in 0..=budget {
    // Every smaller budget has failed, so the first plan that's found is the cheapest.
    invariant needs_more_than(spent - 1, roster, allows_send_back)

    if search.settle(everyone, spent) is some(plan) { return plan }
  }

  none
}

fn group_of(roster: [Entry], is_member: fn(Entry) -> Bool) -> Group {
  require roster.size <= 32
  claim every at in 0..32 {
    has_bit32(result, at) == (at < roster.size and is_member(roster[at]))
  }

  var group: Group = 0
  for position, entry in roster {
    if is_member(entry) { group |= Group(1) << position }
  }

  group
}

// Lists every condition, with the robots that meet it.
fn single_conditions(roster: [Entry]) -> List<Single> {
  require roster.size <= 32
  claim lists_conditions(result, roster)

  var singles = List<Single>()
  for condition in conditions {
    group = group_of(roster, entry => condition.is_met_by(entry.robot))
    singles.push(Single { condition, group })
  }

  singles
}

// Lists every group that a filter of at most `max_conditions` can match, shortest filters first.
fn selections(roster: [Entry], max_conditions: Int) -> List<Selection> {
  require roster.size <= 32
  claim lists_filters(result, roster, max_conditions)

  singles = single_conditions(roster)
  everyone = group_of(roster, _ => true)
  var found: List<Selection> = [Selection { group: everyone, filter: [] }]
  var seen = Set.of([everyone]), next = 0
  while next < found.size and found[next].filter.size < max_conditions {
    invariant is_shortest_first(found)
    invariant if next < found.size {
      every selection in found { selection.filter.size <= found[next].filter.size + 1 }
    }

    invariant every group in seen {
      any selection in found { selection.group == group }
    }

    invariant every done in 0..next { has_narrowed(found, found[done], singles) }

    wider = copy found[next]
    for at, single in singles {
      invariant every selection in found { selects(selection.group, selection.filter, roster) }
      invariant is_shortest_first(found)
      invariant every selection in found { selection.filter.size <= wider.filter.size + 1 }

      invariant has_narrowed(found, wider, singles[..at])

      group = wider.group & single.group
      proof narrows(wider.group, wider.filter, single, roster)
      if group != 0 and not seen.has(group) {
        seen.add(group)
        found.push(Selection { group, filter: wider.filter + [single.condition] })
      }
    }

    next += 1
  }

  prove every filter: List<Condition> {
    if filter.size <= max_conditions { covers(found, filter, roster) }
  } by {
    reaches_filter(found, singles, roster, max_conditions, filter)
  }

  found
}

// Returns broadcasts that leave each robot in `unsettled` where it belongs, within the budget.
fn Search.settle(edit self, unsettled: Group, budget: Int) -> List<Broadcast>? {
  proved require 0 <= budget <= @max_budget and is_within(unsettled, @roster)
  claim identical(self, Search { ..old self, too_small: @too_small })
  claim if result is some(plan) {
    settles(plan, unsettled, @roster)
      and is_allowed(plan, @allows_send_back)
      and cost(plan) <= budget
  } else {
    is_too_small(budget, unsettled, @roster, @allows_send_back)
  }

  // Healthy robots start where they belong, and recalling everyone is free.
  if (unsettled & @faulty) == 0 { return [] }
  if (unsettled & ~@faulty) == 0 { return [Broadcast { order: :recall, filter: [] }] }
  if @too_small.get(unsettled) is some(tried) and budget <= tried { return none }

  for at in 0..@selections.size {
    invariant every tried in @selections[..at] {
      is_dead_end(tried, budget, unsettled, @faulty, @roster, @allows_send_back)
    }

    price = @selections[at].filter.size
    if price > budget { break }
    matched = @selections[at].group & unsettled
    order = @order_for(matched) else continue
    var plan = @settle(unsettled & ~matched, budget - price) else continue
    proof goes_last(plan, @selections[at], order, unsettled, @faulty, @roster)
    plan.push(Broadcast { order, filter: @selections[at].filter })
    return plan
  }

  prove every plan: List<Broadcast> {
    if is_allowed(plan, @allows_send_back) and settles(plan, unsettled, @roster) {
      cost(plan) > budget
    }
  } by {
    misses_no_plan(plan, @selections, budget, unsettled, @faulty, @roster, @allows_send_back)
  }

  @too_small[unsettled] = budget
  none
}

// The order that's right for all of these robots, if there's one that the level allows.
fn Search.order_for(self, group: Group) -> radio.Order? {
  if group == 0 { return none }
  if (group & ~@faulty) == 0 { return :recall }
  if (group & @faulty) == 0 and @allows_send_back { return :send_back }
  none
}
