// Why the solver misses no plan: the terms that its claims use, and their lemmas.
part of solver

// The group has just the robots that the filter describes.
spec fn selects(group: Group, filter: [Condition], roster: [Entry]) -> Bool {
  every at in 0..32 {
    has_bit32(group, at) == (at < roster.size and describes(filter, roster[at].robot))
  }
}

spec fn lists_conditions(singles: [Single], roster: [Entry]) -> Bool {
  (every single in singles { selects(single.group, [single.condition], roster) })
    and every condition: Condition {
      any single in singles { single.condition == condition }
    }
}

spec fn is_shortest_first(found: [Selection]) -> Bool {
  every later in 0..found.size {
    every earlier in 0..later { found[earlier].filter.size <= found[later].filter.size }
  }
}

// The filter matches nobody, or one that was found matches the same robots and is no longer.
spec fn covers(found: [Selection], filter: [Condition], roster: [Entry]) -> Bool {
  selects(0, filter, roster) or any selection in found {
    selection.filter.size <= filter.size and selects(selection.group, filter, roster)
  }
}

spec fn covers_filters(found: [Selection], roster: [Entry], max_conditions: Int) -> Bool {
  every filter: List<Condition> {
    if filter.size <= max_conditions { covers(found, filter, roster) }
  }
}

// Each group that one more condition makes of `wider` has been found.
spec fn has_narrowed(found: [Selection], wider: Selection, singles: [Single]) -> Bool {
  every single in singles {
    (wider.group & single.group) == 0 or any selection in found {
      selection.group == (wider.group & single.group)
        and selection.filter.size <= wider.filter.size + 1
    }
  }
}

proof fn adds_member(group: Group, position: Int) {
  require 0 <= position < 32
  claim every at in 0..32 {
    has_bit32(group | (Group(1) << position), at) == (has_bit32(group, at) or at == position)
  } by bits
}

proof fn intersects(a: Group, b: Group) {
  claim every at in 0..32 {
    has_bit32(a & b, at) == (has_bit32(a, at) and has_bit32(b, at))
  } by bits
}

proof fn narrows(group: Group, filter: [Condition], single: Single, roster: [Entry]) {
  require selects(group, filter, roster), selects(single.group, [single.condition], roster)
  claim selects(group & single.group, filter + [single.condition], roster)

  intersects(group, single.group)
}

// Any filter is built by adding one condition at a time, and the search took each of those steps.
proof fn reaches_filter(
  found: [Selection],
  singles: [Single],
  roster: [Entry],
  max_conditions: Int,
  filter: [Condition],
) {
  require lists_conditions(singles, roster)
  require found.size > 0 and found[0].filter.is_empty() and selects(found[0].group, [], roster)
  require every wider in found {
    if wider.filter.size < max_conditions { has_narrowed(found, wider, singles) }
  }

  claim if filter.size <= max_conditions { covers(found, filter, roster) }
  decreases filter.size

  if filter.size > max_conditions { return }
  last = filter.last() else return
  shorter = filter[..filter.size - 1]
  reaches_filter(found, singles, roster, max_conditions, shorter)
  prove filter == shorter + [last]
  prove any single in singles { single.condition == last }
  if singles.first_where(single => single.condition == last) is some(single) {
    if selects(0, shorter, roster) {
      narrows(0, shorter, single, roster)
    } else if found.first_where(selection => {
      selection.filter.size <= shorter.size and selects(selection.group, shorter, roster)
    }) is some(wider) {
      narrows(wider.group, shorter, single, roster)
      prove has_narrowed(found, wider, singles)
    }
  }
}
