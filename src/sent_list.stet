// The broadcasts that are out in one level, together with the order in which undo takes them back.
part proofs/sent_list

import ./radio { Broadcast, End }

pub type SentList {
  pub readonly plan: List<Broadcast> = [],  // from the top
  // Where each broadcast was sent, oldest first, so that undo can find the latest. It begins with
  // the first that went to the top, since all that came before that one went to the bottom.
  pub readonly ends: List<End> = [],
}
  claim @ends.size <= @plan.size

pub fn SentList.new() -> SentList { SentList {} }

// Puts a list back together from a file's fields. Returns none if an end has no broadcast.
pub fn SentList.of(take plan: List<Broadcast>, take ends: List<End>) -> SentList? {
  if ends.size > plan.size { none } else { SentList { plan, ends } }
}

pub fn SentList.is_empty(self) -> Bool { @plan.is_empty() }

// Where the broadcast that undo would take back is.
pub fn SentList.next_to_undo(self) -> End { @ends.last() else :bottom }

pub fn SentList.add(edit self, broadcast: Broadcast, end: End) {
  if end is :top { @plan.insert(0, broadcast) } else { @plan.push(broadcast) }
  if end is :top or not @ends.is_empty() { @ends.push(end) }
}

// Takes back the broadcast that was sent last, whichever end it's at, and returns it.
pub fn SentList.undo(edit self) -> Broadcast? {
  if @ends.pop() is some(:top) { @plan.remove(0) } else { @plan.pop() }
}

// Whether these are its broadcasts, or would be after some undos.
pub fn SentList.has_sent(self, earlier: [Broadcast]) -> Bool {
  claim result == undoes_to(@plan, @ends, earlier)

  if earlier.size > @plan.size { return false }
  above = @ends.last_items(@plan.size - earlier.size).count(end => end is :top)
  proof undos_leave(@plan, @ends, earlier)
  @plan[above..above + earlier.size] == earlier
}

// The plan with one more broadcast. The others stay as they were, and in their order.
pub spec fn joined(plan: [Broadcast], broadcast: Broadcast, end: End) -> [Broadcast] {
  if end is :top { [broadcast] + plan } else { plan + [broadcast] }
}

// Where the latest broadcast went.
pub spec fn latest_end(ends: [End]) -> End { ends.last() else :bottom }

pub spec fn undoes_to(plan: [Broadcast], ends: [End], earlier: [Broadcast]) -> Bool {
  // So no broadcast of the earlier plan is missing.
  claim if result {
    every broadcast in earlier { plan.has(broadcast) }
  }

  if plan.size <= earlier.size { return plan == earlier }
  rest = if latest_end(ends) is :top { plan[1..] } else { plan[..plan.size - 1] }
  undoes_to(rest, ends[..max(ends.size - 1, 0)], earlier)
}
