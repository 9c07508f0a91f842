// Why `has_sent` needn't take the broadcasts back one at a time.
part of sent_list

// Undos take one broadcast off the top for each that was sent there, and the rest off the bottom.
proof fn undos_leave(plan: [Broadcast], ends: [End], earlier: [Broadcast]) {
  require earlier.size <= plan.size

  spec undone = ends[max(ends.size - (plan.size - earlier.size), 0)..]
  spec above = undone.count(end => end is :top)
  claim undoes_to(plan, ends, earlier) == (plan[above..above + earlier.size] == earlier)

  if earlier.size < plan.size {
    rest = if latest_end(ends) is :top { plan[1..] } else { plan[..plan.size - 1] }
    undos_leave(rest, ends[..max(ends.size - 1, 0)], earlier)
  }
}
