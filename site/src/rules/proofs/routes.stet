part of routes

// A swap changes the total only by what it changes for the two marchers.
proof fn swap_saves(starts: [Point], ends: [Point], a: Int, b: Int, count: Int) {
  require starts.size == ends.size
    and 0 <= a < ends.size
    and 0 <= b < ends.size
    and 0 <= count <= ends.size
  claim march_of_first(count, starts, swapped(ends, a, b))
    == march_of_first(count, starts, ends)
      + (if a < count { distance(starts[a], ends[b]) - distance(starts[a], ends[a]) } else { 0 })
      + (if b < count { distance(starts[b], ends[a]) - distance(starts[b], ends[b]) } else { 0 })

  if count > 0 { swap_saves(starts, ends, a, b, count - 1) }
}

proof fn rank_is_below_count(group_of: [Size], marcher: Size, later: Size) {
  require marcher < later <= group_of.size
  claim rank(group_of, marcher) < group_of[..later].count(other => other == group_of[marcher])

  if later > marcher + 1 { rank_is_below_count(group_of, marcher, later - 1) }
}
