// Who goes to which spot. Each list here has an item for each marcher: `starts` is where they
// stand, `group_of` is the group that they belong in, and `ends` is where they're sent.
import graph
import ./field { Point, distance }
import ./floor { Floor, all_differ }

part proofs/routes

// How far the whole band marches, in mils.
pub fn total(starts: [Point], ends: [Point]) -> Int {
  require ends.size == starts.size
  claim result == total_march(starts, ends)

  var sum = 0
  for marcher, start in starts { sum += distance(start, ends[marcher]) }
  sum
}

// Sends each marcher to a spot of their own group, so that no swap within a group would help.
pub fn assign(starts: [Point], group_of: [Size], floor: Floor) -> List<Point> {
  proved require starts.size == group_of.size and has_room(floor, group_of)
  claim is_seating(result, group_of, floor)
  claim is_settled(starts, result, group_of)

  var ends = in_sheet_order(group_of, floor)
  for group in 0..floor.spots.size { take_cheapest(edit ends, starts, group_of, floor, group) }
  settle(edit ends, starts, group_of, floor)
  ends
}

// Fills each group's spots in the order of the answer sheets, with no thought for distance.
pub fn in_sheet_order(group_of: [Size], floor: Floor) -> List<Point> {
  proved require has_room(floor, group_of)
  claim is_seating(result, group_of, floor)

  var ends = List<Point>()
  for marcher, group in group_of {
    invariant ends.size == marcher and all_differ(ends)
    invariant every i in 0..marcher {
      rank(group_of, i) < floor.spots[group_of[i]].size
        and ends[i] == floor.spots[group_of[i]][rank(group_of, i)]
    }

    prove every i in 0..marcher {
      if group_of[i] == group { rank(group_of, i) < rank(group_of, marcher) }
    } by {
      rank_is_below_count(group_of, i, marcher)
    }

    ends.push(floor.spots[group][rank(group_of, marcher)])
  }

  ends
}

// How many earlier marchers are in the same group.
fn rank(group_of: [Size], marcher: Size) -> Int {
  group = group_of[marcher]
  group_of[..marcher].count(other => other == group)
}

// Rearranges one group as the solver advises. That's done by swaps within the group, so the rules
// hold even if its advice is bad.
fn take_cheapest(
  edit ends: List<Point>,
  starts: [Point],
  group_of: [Size],
  floor: Floor,
  group: Size,
) {
  proved require is_seating(ends, group_of, floor)
  claim is_seating(ends, group_of, floor)

  members = List.filled_by(starts.size, i => i).filter(marcher => group_of[marcher] == group)
  advised = cheapest(members.map(marcher => starts[marcher]), floor.spots[group])
  for i, marcher in members {
    holder = ends.find(advised[i]) else panic("each of a group's spots has been given out")
    if group_of[holder] == group_of[marcher] { ends.swap(marcher, holder) }
  }
}

// The spots, in the order that makes the march to them from `starts` as short as it can be.
fn cheapest(starts: [Point], spots: [Point]) -> List<Point> {
  costs = starts.flat_map(start => spots.map(spot => u32(distance(start, spot))))
  columns = graph.min_cost_assignment(starts.size, spots.size, costs)
  columns.map(column => spots[column else panic("there's a spot for everyone")])
}

// Swaps destinations for as long as that shortens the march. After the solver, this should find
// nothing to do. It's here because it can be proved, and the solver promises nothing.
fn settle(edit ends: List<Point>, starts: [Point], group_of: [Size], floor: Floor) {
  proved require starts.size == ends.size and is_seating(ends, group_of, floor)
  claim is_seating(ends, group_of, floor) and is_settled(starts, ends, group_of)
  claim terminates

  loop {
    decreases total_march(starts, ends)

    (a, b) = helpful_swap(starts, ends, group_of) else return
    ends.swap(a, b)
  }
}

fn helpful_swap(starts: [Point], ends: [Point], group_of: [Size]) -> (Size, Size)? {
  proved require starts.size == ends.size == group_of.size
  claim match result {
    some((a, b)) => a < ends.size
      and b < ends.size
      and group_of[a] == group_of[b]
      and total_march(starts, swapped(ends, a, b)) < total_march(starts, ends)
    none => is_settled(starts, ends, group_of)
  }

  prove every a in 0..ends.size {
    every b in 0..ends.size {
      total_march(starts, swapped(ends, a, b))
        == total_march(starts, ends) - saving(starts, ends, a, b)
    }
  } by {
    swap_saves(starts, ends, a, b, ends.size)
  }

  for a in 0..ends.size {
    for b in 0..ends.size {
      if group_of[a] == group_of[b] and saving(starts, ends, a, b) > 0 { return (a, b) }
    }
  }

  none
}

fn saving(starts: [Point], ends: [Point], a: Size, b: Size) -> Int {
  distance(starts[a], ends[a])
    + distance(starts[b], ends[b])
    - distance(starts[a], ends[b])
    - distance(starts[b], ends[a])
}

// What follows is the wording of the rules, and never runs.

// Each group has exactly as many spots as members.
pub spec fn has_room(floor: Floor, group_of: [Size]) -> Bool {
  (every group in group_of { group < floor.spots.size }) and every group in 0..floor.spots.size {
    floor.spots[group].size == group_of.count(other => other == group)
  }
}

// Everyone has one spot, it's one of their own group's, and nobody shares it.
pub spec fn is_seating(ends: [Point], group_of: [Size], floor: Floor) -> Bool {
  ends.size == group_of.size and all_differ(ends) and every marcher in 0..ends.size {
    group_of[marcher] < floor.spots.size and floor.spots[group_of[marcher]].has(ends[marcher])
  }
}

// Swapping two destinations within a group never shortens the total march.
pub spec fn is_settled(starts: [Point], ends: [Point], group_of: [Size]) -> Bool {
  require starts.size == ends.size == group_of.size

  every a in 0..ends.size {
    every b in 0..ends.size {
      group_of[a] != group_of[b]
        or total_march(starts, swapped(ends, a, b)) >= total_march(starts, ends)
    }
  }
}

spec fn swapped(ends: [Point], a: Int, b: Int) -> [Point] {
  require 0 <= a < ends.size and 0 <= b < ends.size

  var after = ends
  after.swap(a, b)
  after
}

pub spec fn total_march(starts: [Point], ends: [Point]) -> Int {
  require starts.size == ends.size

  march_of_first(starts.size, starts, ends)
}

spec fn march_of_first(count: Int, starts: [Point], ends: [Point]) -> Int {
  require count <= starts.size and count <= ends.size
  claim result >= 0

  if count <= 0 { return 0 }
  march_of_first(count - 1, starts, ends) + distance(starts[count - 1], ends[count - 1])
}
