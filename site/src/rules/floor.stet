// The spots that a formation marks on the field, before anyone is sent to them.
import ./field { Point }

// `spots` has a list for each group. No spot is marked twice, in one group or in two.
pub type Floor { pub readonly spots: List<List<Point>> }
  claim has_no_repeats(@spots)

spec fn has_no_repeats(groups: [List<Point>]) -> Bool {
  every a in 0..groups.size {
    all_differ(groups[a])
      and every b in 0..groups.size { a == b or are_apart(groups[a], groups[b]) }
  }
}

pub spec fn all_differ(points: [Point]) -> Bool {
  every a in 0..points.size {
    every b in 0..points.size { a == b or points[a] != points[b] }
  }
}

spec fn are_apart(these: [Point], those: [Point]) -> Bool {
  every point in these { not those.has(point) }
}

// The spots are exactly where they were wanted, unless one was wanted twice.
pub spec fn Floor.follows(self, wanted: [List<Point>]) -> Bool {
  not has_no_repeats(wanted) or @spots == wanted
}

// A spot that's already taken is moved to the right until it's free. No formation is known to need
// that, but it means that none of their trigonometry has to be trusted to keep two marchers apart.
pub fn Floor.new(wanted: [List<Point>]) -> Floor {
  claim result.spots.size == wanted.size
  claim every group in 0..wanted.size { result.spots[group].size == wanted[group].size }
  claim result.follows(wanted)

  var taken = Set<Point>(), spots = List<List<Point>>()
  for done, group in wanted {
    invariant every i in 0..done {
      every spot in spots[i] { taken.has(spot) }
    }

    invariant if has_no_repeats(wanted) {
      spots == wanted[..done] and every i in done..wanted.size {
        every spot in wanted[i] { not taken.has(spot) }
      }
    }

    spots.push(mark(group, edit taken))
  }

  Floor { spots }
}

fn mark(wanted: [Point], edit taken: Set<Point>) -> List<Point> {
  spec are_all_free = all_differ(wanted) and every spot in wanted { not (old taken).has(spot) }
  claim result.size == wanted.size and all_differ(result)
  claim every spot in result { taken.has(spot) and not (old taken).has(spot) }
  claim every spot in old taken { taken.has(spot) }
  claim every spot in taken { (old taken).has(spot) or result.has(spot) }
  claim if are_all_free { result == wanted }

  var marked = List<Point>()
  for done, point in wanted {
    invariant every spot in marked { taken.has(spot) and not (old taken).has(spot) }
    invariant every spot in old taken { taken.has(spot) }
    invariant every spot in taken { (old taken).has(spot) or marked.has(spot) }
    invariant if are_all_free { marked == wanted[..done] }

    var spot = point
    while taken.has(spot) { spot.x = (spot.x + 1) % field.width }
    taken.add(spot)
    marked.push(spot)
  }

  marked
}
