// One ring, with a slice for each answer. The slices go clockwise from the far side.
import math { tau }
import ../rules/field
import ./layout { Layout, Place, Plot, Post, Side }

const middle = Place { x: F64(field.center.x), y: 930.0 }
const largest_radius = 890.0
const smallest_hole = 330.0
const sign_margin = 130.0
const signs_depth = 1800.0

// Lines that pass each other on the way to their signs run round the ring on tracks of their own.
const first_track = 35.0
const track_gap = 12.0

// The marchers stand in circular lanes, around a hole whose radius is `hole`.
data Ring { lanes: Int, spacing: F64, hole: F64 }

fn Ring.radius(self) -> F64 { @hole + F64(@lanes) * @spacing }

pub fn lay_out(counts: [Size]) -> Layout {
  claim result.fits(counts)

  total = counts.sum()
  ring = Ring.fitting(total)
  Layout {
    plots: List.filled_by(counts.size, i => ring.slice(counts[..i].sum(), counts[i], total)),
    posts: posts(counts, ring, :right) + posts(counts, ring, :left).reversed(),
    spacing: ring.spacing,
  }
}

// The thinnest of the rings that give the band the most room.
fn Ring.fitting(total: Int) -> Ring {
  var best = Ring { lanes: 1, spacing: 0.0, hole: smallest_hole }
  for lanes in 1..=total {
    // This is the radius of the hole, in spacings, at which the inside lane is just full.
    needed = F64(total.ceil_div(lanes)) / tau - 0.5
    room =
      min(largest_radius / (needed + F64(lanes)), (largest_radius - smallest_hole) / F64(lanes))
    spacing = min(layout.widest_spacing, room)
    if spacing > best.spacing {
      best = Ring { lanes, spacing, hole: max(smallest_hole, needed * spacing) }
    }
  }

  best
}

// Each marcher has an equal share of the turn, so a slice's angle is true to its count.
fn Ring.slice(self, first: Int, count: Size, total: Int) -> Plot {
  claim result.spots.size == count

  steps = 120 * count / total + 1
  turns = List.filled_by(steps + 1, i => (F64(first) + F64(count * i) / F64(steps)) / F64(total))
  Plot {
    spots: List.filled_by(count, i => @spot(first + i, total).nearest_point()),
    outline: turns.map(turn => around(turn, @radius()))
      + turns.reversed().map(turn => around(turn, @hole)),
  }
}

// The spots run outward along slanted spokes. Spokes that are one short are spread evenly.
fn Ring.spot(self, position: Int, total: Int) -> Place {
  spokes = total.ceil_div(@lanes)
  spoke = position * spokes / total
  lane = position - (spoke * total).ceil_div(spokes)
  around((F64(position) + 0.5) / F64(total), @hole + (F64(lane) + 0.5) * @spacing)
}

fn around(turn: F64, radius: F64) -> Place {
  Place { x: middle.x + radius * (tau * turn).sin(), y: middle.y + radius * (tau * turn).cos() }
}

// The posts on one side of the ring, from back to front, each as near its slice as there's room
// for.
fn posts(counts: [Size], ring: Ring, side: Side) -> List<Post> {
  turns = List.filled_by(
    counts.size,
    i => (F64(counts[..i].sum()) + F64(counts[i]) / 2.0) / F64(counts.sum()),
  )
  var answers =
    List.filled_by(counts.size, i => i).filter(i => (turns[i] <= 0.5) == (side == :right))
  if side == :left { answers.reverse() }
  wanted = answers.map(i => around(turns[i], ring.radius()).y)
  depths = spread(wanted)
  pushed = List.filled_by(depths.size, i => depths[i] != wanted[i]).count(is_pushed => is_pushed)
  tracks_width = track_gap * F64(pushed)
  reach = ring.radius() + sign_margin + tracks_width
  places = depths.map(y => {
    out = max(reach * reach - (y - middle.y).powi(2), sign_margin * sign_margin).sqrt()
    Place { x: if side == :right { middle.x + out } else { middle.x - out }, y }
  })

  ties = List.filled_by(answers.size, i => {
    Tie.new(places[i], turns[answers[i]], F64(counts[answers[i]]) / F64(counts.sum()))
  })

  tracks = tracks_for(ties)
  gap = max(tracks_width, 2.0 * track_gap) / F64(max(tracks.max() else 0, 1))
  List.filled_by(answers.size, i => {
    track = ring.radius() + first_track + gap * F64(tracks[i])
    line = ties[i].path(ring.radius(), track) + [places[i]]
    Post { subject: :answer(answers[i]), at: places[i], side, line }
  })
}

// The turns at which a line leaves its slice and reaches its sign.
data Tie { slice: F64, sign: F64 }

// It leaves from the middle of a thin slice, or from a wide one as near to the sign as is clear.
fn Tie.new(post: Place, mid_slice: F64, share: F64) -> Tie {
  turn = (post.x - middle.x).atan2(post.y - middle.y) / tau
  sign = if turn < 0.0 { turn + 1.0 } else { turn }
  leeway = max(share / 2.0 - 0.025, 0.0)
  Tie { slice: sign.clamp(mid_slice - leeway, mid_slice + leeway), sign }
}

// Whether it goes by the place where another line leaves the ring, or nearly reaches it.
fn Tie.passes(self, other: Tie) -> Bool {
  @slice < min(@sign, other.slice) and other.slice < @sign + 0.01
    or @slice > max(@sign, other.slice) and other.slice > @sign - 0.01
}

// A line runs outside each one that it passes, so that no two cross.
fn tracks_for(ties: [Tie]) -> List<Int> {
  var tracks = List.filled(ties.size, 0)
  for i in 1..ties.size {
    if ties[i].passes(ties[i - 1]) { tracks[i] = tracks[i - 1] + 1 }
  }

  for i in reverse 1..ties.size {
    if ties[i - 1].passes(ties[i]) { tracks[i - 1] = tracks[i] + 1 }
  }

  tracks
}

// Straight out from the ring's edge to the track, and then along it.
fn Tie.path(self, edge: F64, track: F64) -> List<Place> {
  steps = (120.0 * (@sign - @slice).abs()).to_int_clamped(0, 120) + 1
  [around(@slice, edge)]
    + List.filled_by(steps + 1, i => around(@slice + (@sign - @slice) * F64(i) / F64(steps), track))
}

// Pushes signs apart, first toward the audience and then back from the near sideline.
fn spread(take depths: List<F64>) -> List<F64> {
  gap = min(300.0, signs_depth / F64(depths.size))
  for i in 1..depths.size { depths[i] = min(depths[i], depths[i - 1] - gap) }
  for i in reverse 0..depths.size { depths[i] = max(depths[i], gap * F64(depths.size - 1 - i)) }
  depths
}
