// Formations in which the whole band is one group.
import math { pi }
import ../rules/field
import ./layout { Grid, Layout, Place, Plot }

// A block at midfield, about twice as wide as it's deep.
pub fn block(count: Size) -> Layout {
  claim result.fits([count])

  ranks = max((count / 2).isqrt(), 1)
  grid = Grid {
    files: max(count.ceil_div(ranks), 1),
    spacing: min(layout.widest_spacing, 1400.0 / F64(ranks)),
  }

  front = Place { x: F64(field.center.x), y: (F64(field.depth) - grid.depth(count)) / 2.0 }
  Layout {
    plots: [Plot { spots: grid.spots(count, front), outline: [] }],
    posts: [],
    spacing: grid.spacing,
  }
}

// Half circles that face the audience, as a band sits for a concert.
pub fn arcs(count: Size) -> Layout {
  claim result.fits([count])

  // An arc's radius is counted in spacings, and it seats three marchers for each.
  var seats = List<(Int, F64)>(), radius = 2
  while seats.size < count {
    radius += 1
    left = count - seats.size

    // A few stragglers squeeze into the last arc, and don't start another.
    in_arc = if left <= 4 * radius { left } else { 3 * radius }
    for i in 0..in_arc { seats.push((radius, pi * (F64(i) + 0.5) / F64(in_arc))) }
  }

  spacing = min(layout.widest_spacing, 1500.0 / F64(radius))
  spots = List.filled_by(count, i => {
    (reach, angle) = (F64(seats[i].0) * spacing, seats[i].1)
    Place {
      x: F64(field.center.x) + reach * angle.cos(),
      y: 280.0 + reach * angle.sin(),
    }.nearest_point()
  })

  Layout { plots: [Plot { spots, outline: [] }], posts: [], spacing }
}
