// Formations in which the whole band is one group.
import ../rules/field
import ./layout { Grid, Layout, Place, Plot }

// A block at midfield, about twice as wide as it's deep.
pub fn block(count: Size) -> Layout {
  claim result.fits([count])

  ranks = max((count / 2).isqrt(), 1)
  grid = Grid {
    files: max(count.ceil_div(ranks), 1),
    spacing: min(layout.widest_spacing, 1400.0 / F64(ranks)),
  }

  front = Place { x: F64(field.center.x), y: (F64(field.depth) - grid.depth(count)) / 2.0 }
  Layout {
    plots: [Plot { spots: grid.spots(count, front), outline: [] }],
    posts: [],
    spacing: grid.spacing,
  }
}
