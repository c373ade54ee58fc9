// A bar for each answer, running away from the audience.
import ../rules/field
import ./layout { Grid, Layout, Place, Plot }

const chart_width = 3300.0
const widest_column = 760.0
const baseline = 190.0
const longest_bar = 1680.0

// Marchers close up this much to keep the bars long and thin.
const close_order = 125.0

pub fn lay_out(counts: [Size]) -> Layout {
  claim result.fits(counts)

  column_width = min(widest_column, chart_width / F64(counts.size))
  feet = List.filled_by(counts.size, i => Place {
    x: F64(field.center.x) + (F64(i) - F64(counts.size - 1) / 2.0) * column_width,
    y: baseline,
  })

  // All the bars share one grid, or their lengths couldn't be compared.
  grid = Grid.fitting(counts.max() else 0, 0.8 * column_width, longest_bar, enough: close_order)
  Layout {
    plots: List.filled_by(counts.size, i => bar(counts[i], feet[i], grid)),
    posts: List.filled_by(
      counts.size,
      i => layout.column_post(:answer(i), i, feet[i], column_width),
    ),
    spacing: grid.spacing,
  }
}

// The paint has a step in it where the last rank isn't full, so its area is true to the count.
fn bar(count: Size, foot: Place, grid: Grid) -> Plot {
  claim result.spots.size == count

  files = min(grid.files, max(count, 1))
  (full_ranks, extra) = (count / files, count % files)
  var corners: List<(Int, Int)> = [(0, 0), (files, 0), (files, full_ranks), (extra, full_ranks)]
  if extra > 0 {
    corners.extend([(extra, full_ranks + 1), (0, full_ranks + 1)])
  }

  left = foot.x - grid.width() / 2.0
  outline = corners.map(((file, rank)) => Place {
    x: left + F64(file) * grid.spacing,
    y: foot.y + F64(rank) * grid.spacing,
  })

  Plot { spots: grid.spots(count, foot), outline }
}
