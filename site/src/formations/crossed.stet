// A table, with a row for each answer to one question and a column for each answer to another.
import ./layout { Grid, Layout, Place, Plot, Post }

const left_edge = 620.0
const table_width = 2900.0
const front_edge = 190.0
const table_depth = 1680.0

// A cell's count stands at its right, unless the cells are too small to have room for it.
const digit_width = 55.0

data Table { rows: Int, columns: Int, fullest: Int }

fn Table.cell_width(self) -> F64 { table_width / F64(@columns) }
fn Table.cell_depth(self) -> F64 { table_depth / F64(@rows) }
fn Table.gutter(self) -> F64 { min(30.0, 0.1 * min(@cell_width(), @cell_depth())) }
fn Table.shows_counts(self) -> Bool { @cell_width() >= 6.0 * digit_width }

fn Table.margin(self) -> F64 {
  digits = if @fullest < 100 { 2.0 } else { 3.0 }
  if @shows_counts() { digits * digit_width } else { 0.0 }
}

// The middle of a cell's front edge. Cells are numbered in reading order, from the far left.
fn Table.front(self, cell: Int) -> Place {
  Place {
    x: left_edge + (F64(cell % @columns) + 0.5) * @cell_width(),
    y: front_edge + F64(@rows - 1 - cell / @columns) * @cell_depth(),
  }
}

pub fn lay_out(counts: [Size], columns: Size) -> Layout {
  claim result.fits(counts)

  cells = Table { rows: counts.size / columns, columns, fullest: counts.max() else 0 }
  (width, depth) = (cells.cell_width() - cells.gutter(), cells.cell_depth() - cells.gutter())
  grid = Grid.fitting(cells.fullest, width - cells.margin(), 0.92 * depth)
  plots = List.filled_by(counts.size, cell => {
    front = cells.front(cell)
    spots = grid.spots(counts[cell], Place { ..front, x: front.x - cells.margin() / 2.0 })
    Plot { spots, outline: layout.rectangle(front, width, depth) }
  })

  Layout {
    plots,
    posts: cells.row_posts() + cells.column_posts() + cells.count_posts(),
    spacing: grid.spacing,
  }
}

fn Table.row_posts(self) -> List<Post> {
  List.filled_by(@rows, row => {
    at = Place { x: left_edge - 30.0, y: @front(row * @columns).y + @cell_depth() / 2.0 }
    Post { subject: :answer(row), at, side: :left }
  })
}

fn Table.column_posts(self) -> List<Post> {
  List.filled_by(@columns, column => {
    foot = Place { x: @front(column).x, y: front_edge }
    layout.column_post(:crossed_answer(column), column, foot, @cell_width())
  })
}

fn Table.count_posts(self) -> List<Post> {
  if not @shows_counts() { return [] }
  List.filled_by(@rows * @columns, cell => {
    front = @front(cell)
    at = Place {
      x: front.x + (@cell_width() - @gutter()) / 2.0 - 16.0,
      y: front.y + min(65.0, @cell_depth() / 2.0),
    }

    Post { subject: :group(cell), at, side: :left }
  })
}
