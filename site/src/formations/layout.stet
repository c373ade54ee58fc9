// What every formation works out from the sizes of its groups.
import ../rules/field { Point }

// Marchers never stand further apart than this, in inches.
pub const widest_spacing = 160.0

// A position in inches. Unlike a Point, it can be between two inches or off the field.
pub data Place { x: F64, y: F64 }

pub fn Place.of(point: Point) -> Place { Place { x: F64(point.x), y: F64(point.y) } }

pub spec fn Place.is_on(self, point: Point) -> Bool { @x == F64(point.x) and @y == F64(point.y) }

pub fn Place.nearest_point(self) -> Point {
  claim every point: Point {
    if @is_on(point) { result == point }
  }

  Point {
    x: @x.round().to_int_clamped(0, field.width),
    y: @y.round().to_int_clamped(0, field.depth),
  }
}

// A group's spots, and the patch of grass that's painted under them.
pub data Plot { spots: List<Point>, outline: List<Place> }

// A sign is for an answer to the chart's question, for one to the question that it's crossed with,
// or for a single group.
pub type Subject = answer(Size) | crossed_answer(Size) | group(Size)

// Which way a sign hangs from its post.
pub type Side = below | far_below | left | right

// A sign with no `width` may reach the edge of the picture. If it has a `line`, that runs from its
// group's paint to the post.
pub data Post {
  subject: Subject,
  at: Place,
  side: Side,
  width: F64? = none,
  line: List<Place> = [],
}

pub data Layout { plots: List<Plot>, posts: List<Post>, spacing: F64 }

// There's a plot for each group, with a spot for each member.
pub spec fn Layout.fits(self, counts: [Size]) -> Bool {
  @plots.size == counts.size and every i in 0..counts.size { @plots[i].spots.size == counts[i] }
}

// Marchers in ranks, with `files` of them side by side.
pub data Grid { files: Int, spacing: F64 }

// The narrowest grid that gives `count` marchers `enough` spacing in a box, or else the roomiest.
pub fn Grid.fitting(count: Int, width: F64, depth: F64, enough: F64 = widest_spacing) -> Grid {
  var best = Grid { files: 1, spacing: 0.0 }
  for files in 1..=max(count, 1) {
    ranks = max(count.ceil_div(files), 1)
    spacing = min(widest_spacing, min(width / F64(files), depth / F64(ranks)))
    if spacing > best.spacing { best = Grid { files, spacing } }
    if spacing >= enough { break }
  }

  best
}

pub fn Grid.width(self) -> F64 { F64(@files) * @spacing }
pub fn Grid.depth(self, count: Int) -> F64 { F64(count.ceil_div(@files)) * @spacing }

// Fills the ranks from the front. `front` is the middle of the grid's front edge.
pub fn Grid.spots(self, count: Size, front: Place) -> List<Point> {
  claim result.size == count

  left = front.x - @width() / 2.0
  List.filled_by(
    count,
    i => Place {
      x: left + (F64(i % @files) + 0.5) * @spacing,
      y: front.y + (F64(i / @files) + 0.5) * @spacing,
    }.nearest_point(),
  )
}

pub fn rectangle(front: Place, width: F64, depth: F64) -> List<Place> {
  (left, right, back) = (front.x - width / 2.0, front.x + width / 2.0, front.y + depth)
  [
    Place { x: left, y: front.y },
    Place { x: right, y: front.y },
    Place { x: right, y: back },
    Place { x: left, y: back },
  ]
}

// The post at the foot of a column. If the columns are narrow, their signs take turns in two rows.
pub fn column_post(subject: Subject, column: Int, at: Place, column_width: F64) -> Post {
  if column_width >= 340.0 {
    return Post { subject, at, side: :below, width: column_width }
  }

  Post {
    subject,
    at,
    side: if column % 2 == 0 { :below } else { :far_below },
    width: 2.0 * column_width,
  }
}
