// The field is a football field, and is measured in inches.

pub const width = 3600
pub const depth = 1920

// Distances are whole numbers of mils, or thousandths of an inch, so that their sums are exact.
pub const mils_per_inch = 1000
const mils_per_yard = 36 * mils_per_inch

// x runs from the left goal line, and y from the sideline that's nearest the audience.
pub type X = Int where 0 <= it <= width
pub type Y = Int where 0 <= it <= depth
pub data Point { x: X, y: Y }

pub const center = Point { x: width / 2, y: depth / 2 }

// The length of the straight line between two points, in mils, rounded down.
pub fn distance(from: Point, to: Point) -> Int {
  spec square = (to.x - from.x) * (to.x - from.x) + (to.y - from.y) * (to.y - from.y)
  claim result >= 0
  claim result * result <= square * 1_000_000 < (result + 1) * (result + 1)

  (across, along) = (to.x - from.x, to.y - from.y)
  ((across * across + along * along) * mils_per_inch * mils_per_inch).isqrt()
}

pub fn nearest_yard(mils: Int) -> Int { (mils + mils_per_yard / 2) / mils_per_yard }

expect distance(Point { x: 1, y: 6 }, Point { x: 4, y: 2 }) == 5000
expect distance(Point { x: 0, y: 0 }, Point { x: 1, y: 1 }) == 1414
expect nearest_yard(53_999) == 1 and nearest_yard(54_000) == 2
