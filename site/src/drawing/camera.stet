// The view from the stands. The picture has its own units, whatever size it's shown at.
import ../formations/layout { Place }
import ../rules/field

pub const width = 1600.0
pub const height = 900.0

const near_sideline = 822.0
const horizon = -1538.0
const units_per_near_inch = 0.43
const inches_to_camera = 6000.0

// `scale` is how many of the picture's units an inch takes up there.
pub data Pixel { x: F64, y: F64, scale: F64 }

pub fn project(place: Place) -> Pixel {
  nearness = inches_to_camera / (inches_to_camera + place.y)
  scale = units_per_near_inch * nearness
  Pixel {
    x: width / 2.0 + (place.x - F64(field.center.x)) * scale,
    y: horizon + (near_sideline - horizon) * nearness,
    scale,
  }
}

test "the whole field is in the picture, and its far side looks smaller" {
  near = project(Place { x: 3600.0, y: 0.0 })
  far = project(Place { x: 3600.0, y: 1920.0 })
  expect near.x.round() == 1574.0 and near.y.round() == 822.0
  expect far.x.round() == 1386.0 and far.y.round() == 250.0
}
