// What the tests of every formation look for.
import ../rules/floor { Floor }
import ./layout { Layout, Place }

// The sizes of the groups for one question, up to the most answers and a blank.
pub type Count = Int where 1 <= it <= 35
pub type Counts = List<Count> where 1 <= it.size <= 17

pub fn sizes(counts: Counts) -> List<Size> { counts.map(count => Size(count)) }

// The largest band, split as evenly and as unevenly as it can be.
pub fn extremes() -> List<List<Size>> {
  [[1], [600], [300, 300], List.filled(17, Size(35)), [Size(584)] + List.filled(16, Size(1))]
}

// No spot is wanted twice, so the floor has to move none of them.
pub fn expect_unmoved(laid: Layout) {
  wanted = laid.plots.map(plot => plot.spots)
  expect Floor(wanted).spots == wanted
}

// Everyone has elbow room, and stands on their own group's paint and on no other's.
pub fn expect_tidy(laid: Layout) {
  expect_unmoved(laid)
  places = laid.plots.flat_map(plot => plot.spots.map(Place.of))
  for i, place in places {
    expect places[..i].all(
      other => (other.x - place.x).hypot(other.y - place.y) > 0.45 * laid.spacing
    )
    expect 0.0 < place.x < 3600.0 and 0.0 < place.y < 1920.0
  }

  for owner, painted in laid.plots {
    if painted.outline.is_empty() { continue }
    for group, plot in laid.plots {
      expect plot.spots.all(spot => is_inside(Place.of(spot), painted.outline) == (group == owner))
    }
  }
}

// Each group has its share of the paint.
pub fn expect_true_areas(laid: Layout, counts: [Size]) {
  areas = laid.plots.map(plot => area(plot.outline))
  for i, count in counts {
    expect (areas[i] / areas.sum() - F64(count) / F64(counts.sum())).abs() < 0.001
  }
}

pub fn is_inside(place: Place, outline: [Place]) -> Bool {
  var crossings = 0
  for i, a in outline {
    b = outline[(i + 1) % outline.size]
    if (a.y > place.y) == (b.y > place.y) { continue }
    if place.x < a.x + (place.y - a.y) / (b.y - a.y) * (b.x - a.x) { crossings += 1 }
  }

  crossings % 2 == 1
}

fn area(outline: [Place]) -> F64 {
  var twice = 0.0
  for i, a in outline {
    b = outline[(i + 1) % outline.size]
    twice += a.x * b.y - b.x * a.y
  }

  twice.abs() / 2.0
}
