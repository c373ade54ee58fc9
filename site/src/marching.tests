// The proofs stop short of the canvas and the clock, so these look at the marchers themselves.
import test_tabs { BrowserTab, css, wait }
import ./drawing/camera
import ./formations/bars
import ./formations/layout { Place }
import ./helpers { fruit_survey, open_page, paint_at, paste_survey }

with test_tabs

// Looks for a jacket above a place on the field. The paint on the grass is never opaque.
fn has_marcher(tab: BrowserTab, place: Place, spacing: F64) -> Bool {
  feet = camera.project(place)
  paint_at(tab, feet.x, feet.y - 0.55 * spacing * feet.scale).a == 255
}

fn count_marchers(tab: BrowserTab, places: [(F64, F64)]) -> Int {
  places.count(((x, y)) => has_marcher(tab, Place { x, y }, 160.0))
}

test "everyone is painted on a spot in the bars, and then leaves it for one in the ring" {
  in_bars = [(1040.0, 270.0), (1040.0, 430.0), (1800.0, 270.0), (2560.0, 270.0)]
  in_ring = [(2090.0, 1220.0), (2090.0, 640.0), (1510.0, 640.0), (1510.0, 1220.0)]
  tab = open_page()
  paste_survey(tab, fruit_survey)
  wait(4s)
  expect count_marchers(tab, in_bars) == 4 and count_marchers(tab, in_ring) == 0
  tab.click("Ring")
  wait(4s)
  expect count_marchers(tab, in_bars) == 0 and count_marchers(tab, in_ring) == 4
}

test "a large band, which is drawn with less detail, has nobody missing" {
  set_time_limit(3m)
  tab = open_page()
  paste_survey(tab, "Pet\n{"Dog\nCat\n".repeat(130)}")
  wait(4s)
  laid = bars.lay_out([130, 130])
  spots = laid.plots.flat_map(plot => plot.spots)
  expect spots.count(spot => has_marcher(tab, Place.of(spot), laid.spacing)) == 260
}

fn tag_position(tab: BrowserTab) -> F64 { tab.bounding_box(css(".tag")).x }

test "a marcher steps off from where they stand, in mid-march or after a halt" {
  tab = open_page()
  paste_survey(tab, fruit_survey)
  tab.click("Find by name")
  tab.click("Cy")
  wait(each(1s, 4s))
  before = tag_position(tab)
  tab.click("Ring")
  expect (tag_position(tab) - before).abs() < 1.0
  wait(4s)
  expect tag_position(tab) < before - 50.0
}
