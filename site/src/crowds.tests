// The page at its limits: the most marchers, the most answers and the smallest screen.
import test_tabs { BrowserTab, css, wait }
import ./drawing/camera
import ./formations/ring
import ./helpers {
  cells, choose_act, expect_clear_signs, open_page, paint_at, paste_survey, store_show,
}

with test_tabs

// Nearly everyone gives the same answer to the first question, and the last person leaves it all
// blank.
fn open_survey(people: Int, answers: Int) -> BrowserTab {
  rows = List.filled_by(
    people - 1,
    i => "Answer {if i < answers { i } else { 0 }} goes on for rather a long time,Club {i % answers}",
  )
  tab = open_page()
  store_show(tab, "Lopsided,Even\n{rows.join("\n")}\n,")
  tab
}

test "signs stay on the stage and off each other, however many answers there are" {
  set_time_limit(3m)
  tab = open_survey(60, each(4, 7, 8, 16))
  for shape in ["Bars", "Ring", "Crossed table"] {
    tab.click(shape)
    expect_clear_signs(tab)
  }
}

test "the largest band is all there in its chart" {
  set_time_limit(3m)
  tab = open_survey(600, 2)
  choose_act(tab, 3)
  wait(4s)
  expect cells(tab) == "300 298 0 0 1 0 0 0 1"
}

test "the page fits a phone" {
  tab = open_page()
  tab.resize(390, 800)
  tab.click("Pick at random")
  for number in [1, 2, 5, 6] {
    choose_act(tab, number)
    expect not tab.overflows_horizontally(css("html"))
    expect_clear_signs(tab)
  }
}

test "a chart that's added to a long show is scrolled into sight" {
  tab = open_page()
  for _ in 0..9 { tab.click("Add a chart") }
  expect tab.bounding_box(css(".act.current")).overlaps(tab.bounding_box(css(".acts")))
}

test "a line ties each of a ring's signs to its slice, however thin that is" {
  set_time_limit(3m)
  words = List.filled_by(600, i => if i < 15 { "Word {i + 1}" } else { "Other" })
  tab = open_page()
  paste_survey(tab, "Word\n{words.join("\n")}")
  tab.click("Ring")
  wait(4s)
  expect_clear_signs(tab)
  for post in ring.lay_out(List.filled(15, Size(1)) + [585]).posts {
    (bend, end) = (camera.project(post.line[post.line.size - 2]), camera.project(post.at))
    ink = paint_at(tab, (bend.x + end.x) / 2.0, (bend.y + end.y) / 2.0)
    expect ink.a > 200
  }
}
