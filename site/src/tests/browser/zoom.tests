// These tests zoom and pan.
import shading { vec2 }
import test_tabs { css }
import extra/zoomable/zoom { Zoom }
import ../helpers/looking { Visit, expect_cards_as_opened, hue, visit }

with test_tabs

test "close up, the sun's even orange is magenta dots on yellow" {
  set_time_limit(8m)
  var page = visit()
  sun = page.viewpoint.poster().top_left + vec2(47, 17)
  (x, y) = page.viewpoint.place_of(sun)
  expect spread_of_green(page, x, y, 2.0) < 25

  // Zoom in on the middle of the floor, drag the sun there, and then zoom in some more.
  middle = page.viewpoint.point_under(page.viewpoint.width / 2.0, page.viewpoint.height / 2.0)
  for _ in 0..3 { page.tab.click("Zoom in") }
  page.viewpoint.zoom = Zoom(8.0)
  for _ in 0..8 { page.drag(middle, middle - (sun - middle) / 8) }
  page.tab.scroll_by(css("canvas"), 0.0, -800.0)
  page.tab.click("Zoom in")
  page.draw()
  (center_x, center_y) = page.viewpoint.place_of(middle)
  expect spread_of_green(page, center_x, center_y, 8.0) > 120
  expect hue(page.color_at(middle)) is :yellow | :red
}

// Looks at a grid of points that are `step` pixels apart. Close up, the dots are 40 apart.
fn spread_of_green(page: Visit, x: F64, y: F64, step: F64) -> Int {
  greens = List.filled_by(
    36,
    k => page.tab.color_at(css("canvas"), x + F64(k / 6) * step, y + F64(k % 6) * step).g,
  )
  (greens.max() else 0) - (greens.min() else 0)
}

test "the keyboard alone can zoom in on the poster, even in a window that has no zoom buttons" {
  set_time_limit(8m)
  page = visit(width: 880, height: 700)
  expect not page.tab.is_visible("Zoom in")
  page.tab.focus("How it works")
  for key in ["tab", "+", "+", "+"] { page.tab.press(key) }
  for _ in 0..30 { page.tab.press("right") }

  // The middle of the canvas began on the rack, and is now on the poster's bare paper.
  middle = page.viewpoint.point_under(page.viewpoint.width / 2.0, page.viewpoint.height / 2.0)
  page.draw()
  expect hue(page.color_at(middle)) == :pale and hue(page.poster_at(38, 18)) == :pale
  page.tab.press("0")
  page.draw()
  expect hue(page.color_at(middle)) != :pale and hue(page.poster_at(38, 18)) == :red
}

test "two fingers that start on knobs zoom the view, and move no belt" {
  set_time_limit(8m)
  page = visit(width: 1440, height: 900, has_touch: true)
  for finger, knob in [vec2(66, 25), vec2(66, 85)] {
    (x, y) = page.viewpoint.place_of(knob)
    page.tab.finger_down(css("canvas"), x, y, finger: finger + 1)
  }

  for finger, goal in [vec2(66, 10), vec2(66, 100)] {
    (x, y) = page.viewpoint.place_of(goal)
    page.tab.finger_move(css("canvas"), x, y, finger: finger + 1)
  }

  for finger in [1, 2] { page.tab.finger_up(finger: finger) }
  expect page.tab.is_enabled("Zoom out")
  expect_cards_as_opened(page)
}

fn disabled_buttons(page: Visit) -> List<Str> {
  ["Zoom in", "Zoom out", "Show all"].filter(button => page.tab.is_disabled(button))
}

test "each zoom button is disabled at its limit, and Show all goes back to the whole shop" {
  set_time_limit(8m)
  page = visit(width: 1440, height: 900)
  expect disabled_buttons(page) == ["Zoom out", "Show all"]
  for _ in 0..4 {
    page.tab.click("Zoom in")
    expect disabled_buttons(page) == []
  }

  page.tab.click("Zoom in")
  expect disabled_buttons(page) == ["Zoom in"]
  page.tab.click("Show all")
  expect disabled_buttons(page) == ["Zoom out", "Show all"]
}
