// These tests send the parrot home, by a click on it or on its sign.
import shading { Vec2, vec2 }
import test_tabs { css, wait }
import ./looking { Visit, visit }
import ./reprint { announcement, figures, finish }

with test_tabs

// Plays up to 1:05 and pauses, with the parrot on the magenta belt.
fn await_first_visit(page: Visit) {
  page.tab.click("10×")
  wait(1.3s)
  page.tab.click("Pause")
  expect figures(page)[2] == "1:05" and page.tab.texts(css(".magenta .delay")) == ["50.0 s"]
}

// The point of the shop that's under the parrot's sign, at this share of its width and height.
fn under_sign(page: Visit, across: F64, down: F64) -> Vec2 {
  (canvas, sign) = (page.tab.bounding_box(css("canvas")), page.tab.bounding_box(css(".squawk")))
  page.viewpoint.point_under(
    sign.x - canvas.x + sign.width * across,
    sign.y - canvas.y + sign.height * down,
  )
}

type Gesture = click | double_click | touch

fn Gesture.make(self, page: Visit, point: Vec2) {
  if self == :touch { page.touch(point) } else { page.tap(point) }
  wait(100ms)
  if self == :double_click { page.tap(point) }
}

test "a click on the parrot's sign sends it home, and the poster is still finished clean" {
  set_time_limit(10m)
  gesture = each(Gesture.click, :double_click, :touch)
  (width, height) = if gesture == :touch { (375, 667) } else { (1440, 900) }
  page = visit(width: width, height: height, has_touch: gesture == :touch)
  await_first_visit(page)
  gesture.make(page, under_sign(page, 0.5, 0.5))
  expect page.tab.texts(css(".dryers")) == ["1 dryer", "1 dryer", "1 dryer", "1 dryer"]
  expect page.tab.texts(css(".delay")) == ["6.2 s", "6.0 s", "5.6 s", "8.0 s"]
  expect page.tab.count(css(".squawk")) == 0

  finish(page)
  expect announcement(page).ends_with("without a smear.")
}
