// Helpers for the tests that look at the canvas.
import shading { Vec2 }
import test_tabs { BrowserTab, TestColor, css, open_blank_tab, wait }
import ./page/viewpoint { Viewpoint }

// `viewpoint` is the same as the page's, so the test can find a point of the shop on the canvas.
pub data Visit { tab: BrowserTab, viewpoint: Viewpoint }

// Opens the page in a tab that has a GPU. A paused page shows just what `Shop.opened()` has.
pub fn visit(
  is_paused: Bool = true,
  width: Int = 1280,
  height: Int = 800,
  has_touch: Bool = false,
) -> Visit {
  tab = open_blank_tab()
  tab.add_gpu()
  if has_touch { tab.add_touch_screen() }
  tab.resize(width, height)
  tab.set_reduced_motion(is_paused)
  tab.set_frame_rate(10)
  tab.visit("/")
  wait(200ms)
  canvas = tab.bounding_box(css("canvas"))
  tab.set_gpu_drawing(false)
  Visit { tab, viewpoint: Viewpoint { width: canvas.width.round(), height: canvas.height.round() } }
}

pub fn Visit.resize(edit self, width: Int, height: Int) {
  @tab.resize(width, height)
  wait(200ms)
  canvas = @tab.bounding_box(css("canvas"))
  (@viewpoint.width, @viewpoint.height) = (canvas.width.round(), canvas.height.round())
}

// Drawing is slow, so it's off but for this, which lets time pass and then draws one frame.
pub fn Visit.draw(self, after: Duration = 0s) {
  wait(after)
  @tab.set_gpu_drawing(true)
  wait(100ms)
  @tab.set_gpu_drawing(false)
}

// A poster's picture is painted only once. If drawing was off then, this has it painted again.
pub fn Visit.repaint(self) {
  @tab.lose_gpu(missing_for: 1s)
  @tab.set_gpu_drawing(true)
  wait(2.3s)
  @tab.set_gpu_drawing(false)
}

pub fn Visit.color_at(self, point: Vec2) -> TestColor {
  (x, y) = @viewpoint.place_of(point)
  @tab.color_at(css("canvas"), x, y)
}

pub fn Visit.point_at(self, point: Vec2) {
  (x, y) = @viewpoint.place_of(point)
  @tab.point_at(css("canvas"), x, y)
}

pub fn Visit.drag(self, from: Vec2, to: Vec2) {
  @point_at(from)
  @tab.pointer_down()
  @point_at(to)
  @tab.pointer_up()
}

pub fn Visit.tap(self, point: Vec2) { @drag(point, point) }

// The same with a finger.
pub fn Visit.slide(self, from: Vec2, to: Vec2) {
  (x, y) = @viewpoint.place_of(from)
  (to_x, to_y) = @viewpoint.place_of(to)
  @tab.finger_down(css("canvas"), x, y)
  if to != from { @tab.finger_move(css("canvas"), to_x, to_y) }
  @tab.finger_up()
}

pub fn Visit.touch(self, point: Vec2) { @slide(point, point) }

pub fn Visit.cursor(self) -> Text {
  style = @tab.attribute(css("canvas"), "style") else panic("the canvas has a cursor")
  style.replace("cursor:", "").replace(";", "").trim()
}

// The color at a point of the poster's picture.
pub fn Visit.poster_at(self, x: F32, y: F32) -> TestColor {
  @color_at(@viewpoint.poster().top_left + shading.vec2(x, y))
}

pub type Hue = dark | pale | red | yellow | green | cyan | magenta | other

// What a person would call this color.
pub fn hue(color: TestColor) -> Hue {
  (r, g, b) = (color.r, color.g, color.b)
  if max(r, max(g, b)) < 80 { return :dark }
  if min(r, min(g, b)) > 170 { return :pale }
  if r > g + 70 and b > g + 30 { return :magenta }
  if r > g + 70 and r > b + 70 { return :red }
  if min(r, g) > b + 60 { return :yellow }
  if min(g, b) > r + 60 { return :cyan }
  if g > max(r, b) + 30 { :green } else { :other }
}
