// Helpers that open the page in a browser, point at the shop, and read what the page shows.
import shading { Vec2, direction, vec2, vec4 }
import test_tabs { BoundingBox, BrowserTab, TestColor, css, open_blank_tab, wait }
import ../../page/viewpoint { Viewpoint }
import ../../scene/lens { Lens }
import ../../scene/printing
import ../../shop/plan { Area }
import ../../shop/shop { Shop }
import ../../shop/tiling { Cell }

pub const usual_windows = [(320, 568), (390, 800), (844, 390), (1440, 900)]
pub const tall_window = (800, 1300)

// `viewpoint` is the same as the page's, so the test can find a point of the shop on the canvas.
pub data Visit { tab: BrowserTab, viewpoint: Viewpoint }

// Opens the page in a tab that has a GPU. A paused page shows just what `Shop.opened()` has.
pub fn visit(
  is_paused: Bool = true,
  width: Int = 1280,
  height: Int = 800,
  has_touch: Bool = false,
) -> Visit {
  tab = open_blank_tab()
  tab.add_gpu()
  if has_touch { tab.add_touch_screen() }
  tab.resize(width, height)
  tab.set_reduced_motion(is_paused)
  tab.set_frame_rate(10)
  tab.visit("/")
  wait(200ms)
  canvas = tab.bounding_box(css("canvas"))
  tab.set_gpu_drawing(false)
  Visit { tab, viewpoint: Viewpoint { width: canvas.width.round(), height: canvas.height.round() } }
}

pub fn Visit.resize(edit self, width: Int, height: Int) {
  @tab.resize(width, height)
  wait(200ms)
  canvas = @tab.bounding_box(css("canvas"))
  (@viewpoint.width, @viewpoint.height) = (canvas.width.round(), canvas.height.round())
}

// Drawing is slow, so it's off but for this, which lets time pass and then draws one frame.
pub fn Visit.draw(self, after: Duration = 0s) {
  wait(after)
  @tab.set_gpu_drawing(true)
  wait(100ms)
  @tab.set_gpu_drawing(false)
}

// A poster's picture is painted only once. If drawing was off then, this has it painted again.
pub fn Visit.repaint(self) {
  @tab.lose_gpu(missing_for: 1s)
  @tab.set_gpu_drawing(true)
  wait(2.3s)
  @tab.set_gpu_drawing(false)
}

pub fn Visit.color_at(self, point: Vec2) -> TestColor {
  (x, y) = @viewpoint.place_of(point)
  @tab.color_at(css("canvas"), x, y)
}

pub fn Visit.point_at(self, point: Vec2) {
  (x, y) = @viewpoint.place_of(point)
  @tab.point_at(css("canvas"), x, y)
}

pub fn Visit.drag(self, from: Vec2, to: Vec2) {
  @point_at(from)
  @tab.pointer_down()
  @point_at(to)
  @tab.pointer_up()
}

pub fn Visit.tap(self, point: Vec2) { @drag(point, point) }

// The same with a finger.
pub fn Visit.slide(self, from: Vec2, to: Vec2) {
  (x, y) = @viewpoint.place_of(from)
  (to_x, to_y) = @viewpoint.place_of(to)
  @tab.finger_down(css("canvas"), x, y)
  if to != from { @tab.finger_move(css("canvas"), to_x, to_y) }
  @tab.finger_up()
}

pub fn Visit.touch(self, point: Vec2) { @slide(point, point) }

pub fn Visit.cursor(self) -> Text {
  style = @tab.attribute(css("canvas"), "style") else panic("the canvas has a cursor")
  style.replace("cursor:", "").replace(";", "").trim()
}

// The four figures in the page's heading, as they're written.
pub data Figures { printed: Text, smeared: Text, tiles_a_second: Text, time: Text }

pub fn Visit.figures(self) -> Figures {
  [printed, smeared, tiles_a_second, time] = @tab.texts(css("dd")) else panic("there are four")
  Figures { printed, smeared, tiles_a_second, time }
}

pub fn expect_cards_as_opened(page: Visit) {
  expect page.tab.texts(css(".delay")) == ["6.2 s", "6.0 s", "5.6 s", "8.0 s"]
  expect page.tab.texts(css(".dryers")) == ["1 dryer", "1 dryer", "1 dryer", "1 dryer"]
}

pub fn Visit.newest_message(self) -> Text {
  toast = @tab.texts(css(".toast")).first() else panic("there's no message")
  toast.replace(" ×", "")  // That's its button.
}

// Where an area of the shop is in the window.
pub fn Visit.box_of(self, area: Area) -> BoundingBox {
  canvas = @tab.bounding_box(css("canvas"))
  (left, top) = @viewpoint.place_of(area.top_left)
  (right, bottom) = @viewpoint.place_of(area.top_left + area.size)
  BoundingBox { x: canvas.x + left, y: canvas.y + top, width: right - left, height: bottom - top }
}

pub fn window_box(width: Int, height: Int) -> BoundingBox {
  BoundingBox { x: 0.0, y: 0.0, width: F64(width), height: F64(height) }
}

pub fn is_within(inner: BoundingBox, outer: BoundingBox) -> Bool {
  inner.x >= outer.x
    and inner.y >= outer.y
    and inner.x + inner.width <= outer.x + outer.width
    and inner.y + inner.height <= outer.y + outer.height
}

// The middle of a cell of the sheet that's on the table.
pub fn Visit.cell(self, column: F32, row: F32) -> Vec2 {
  @viewpoint.poster().top_left + vec2(column + 0.5, row + 0.5) * (75.0 / 135.0)
}

// The color at a point of the poster's picture.
pub fn Visit.poster_at(self, x: F32, y: F32) -> TestColor {
  @color_at(@viewpoint.poster().top_left + vec2(x, y))
}

pub type Hue = dark | pale | red | yellow | green | cyan | magenta | other

// What a person would call this color.
pub fn hue(color: TestColor) -> Hue {
  (r, g, b) = (color.r, color.g, color.b)
  if max(r, max(g, b)) < 80 { return :dark }
  if min(r, min(g, b)) > 170 { return :pale }
  if r > g + 70 and b > g + 30 { return :magenta }
  if r > g + 70 and r > b + 70 { return :red }
  if min(r, g) > b + 60 { return :yellow }
  if min(g, b) > r + 60 { return :cyan }
  if g > max(r, b) + 30 { :green } else { :other }
}

// The hues of this many points, which go round a circle a radian at a time.
pub fn Visit.hues_around(self, center: Vec2, radius: F32, count: Size = 12) -> List<Hue> {
  List.filled_by(count, k => hue(@color_at(center + direction(F32(k)) * radius)))
}

pub fn Visit.is_colorful(self, point: Vec2) -> Bool {
  hue(@color_at(point)) is not (:dark | :other)
}

// Looks at 20 points in the bin, about this far from its near end.
pub fn Visit.scraps_seen(self, level: F32) -> Int {
  corner = plan.bin.top_left + vec2(2, plan.bin.size.y - 2 - level)
  points = List.filled_by(20, k => corner + vec2(F32(k % 5) * 0.5, F32(k / 5) * -0.5))
  points.count(point => @is_colorful(point))
}

// Whether the sheet is tinted here, as it is where a reprint is awaited. Over the sketch's darkest
// blue lines, the tint has only 15 more red than green.
pub fn Visit.is_tinted(self, point: Vec2) -> Bool {
  color = @color_at(point)
  color.b > 200 and color.r >= color.g + 15 and color.b > color.r
}

pub fn Visit.tinted_cells(self, among: [Cell]) -> List<Cell> {
  among.filter(at => @is_tinted(@viewpoint.poster().top_left + tiling.center_of(at)))
}

// Leaves out the cells that a flying tile hides. `shop` has to be just like the page's.
pub fn Visit.cells_in_plain_view(self, shop: Shop, among: [Cell]) -> List<Cell> {
  (camera, poster) = (@viewpoint.camera(), @viewpoint.poster())
  lens = Lens { camera, pixel: 0.2, plates: vec4(1, 1, 1, 1), time: 0, poster }
  flying =
    shop.job.flights.map(flight => printing.place_of(flight, shop.job, lens) - poster.top_left)
  among.filter(at => flying.all(tile => (tile - tiling.center_of(at)).length() > 1.5))
}
