// These tests pull smeared tiles on the page.
import shading { Vec2, vec2, vec4 }
import test_tabs { BoundingBox, becomes_true, css, wait }
import extra/gestures { Motion }
import ./looking { Visit, hue, visit }
import ./rules/pieces { Ink }
import ./scene/lens { Lens }
import ./scene/printing
import ./shop/gallery
import ./shop/plan
import ./shop/shop { Shop }
import ./shop/tiling { Cell }

with test_tabs

// The page opens partway through its first poster. But the fifth has the same macaw, in the same
// order, so it can be the wet run. This pauses just as that's finished.
fn wet_run() -> Visit {
  page = visit()
  page.tab.click("Straight")
  page.tab.click("Parrot")
  page.tab.type("Rack size", "1000")
  wait(3s)
  page.tab.click("10×")
  wait(90s)
  finish(page)
  expect figures(page) == ["24,300 of 24,300", "4,704", "3:31"]
  page
}

// "Printed", "Smeared" and "Time".
pub fn figures(page: Visit) -> List<Text> {
  all = page.tab.texts(css("dd"))
  [all[0], all[1], all[3]]
}

pub fn finish(page: Visit) {
  page.tab.click("10×")
  expect becomes_true(30s, () => figures(page)[0] == "24,300 of 24,300")
  page.tab.click("Pause")
}

// The middle of a cell of the sheet that's on the table.
pub fn cell(page: Visit, column: F32, row: F32) -> Vec2 {
  page.viewpoint.poster().top_left + vec2(column + 0.5, row + 0.5) * (75.0 / 135.0)
}

// Over the sketch's darkest blue lines, the tint has only 15 more red than green.
fn is_tinted(page: Visit, point: Vec2) -> Bool {
  color = page.color_at(point)
  color.b > 200 and color.r >= color.g + 15 and color.b > color.r
}

// Looks at 20 points in the bin, about this far from its near end.
pub fn scraps_seen(page: Visit, level: F32) -> Int {
  corner = plan.bin.top_left + vec2(2, plan.bin.size.y - 2 - level)
  points = List.filled_by(20, k => corner + vec2(F32(k % 5) * 0.5, F32(k / 5) * -0.5))
  points.count(point => is_colorful(page, point))
}

fn is_colorful(page: Visit, point: Vec2) -> Bool {
  hue(page.color_at(point)) is not (:dark | :other)
}

// The newest comes first.
pub fn announcement(page: Visit) -> Text {
  toast = page.tab.texts(css(".toast")).first() else panic("there's no toast")
  toast.replace(" ×", "")  // That's its button.
}

test "Reprint pulls every smear, and with more dryers the poster is finished clean" {
  set_time_limit(20m)
  page = wet_run()
  expect announcement(page) == "Scarlet macaw printed in 3:31, with 4,704 smeared tiles."
  expect page.tab.is_visible("All sent")
  for ink in ["cyan", "magenta", "yellow", "black"] { page.tab.click("Add a {ink} dryer") }
  rate = page.tab.texts(css("dd"))[2]
  page.tab.click("Reprint")
  wait(1s)
  expect figures(page) == ["19,596 of 24,300", "0", "3:31"] and page.tab.is_disabled("Reprint")
  expect page.tab.texts(css("dd"))[2] == rate and page.tab.count(css(".wet")) == 0
  expect page.tab.is_visible("Spoiled: 4,704")
  expect page.tab.is_visible("Gate open") and page.tab.is_visible("Tile 24,301 is at the gate")

  // The keys still work, though the button that had the focus is disabled.
  page.tab.press("p")
  expect page.tab.is_visible("Pause")

  finish(page)
  expect figures(page) == ["24,300 of 24,300", "0", "4:20"] and page.tab.is_visible("All sent")
  expect announcement(page).ends_with("in 4:20, without a smear. 4,704 tiles were spoiled.")

  page.tab.click("10×")
  expect becomes_true(3s, () => figures(page)[2] == "0:02")
  page.tab.click("Pause")
  page.repaint()
  expect page.tab.texts(css(".caption")).last() == "4:20 clean"
  expect page.tab.count(css(".plaque")) == 0 and scraps_seen(page, 0) == 0
  for point in [cell(page, 50, 50), cell(page, 3, 158)] {
    expect hue(page.color_at(point)) == :pale and not is_tinted(page, point)
  }
}

test "r pulls every smear, as often as it's pressed, until the poster is carried off" {
  set_time_limit(20m)
  page = wet_run()
  page.tab.press("r")
  finish(page)
  expect figures(page) == ["24,300 of 24,300", "4,704", "4:19"]

  page.tab.click("1×")
  wait(10.9s)
  page.tab.press("r")
  expect figures(page) == ["19,596 of 24,300", "0", "4:19"]
  wait(100ms)
  expect page.tab.is_visible("Spoiled: 9,408")
  finish(page)
  expect announcement(page).ends_with("with 4,704 smeared tiles. 9,408 tiles were spoiled.")

  page.tab.click("1×")
  wait(10.9s)
  expect not page.tab.is_disabled("Reprint")
  wait(1.2s)
  expect page.tab.is_disabled("Reprint")
  page.tab.press("r")
  page.tap(cell(page, 50, 50))
  expect figures(page)[..2] == ["24,300 of 24,300", "4,704"] and page.cursor() == "default"

  // The next poster has smears of its own by now, which a click in the gallery leaves too.
  wait(20s)
  page.tab.click("Pause")
  expect page.tab.texts(css(".caption")).last() == "5:07 4,704 smeared"
  before = figures(page)
  page.tap(gallery.hook_for(4).top_left + vec2(50.5, 50.5) * (75.0 / 135.0 * 0.135))
  expect figures(page) == before and before[1] != "0"
}

fn expect_patches_pulled(page: Visit) {
  page.tap(cell(page, 67, 80))
  expect figures(page)[1] == "4,704" and page.cursor() == "default"

  // This goes there and back, so that the view is left as it was.
  page.point_at(cell(page, 50, 50))
  expect page.cursor() == "pointer"
  page.tab.pointer_down()
  for column in [F32(70), 50] { page.point_at(cell(page, column, 50)) }
  page.tab.pointer_up()
  expect figures(page)[1] == "4,704"

  page.tap(cell(page, 50, 50))
  expect figures(page)[..2] == ["24,099 of 24,300", "4,503"] and page.cursor() == "default"
  page.point_at(cell(page, 34, 61))
  expect page.cursor() == "pointer"
  page.tap(cell(page, 3, 158))
  expect figures(page)[..2] == ["21,422 of 24,300", "1,826"]
}

// The reprints smear the same cells again, so each round starts from the same sheet.
test "a click pulls a patch, with the inks hidden, in a tall window and zoomed in too" {
  set_time_limit(20m)
  var page = wet_run()
  expect_patches_pulled(page)
  wait(100ms)
  expect page.tab.is_visible("Spoiled: 2,878")

  finish(page)
  for key in ["c", "m", "y", "k"] { page.tab.press(key) }
  expect_patches_pulled(page)

  finish(page)
  wait(11s)  // The announcements go.
  page.resize(800, 1300)
  expect page.viewpoint.poster().top_left.y < 0
  expect_patches_pulled(page)

  finish(page)
  page.resize(1280, 1200)
  page.tab.press_in(css("canvas"), "+")
  middle = Motion { x: page.viewpoint.width / 2.0, y: page.viewpoint.height / 2.0, scale: 2.0 }
  page.viewpoint.follow(middle)

  // A drag from a smear pans, which brings the rest of the sheet into view.
  (from, to) = (cell(page, 34, 61), cell(page, -30, 61))
  page.drag(from, to)
  (x, y) = page.viewpoint.place_of(from)
  (to_x, to_y) = page.viewpoint.place_of(to)
  page.viewpoint.follow(Motion { x: to_x, y: to_y, dx: to_x - x, dy: to_y - y })
  expect_patches_pulled(page)
}

// The first poster has been smearing for a while, and is paused. So is a shop that's just like it.
pub fn smearing() -> (Visit, Shop) {
  var page = visit(), shop = Shop.opened()
  page.tab.click("Parrot")
  shop.parrot.set_loose(false)
  for ink in Ink.all {
    page.tab.click("Remove a {ink.name} dryer")
    shop.belt(ink).remove_dryer(0)
  }

  page.tab.click("10×")
  wait(3s)
  page.tab.click("Pause")
  for _ in 0..30 * 60 { shop.tick() }
  expect figures(page)[1] == shop.job.sheet.smeared.with_commas()
  (page, shop)
}

// Every 97th cell, apart from those that a tile is flying over.
fn cells_in_plain_view(page: Visit, shop: Shop) -> List<Cell> {
  not_flown_over(page, shop, tiling.all_cells().filter(at => at % 97 == 0))
}

pub fn not_flown_over(page: Visit, shop: Shop, among: [Cell]) -> List<Cell> {
  (camera, poster) = (page.viewpoint.camera(), page.viewpoint.poster())
  lens = Lens { camera, pixel: 0.2, plates: vec4(1, 1, 1, 1), time: 0, poster }
  flying =
    shop.job.flights.map(flight => printing.place_of(flight, shop.job, lens) - poster.top_left)
  among.filter(at => flying.all(tile => (tile - tiling.center_of(at)).length() > 1.5))
}

pub fn tinted_cells(page: Visit, among: [Cell]) -> List<Cell> {
  among.filter(at => is_tinted(page, page.viewpoint.poster().top_left + tiling.center_of(at)))
}

test "a pulled tile's cell is tinted until its reprint lands, and no other is" {
  set_time_limit(10m)
  (page, shop) = smearing()
  page.draw()
  sample = cells_in_plain_view(page, shop)
  pulled = sample.filter(at => shop.can_pull_at(at))
  expect pulled.size > 10 and tinted_cells(page, sample).is_empty()

  page.tab.click("Reprint")
  page.draw(after: 3s)
  expect tinted_cells(page, sample) == pulled
  page.repaint()
  expect tinted_cells(page, sample) == pulled

  page.tab.click("10×")
  page.draw(after: 5s)
  expect tinted_cells(page, sample).is_empty()
}

test "pulled tiles are seen to fly to the bin and fill it, even in a pause" {
  set_time_limit(10m)
  (page, shop) = smearing()
  beside_rack = List.filled_by(100, k => vec2(138.5 + F32(k % 4), 35 + F32(k / 4) * 1.5))
  page.draw()
  expect scraps_seen(page, 0) == 0 and not beside_rack.any(point => is_colorful(page, point))
  expect page.tab.count(css(".plaque")) == 0

  page.tab.press("r")
  page.draw(after: 300ms)
  expect beside_rack.count(point => is_colorful(page, point)) > 20
  expect page.tab.texts(css(".plaque")) == ["Spoiled: {shop.job.sheet.smeared.with_commas()}"]

  page.draw(after: 2s)
  expect not beside_rack.any(point => is_colorful(page, point))
  expect scraps_seen(page, 0) > 10 and scraps_seen(page, 11) == 0

  page.tab.click("10×")
  wait(10s)
  page.tab.click("Reprint")
  page.draw(after: 2s)
  expect scraps_seen(page, 11) > 10 and scraps_seen(page, 22) == 0
}

test "the announcement leaves the poster clear, and a finger can pull a patch from that" {
  set_time_limit(10m)
  var page = visit(width: 390, height: 800, has_touch: true)
  page.tab.click("Straight")
  page.tab.click("Parrot")
  finish(page)
  for (width, height) in [(320, 568), (844, 390), (1440, 900), (800, 1300), (390, 800)] {
    page.resize(width, height)
    (canvas, toast) = (page.tab.bounding_box(css("canvas")), page.tab.bounding_box(css(".toast")))
    (left, top) = page.viewpoint.place_of(cell(page, 0, 0))
    (right, bottom) = page.viewpoint.place_of(cell(page, 134, 179))
    sheet = BoundingBox {
      x: canvas.x + left,
      y: canvas.y + top,
      width: right - left,
      height: bottom - top,
    }

    expect not toast.overlaps(sheet) and not toast.overlaps(page.tab.bounding_box("Reprint"))
    expect page.tab.bounding_box(css("h1")).height < 30.0  // It's on one line.
  }

  (x, y) = page.viewpoint.place_of(cell(page, 3, 158))
  page.tab.finger_down(css("canvas"), x, y)
  page.tab.finger_up()
  wait(100ms)
  expect page.tab.is_visible("Spoiled: 2,677")
}
