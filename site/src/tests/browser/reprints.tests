// These tests pull smeared tiles on the page.
import shading { vec2 }
import test_tabs { becomes_true, css, wait }
import extra/gestures { Motion }
import ../helpers/looking { Figures, Visit, hue, visit }
import ../helpers/playing {
  let_belts_rest, play_to_fifth_poster, play_to_finish, play_until_smeared, press_each_plus,
}
import ../../shop/gallery
import ../../shop/tiling

with test_tabs

// Pauses just as a straight shop's poster is finished, with the smears of `shops.wet_run`.
fn play_wet_run() -> Visit {
  page = play_to_fifth_poster()
  play_to_finish(page)
  expect page.figures()
    is Figures { printed: "24,300 of 24,300", smeared: "4,704", time: "3:31", .. }
  page
}

test "Reprint pulls every smear, and with more dryers the poster is finished clean" {
  set_time_limit(20m)
  page = play_wet_run()
  expect page.newest_message() == "Scarlet macaw printed in 3:31, with 4,704 smeared tiles."
  expect page.tab.is_visible("All sent")
  press_each_plus(page)
  rate = page.figures().tiles_a_second
  page.tab.click("Reprint")
  wait(1s)
  expect page.figures() is Figures { printed: "19,596 of 24,300", smeared: "0", time: "3:31", .. }
    and page.tab.is_disabled("Reprint")
  expect page.figures().tiles_a_second == rate and page.tab.count(css(".wet")) == 0
  expect page.tab.is_visible("Spoiled: 4,704")
  expect page.tab.is_visible("Gate open") and page.tab.is_visible("Tile 24,301 is at the gate")

  // The keys still work, though the button that had the focus is disabled.
  page.tab.press("p")
  expect page.tab.is_visible("Pause")

  play_to_finish(page)
  expect page.figures() is Figures { printed: "24,300 of 24,300", smeared: "0", time: "4:20", .. }
    and page.tab.is_visible("All sent")
  expect page.newest_message().ends_with("in 4:20, without a smear. 4,704 tiles were spoiled.")

  page.tab.click("10×")
  expect becomes_true(3s, () => page.figures().time == "0:02")
  page.tab.click("Pause")
  page.repaint()
  expect page.tab.texts(css(".caption")).last() == "4:20 clean"
  expect page.tab.count(css(".plaque")) == 0 and page.scraps_seen(0) == 0
  for point in [page.cell(50, 50), page.cell(3, 158)] {
    expect hue(page.color_at(point)) == :pale and not page.is_tinted(point)
  }
}

test "the key r pulls every smear, as often as it's pressed, until the poster is carried off" {
  set_time_limit(20m)
  page = play_wet_run()
  page.tab.press("r")
  play_to_finish(page)
  expect page.figures()
    is Figures { printed: "24,300 of 24,300", smeared: "4,704", time: "4:19", .. }

  page.tab.click("1×")
  wait(10.9s)
  page.tab.press("r")
  expect page.figures() is Figures { printed: "19,596 of 24,300", smeared: "0", time: "4:19", .. }
  wait(100ms)
  expect page.tab.is_visible("Spoiled: 9,408")
  play_to_finish(page)
  expect page.newest_message().ends_with("with 4,704 smeared tiles. 9,408 tiles were spoiled.")

  page.tab.click("1×")
  wait(10.9s)
  expect not page.tab.is_disabled("Reprint")
  wait(1.2s)
  expect page.tab.is_disabled("Reprint")
  page.tab.press("r")
  page.tap(page.cell(50, 50))
  expect page.figures() is Figures { printed: "24,300 of 24,300", smeared: "4,704", .. }
    and page.cursor() == "default"

  // The next poster has smears of its own by now, which a click in the gallery leaves too.
  wait(20s)
  page.tab.click("Pause")
  expect page.tab.texts(css(".caption")).last() == "5:07 4,704 smeared"
  before = page.figures()
  page.tap(gallery.hook_for(4).top_left + vec2(50.5, 50.5) * (75.0 / 135.0 * 0.135))
  expect page.figures() == before and before.smeared != "0"
}

fn expect_patches_pulled(page: Visit) {
  page.tap(page.cell(67, 80))
  expect page.figures().smeared == "4,704" and page.cursor() == "default"

  // This goes there and back, so that the view is left as it was.
  page.point_at(page.cell(50, 50))
  expect page.cursor() == "pointer"
  page.tab.pointer_down()
  for column in [F32(70), 50] { page.point_at(page.cell(column, 50)) }
  page.tab.pointer_up()
  expect page.figures().smeared == "4,704"

  page.tap(page.cell(50, 50))
  expect page.figures() is Figures { printed: "24,099 of 24,300", smeared: "4,503", .. }
    and page.cursor() == "default"
  page.point_at(page.cell(34, 61))
  expect page.cursor() == "pointer"
  page.tap(page.cell(3, 158))
  expect page.figures() is Figures { printed: "21,422 of 24,300", smeared: "1,826", .. }
}

// The reprints smear the same cells again, so each round starts from the same sheet.
test "a click pulls a patch, with the inks hidden, in a tall window and zoomed in too" {
  set_time_limit(20m)
  var page = play_wet_run()
  expect_patches_pulled(page)
  wait(100ms)
  expect page.tab.is_visible("Spoiled: 2,878")

  play_to_finish(page)
  for key in ["c", "m", "y", "k"] { page.tab.press(key) }
  expect_patches_pulled(page)

  play_to_finish(page)
  wait(11s)  // The announcements go.
  page.resize(800, 1300)
  expect page.viewpoint.poster().top_left.y < 0
  expect_patches_pulled(page)

  play_to_finish(page)
  page.resize(1280, 1200)
  page.tab.press_in(css("canvas"), "+")
  middle = Motion { x: page.viewpoint.width / 2.0, y: page.viewpoint.height / 2.0, scale: 2.0 }
  page.viewpoint.follow(middle)

  // A drag from a smear pans, which brings the rest of the sheet into view.
  (from, to) = (page.cell(34, 61), page.cell(-30, 61))
  page.drag(from, to)
  (x, y) = page.viewpoint.place_of(from)
  (to_x, to_y) = page.viewpoint.place_of(to)
  page.viewpoint.follow(Motion { x: to_x, y: to_y, dx: to_x - x, dy: to_y - y })
  expect_patches_pulled(page)
}

test "a pulled tile's cell is tinted until its reprint lands, and no other is" {
  set_time_limit(10m)
  (page, shop) = play_until_smeared()
  page.draw()
  sample = page.cells_in_plain_view(shop, tiling.all_cells().filter(at => at % 97 == 0))
  pulled = sample.filter(at => shop.can_pull_at(at))
  expect pulled.size > 10 and page.tinted_cells(sample).is_empty()

  page.tab.click("Reprint")
  page.draw(after: 3s)
  expect page.tinted_cells(sample) == pulled
  page.repaint()
  expect page.tinted_cells(sample) == pulled

  page.tab.click("10×")
  page.draw(after: 5s)
  expect page.tinted_cells(sample).is_empty()
}

test "pulled tiles are seen to fly to the bin and fill it, even in a pause" {
  set_time_limit(10m)
  (page, shop) = play_until_smeared()
  beside_rack = List.filled_by(100, k => vec2(138.5 + F32(k % 4), 35 + F32(k / 4) * 1.5))
  page.draw()
  expect page.scraps_seen(0) == 0 and not beside_rack.any(point => page.is_colorful(point))
  expect page.tab.count(css(".plaque")) == 0

  page.tab.press("r")
  page.draw(after: 300ms)
  expect beside_rack.count(point => page.is_colorful(point)) > 20
  expect page.tab.texts(css(".plaque")) == ["Spoiled: {shop.job.sheet.smeared.with_commas()}"]

  page.draw(after: 2s)
  expect not beside_rack.any(point => page.is_colorful(point))
  expect page.scraps_seen(0) > 10 and page.scraps_seen(11) == 0

  page.tab.click("10×")
  wait(10s)
  page.tab.click("Reprint")
  page.draw(after: 2s)
  expect page.scraps_seen(11) > 10 and page.scraps_seen(22) == 0
}

test "on a phone, a finger can pull a patch from a poster while that's being announced" {
  set_time_limit(10m)
  page = visit(width: 390, height: 800, has_touch: true)
  page.tab.click("Straight")
  page.tab.click("Parrot")
  play_to_finish(page)
  wait(200ms)
  expect page.tab.count(css(".toast")) == 1
  page.touch(page.cell(3, 158))
  wait(100ms)
  expect page.tab.is_visible("Spoiled: 2,677")
}

test "a click on a lone smear pulls just that tile, and the message says that 1 was spoiled" {
  set_time_limit(10m)
  page = visit(width: 1440, height: 900)
  page.tab.click("Straight")
  page.tab.click("Parrot")
  let_belts_rest()
  play_to_finish(page)
  expect page.newest_message() == "Scarlet macaw printed in 3:46, with 4,335 smeared tiles."

  press_each_plus(page)
  page.tap(page.cell(32, 78))
  wait(100ms)
  expect page.figures() is Figures { printed: "24,299 of 24,300", smeared: "4,334", .. }
  expect page.tab.texts(css(".plaque")) == ["Spoiled: 1"]

  play_to_finish(page)
  expect page.newest_message()
    == "Scarlet macaw printed in 3:56, with 4,334 smeared tiles. 1 tile was spoiled."
}
