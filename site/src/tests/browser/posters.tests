// These tests follow posters to the gallery, and look at their separations.
import shading { vec2 }
import test_tabs { becomes_true, css, wait }
import ../../shop/gallery
import ../../shop/plan
import ../../shop/shop { Shop }
import ../helpers/looking { Figures, hue, visit }
import ../helpers/playing { let_belts_rest, play_to_finish }
import ../helpers/shops { finish }

with test_tabs

test "a shop that nobody touches finishes its first poster at 5:31, without a smear" {
  set_time_limit(10m)
  page = visit(width: 1440, height: 900)
  expect page.tab.texts(css(".delay")) == ["6.2 s", "6.0 s", "5.6 s", "8.0 s"]
  play_to_finish(page)
  expect page.newest_message() == "Scarlet macaw printed in 5:31, without a smear."
}

test "a finished poster is announced and hung up, and the next macaw is begun" {
  set_time_limit(15m)
  page = visit()
  page.tab.click("Straight")
  page.tab.click("Parrot")
  play_to_finish(page)
  page.tab.click("1×")
  page.draw(after: 500ms)
  page.tab.click("Pause")
  over_empty_rack = List.filled_by(150, k => vec2(128 + F32(k % 10), 35 + F32(k / 10) * 3))

  // Confetti.
  expect over_empty_rack.any(point => hue(page.color_at(point)) is :cyan | :magenta | :yellow)

  expect page.tab.has_text(css(".toast"), "Scarlet macaw printed in 3:")
  expect hue(page.poster_at(33, 56)) == :red and hue(page.poster_at(2, 40)) == :cyan
  hook = gallery.hook_for(0)
  expect hue(page.color_at(hook.top_left + vec2(33, 56) * 0.135)) == :dark

  // The next picture is painted only once, so drawing has to be on by then.
  page.tab.click("10×")
  wait(900ms)
  page.tab.set_gpu_drawing(true)
  wait(700ms)
  expect hue(page.color_at(hook.top_left + vec2(33, 56) * 0.135)) == :red
  expect hue(page.poster_at(33, 56)) == :pale
  expect hue(page.color_at(plan.original.top_left + vec2(33, 56) * 0.26)) == :yellow
}

test "what's changed while a poster lies on the table leaves it alone, and holds for the next" {
  set_time_limit(15m)
  var shop = Shop.opened()
  shop.lay_belts(:straight)
  shop.settle(10)
  shop.parrot.set_loose(false)
  finish(edit shop)
  smeared = shop.job.sheet.marks.count(mark => mark != 0x01_01_01_01).with_commas()
  time = "3:{(shop.job.line.now / 60 - 180).zero_pad(2)}"
  expect smeared != "0"

  page = visit()
  page.tab.click("Straight")
  page.tab.click("Parrot")
  let_belts_rest()
  play_to_finish(page)
  page.tab.click("1×")
  page.tab.type("Rack size", "40")
  page.tab.click("Winding")
  page.tab.click("Add a cyan dryer")
  wait(1s)
  expect page.figures().printed == "24,300 of 24,300" and page.figures().smeared == smeared
  expect page.tab.has_text(css(".toast"), "printed in {time}, with {smeared} smeared tiles.")
  expect page.tab.is_visible("All sent") and page.tab.is_visible("Rack: 0 of 40 reserved")

  expect becomes_true(
    15s,
    () => page.figures() is Figures { printed: "0 of 24,300", smeared: "0", .. },
  )
  wait(2s)
  expect page.tab.is_visible("Gate shut") and page.tab.is_visible("Rack: 40 of 40 reserved")
  expect page.tab.texts(css(".sign")).last() == "{time} {smeared} smeared"
  expect page.tab.texts(css(".delay")) == ["6.2 s", "6.0 s", "5.6 s", "8.0 s"]
  expect page.tab.texts(css(".cyan .dryers")) == ["2 dryers"]
}

test "hiding magenta turns the red crown yellow, and its key brings it back" {
  set_time_limit(8m)
  page = visit()
  page.tab.click("Magenta")
  page.draw()
  expect hue(page.poster_at(38, 18)) == :yellow
  page.tab.press("m")
  page.draw()
  expect hue(page.poster_at(38, 18)) == :red
}

test "a shop that nobody touches prints five clean posters, and the gallery keeps the last four" {
  set_time_limit(20m)
  page = visit(width: 1440, height: 900)
  page.tab.click("10×")
  for (macaw, time) in [
    ("Scarlet", "5:31"), ("Blue-and-gold", "5:39"), ("Great green", "5:37"), ("Hyacinth", "5:39"),
    ("Scarlet", "5:32"),
  ] {
    expect becomes_true(40s, () => page.tab.count(css(".toast")) == 1)
    expect page.newest_message() == "{macaw} macaw printed in {time}, without a smear."
    wait(11s)  // The message goes, and the poster is hung.
  }

  expect page.tab.texts(css(".caption")) == ["5:39 clean", "5:37 clean", "5:39 clean", "5:32 clean"]
}
