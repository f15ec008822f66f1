// These tests look at the page as it opens, and as it's left to run.
import shading { vec2 }
import test_tabs { css, open_tab, wait }
import ../../scene/intake
import ../../shop/plan
import ../../shop/shop { Shop }
import ../helpers/looking { hue, visit }
import ../helpers/shops { run_seconds }

with test_tabs

test "a browser with no GPU is told so" {
  expect open_tab("/").is_visible("This page needs WebGPU.")
}

test "the macaw's face is printed first, and has been cut out of the original" {
  set_time_limit(8m)
  page = visit()
  expect hue(page.poster_at(33, 20.6)) == :dark  // Its pupil.
  expect hue(page.poster_at(38, 18)) == :red     // Its crown.
  expect hue(page.poster_at(33, 56)) == :pale    // Its breast, which is only sketched.

  expect hue(page.color_at(plan.original.top_left + vec2(38, 18) * 0.26)) == :dark
  expect hue(page.color_at(plan.original.top_left + vec2(34, 57) * 0.26)) == :red
}

test "the gate, its queue, the knobs and the dryers are drawn" {
  set_time_limit(8m)
  (page, shop) = (visit(), Shop.opened())
  expect page.tab.is_visible("Gate open") and hue(page.color_at(intake.lamp)) == :green
  queue = List.filled_by(10, row => plan.gate + vec2(0.42, -1.5 - F32(row) * 0.92))
  expect queue.count(point => hue(page.color_at(point)) != :dark) >= 7
  expect hue(page.color_at(plan.prism)) == :pale

  expect hue(page.color_at(shop.belt(:magenta).knobs[1])) == :magenta
  expect hue(page.color_at(shop.belt(:black).knobs[2])) == :pale
  expect hue(page.color_at(plan.rack_knob(800) + vec2(1.75, 0))) == :pale

  // These are the cyan belt's rail, and the rack's frame.
  spot = shop.belt(:cyan).spot_at(25_000)
  expect hue(page.color_at(spot.at + spot.heading.perpendicular() * 2.8)) == :cyan
  expect page.color_at(plan.rack_corner + vec2(25.8, 10)).b > 90

  dryer = shop.belt(:black).spot_at(shop.belt(:black).dryers[0])
  coil = List.filled_by(8, k => dryer.at - dryer.heading.perpendicular() * (4.5 + F32(k) * 0.2))
  expect coil.any(point => hue(page.color_at(point)) == :red)
}

test "the figures and the signs say what the shop is doing" {
  set_time_limit(8m)
  (page, job) = (visit(), Shop.opened().job)
  pasted = job.sheet.marks.count(mark => mark != 0)
  on_their_way = job.line.released() - pasted - job.flights.size
  expect page.tab.texts(css("dt")) == ["Printed", "Smeared", "Tiles a second", "Time"]

  var ten_seconds_ago = Shop()
  run_seconds(edit ten_seconds_ago, 42)
  rate = (pasted - ten_seconds_ago.job.sheet.pasted) / 10
  expect page.tab.texts(css("dd"))
    == ["{pasted.with_commas()} of 24,300", "{job.sheet.smeared}", "{rate}", "0:52"]
  expect page.tab.texts(css(".sign")) == [
    "Original",
    "Gate open",
    "Tile 4,001 has a bay, and is on its way",
    "Press",
    "Rack: {on_their_way} of 800 reserved",
    "Finished posters",
  ]

  sign = page.tab.bounding_box(css(".sign", text: "Press"))
  expect (sign.x + sign.width / 2.0 - page.viewpoint.place_of(plan.press).0).abs() < 2.0
}

test "on a phone, the poster is above the floor and everything fits" {
  set_time_limit(8m)
  page = visit(width: 390, height: 800)
  expect page.viewpoint.poster().top_left.y < 0 and hue(page.poster_at(38, 18)) == :red
  for control in ["How it works", "Add a black dryer", "Rack size", "Tangled", "10×"] {
    box = page.tab.bounding_box(control)
    expect box.x + box.width <= 390.0 and box.y + box.height <= 800.0
  }
}

test "the poster grows as time passes, and outlasts the loss of the GPU" {
  set_time_limit(15m)
  page = visit(is_paused: false)
  page.tab.click("Parrot")  // It would hold up a belt for a third of this time.
  expect hue(page.poster_at(56, 22)) == :pale
  page.draw(after: 25s)
  expect hue(page.poster_at(56, 22)) == :yellow

  // The artwork is painted again when the GPU is back, so drawing has to be on by then.
  page.tab.lose_gpu(missing_for: 1s)
  page.tab.set_gpu_drawing(true)
  wait(2.3s)
  expect hue(page.poster_at(56, 22)) == :yellow
}
