// These tests look in the picture for each kind of thing that a viewer watches.
import shading { Vec2, vec2 }
import test_tabs { becomes_true, css, open_tab, wait }
import ./looking { Hue, hue, visit }
import ./rules/pieces { Ink, Piece }
import ./scene/highlights
import ./scene/intake
import ./scene/journey
import ./shop/shop { Shop }
import ./shop/gallery
import ./shop/plan

with test_tabs

test "a browser with no GPU is told so" {
  expect open_tab("/").is_visible("This page needs WebGPU.")
}

test "the macaw's face is printed first, and has been cut out of the original" {
  set_time_limit(8m)
  page = visit()
  expect hue(page.poster_at(33, 20.6)) == :dark  // Its pupil.
  expect hue(page.poster_at(38, 18)) == :red     // Its crown.
  expect hue(page.poster_at(33, 56)) == :pale    // Its breast, which is only sketched.

  expect hue(page.color_at(plan.original.top_left + vec2(38, 18) * 0.26)) == :dark
  expect hue(page.color_at(plan.original.top_left + vec2(34, 57) * 0.26)) == :red
}

test "the poster grows as time passes, and outlasts the loss of the GPU" {
  set_time_limit(8m)
  page = visit(is_paused: false)
  expect hue(page.poster_at(56, 22)) == :pale
  page.draw(after: 25s)
  expect hue(page.poster_at(56, 22)) == :yellow

  // The artwork is painted again when the GPU is back, so drawing has to be on by then.
  page.tab.lose_gpu(missing_for: 1s)
  page.tab.set_gpu_drawing(true)
  wait(2.3s)
  expect hue(page.poster_at(56, 22)) == :yellow
}

test "each belt carries pieces of its own ink, where the line says that they are" {
  set_time_limit(8m)
  (page, shop) = (visit(), Shop.opened())
  for ink in Ink.all {
    places = pieces_in_plain_view(shop, ink)
    expect places.size > 20
    for k in 0..places.size by 4 { expect looks_like(page.color_at(places[k]), ink) }
  }
}

// These are away from the other belts, and from rollers, drums and dryers.
fn pieces_in_plain_view(shop: Shop, ink: Ink) -> List<Vec2> {
  belt = shop.belt(ink)
  dryers = shop.belts.flat_map(any_belt => any_belt.dryers.map(place => any_belt.spot_at(place).at))
  var obstacles = belt.rollers.list() + [plan.belt_start(ink), plan.belt_finish(ink)]
  for other in shop.belts {
    if other.ink != ink { obstacles += other.route.spots.map(spot => spot.at) }
  }

  var places = List<Vec2>()
  for piece, trip in shop.job.line.riding {
    if piece.ink != ink or not trip.is_on_belt() or trip.turn_left > 0 { continue }
    chip = journey.chip_for(piece, trip, shop)
    if chip.gloss > 0 { continue }  // Wet ink glints white.
    if is_far(chip.at, obstacles, 5) and is_far(chip.at, dryers, 9) { places.push(chip.at) }
  }

  places
}

fn is_far(point: Vec2, others: [Vec2], distance: F32) -> Bool {
  others.all(other => (other - point).length() > distance)
}

fn looks_like(color: test_tabs.TestColor, ink: Ink) -> Bool {
  match ink {
    :cyan => hue(color) == :cyan and color.b > 180
    :magenta => hue(color) == :magenta and color.r > 180
    :yellow => hue(color) == :yellow and color.r > 180
    :black => max(color.r, color.b) < 125 and color.b - color.r < 12
  }
}

test "the rack shows each waiting piece on its own shelf, and tiles leave the press" {
  set_time_limit(8m)
  (page, shop) = (visit(), Shop.opened())
  for ink in [Ink.cyan, Ink.magenta, Ink.yellow] {
    var waiting = 0, seen = 0
    for at, bay in shop.job.line.press.bays {
      if at % 5 != 0 or bay is none or bay?.shelves[Int(ink)] is none { continue }
      waiting += 1
      if looks_like(page.color_at(plan.bay_center(at) + plan.shelf_offset(ink)), ink) { seen += 1 }
    }

    // A few are hidden by pieces that are flying over the rack.
    expect waiting >= 10 and seen > waiting * 3 / 4
  }

  expect hue(page.color_at(plan.press + vec2(-8, 0))) == :cyan
  expect hue(page.color_at(plan.press + vec2(3.2, 0))) == :yellow
  beyond_press = List.filled_by(40, k => plan.press + vec2(15 + F32(k / 8), F32(k % 8) - 4))
  expect beyond_press.any(point => hue(page.color_at(point)) is :red | :yellow)
}

test "the gate, its queue, the rollers and the dryers are drawn" {
  set_time_limit(8m)
  (page, shop) = (visit(), Shop.opened())
  expect shop.gate_opening > 0.8 and hue(page.color_at(intake.lamp)) == :green
  queue = List.filled_by(10, row => plan.gate + vec2(0.42, -1.5 - F32(row) * 0.92))
  expect queue.count(point => hue(page.color_at(point)) != :dark) >= 7
  expect hue(page.color_at(plan.prism)) == :pale

  expect hue(page.color_at(shop.belt(:magenta).rollers[1])) == :magenta
  expect hue(page.color_at(shop.belt(:black).rollers[2])) == :pale
  dryer = shop.belt(:black).spot_at(shop.belt(:black).dryers[0])
  coil = List.filled_by(8, k => dryer.at - dryer.heading.perpendicular() * (4.5 + F32(k) * 0.2))
  expect coil.any(point => hue(page.color_at(point)) == :red)
}

test "the figures and the signs say what the shop is doing" {
  set_time_limit(8m)
  (page, job) = (visit(), Shop.opened().job)
  pasted = job.sheet.count(mark => mark != 0)
  on_their_way = job.line.released() - pasted - job.flights.size
  expect page.tab.texts(css("dt")) == ["Printed", "Smeared", "Tiles a second", "Time"]

  // The rack holds 800 tiles, and each has its bay for a little over nine seconds.
  expect page.tab.texts(css("dd"))
    == ["{pasted.with_commas()} of 24,300", "{job.smeared}", "86", "0:52"]
  expect page.tab.texts(css(".sign")) == [
    "Original",
    "Gate open",
    "Tile 4,001 has a bay, and is on its way",
    "Press",
    "Rack: {on_their_way} of 800 reserved",
    "Finished posters",
  ]

  sign = page.tab.bounding_box(css(".sign", text: "Press"))
  expect (sign.x + sign.width / 2.0 - page.viewpoint.place_of(plan.press).0).abs() < 2.0
}

test "a finished poster is announced and hung up, and the next macaw is begun" {
  set_time_limit(8m)
  page = visit()
  page.tab.click("Straight")
  page.tab.click("Parrot")
  page.tab.click("10×")
  expect becomes_true(40s, () => page.tab.texts(css("dd"))[0] == "24,300 of 24,300")
  page.tab.click("Pause")
  page.draw()
  expect page.tab.has_text(css(".toast"), "Scarlet macaw printed in 3:")
  expect hue(page.poster_at(33, 56)) == :red and hue(page.poster_at(2, 40)) == :cyan
  hook = gallery.hook_for(0)
  expect hue(page.color_at(hook.top_left + vec2(33, 56) * 0.135)) == :dark

  // The next picture is painted only once, so drawing has to be on by then.
  page.tab.click("10×")
  wait(1s)
  page.tab.set_gpu_drawing(true)
  wait(600ms)
  expect hue(page.color_at(hook.top_left + vec2(33, 56) * 0.135)) == :red
  expect hue(page.poster_at(33, 56)) == :pale
  expect hue(page.color_at(plan.original.top_left + vec2(33, 56) * 0.26)) == :yellow
}

test "the followed tile's pieces and its bay are ringed" {
  set_time_limit(8m)
  (page, shop) = (visit(), Shop.opened())
  (line, tile) = (shop.job.line, shop.job.followed)
  var centers: List<Vec2> = [plan.bay_center(line.press.bay_of(tile) else panic("it's on its way"))]
  for ink in Ink.all {
    trip = line.riding.get(Piece { tile, ink }) else panic("all four pieces are on their belts")
    centers.push(journey.chip_for(Piece { tile, ink }, trip, shop).at)
  }

  for center in centers {
    ring = List.filled_by(12, k => center + shading.direction(F32(k)) * highlights.followed_radius)
    expect ring.count(point => hue(page.color_at(point)) == :pale) >= 7
  }
}
