// These tests work the shop with the pointer.
import shading { Vec2, vec2 }
import test_tabs { becomes_true, css, wait }
import extra/zoomable/zoom { Zoom }
import ./rules/pieces { Ink }
import ./shop/plan
import ./shop/shop { Shop }
import ./tests/helpers/looking { Visit, hue, visit }
import ./tests/helpers/playing { let_belts_rest }
import ./tests/helpers/shops { run_seconds }

with test_tabs

test "dragging reroutes a belt and resizes the rack" {
  set_time_limit(8m)
  page = visit()
  page.drag(vec2(66, 25), vec2(66, 9))
  page.drag(plan.rack_grip(800), plan.rack_grip(960))
  page.point_at(vec2(66, 9))
  page.draw()
  expect hue(page.color_at(vec2(66, 9))) == :cyan and hue(page.color_at(vec2(64, 25))) == :dark
  expect hue(page.color_at(vec2(69.2, 9))) == :pale  // The ring round the knob.
  expect page.tab.texts(css(".cyan .delay")) != ["6.2 s"]
  expect page.tab.value("Rack size") == "960"
}

test "a belt that's pulled brings its nearest knob along, and leaves the others" {
  set_time_limit(8m)
  page = visit()
  page.drag(vec2(48, 16.6), vec2(48, 21.6))
  page.drag(vec2(88.2, 103.5), vec2(88.2, 98.5))
  page.draw()
  for knob in [
    vec2(41, 22), vec2(66, 25), vec2(90, 14), vec2(41, 102), vec2(66, 85), vec2(93, 98),
  ] {
    expect page.hues_around(knob, 1.75, count: 6).all(seen => seen == :pale)
  }
}

test "a tap on a belt adds a dryer, up to two, and a tap on a dryer removes it" {
  set_time_limit(8m)
  (page, belt) = (visit(), Shop().belt(:cyan))
  bare = belt.spot_at(45_000).at
  page.point_at(bare)
  expect is_ringed(page, bare)

  page.tap(belt.spot_at(108_000).at)
  expect page.tab.texts(css(".cyan .dryers")) == ["2 dryers"]
  page.point_at(bare)
  expect not is_ringed(page, bare)
  page.tap(bare)
  expect page.tab.is_visible("A belt takes two dryers at most.")
  expect page.tab.texts(css(".cyan .dryers")) == ["2 dryers"]

  page.tap(belt.spot_at(79_000).at)
  expect page.tab.texts(css(".cyan .dryers")) == ["1 dryer"]
}

test "the cursor offers a dryer only over a belt that can take one, and otherwise a drag" {
  set_time_limit(8m)
  page = visit()
  page.point_at(Shop().belt(:cyan).spot_at(45_000).at)
  expect page.cursor() == "copy"

  // The keyboard fills the belt, and makes room again, under a pointer that stays where it is.
  page.tab.press_in("Add a cyan dryer", "enter")
  expect page.cursor() == "grab"
  page.tab.press_in("Remove a cyan dryer", "enter")
  expect page.cursor() == "copy"
}

// Whether there's a ring the size of a dryer round this point.
fn is_ringed(page: Visit, center: Vec2) -> Bool {
  page.draw()
  page.hues_around(center, plan.dryer_radius + 1.3).count(seen => seen == :pale) >= 6
}

test "close up, the sun's even orange is magenta dots on yellow" {
  set_time_limit(8m)
  var page = visit()
  sun = page.viewpoint.poster().top_left + vec2(47, 17)
  (x, y) = page.viewpoint.place_of(sun)
  expect spread_of_green(page, x, y, 2.0) < 25

  // Zoom in on the middle of the floor, drag the sun there, and then zoom in some more.
  middle = page.viewpoint.point_under(page.viewpoint.width / 2.0, page.viewpoint.height / 2.0)
  for _ in 0..3 { page.tab.click("Zoom in") }
  page.viewpoint.zoom = Zoom(8.0)
  for _ in 0..8 { page.drag(middle, middle - (sun - middle) / 8) }
  page.tab.scroll_by(css("canvas"), 0.0, -800.0)
  page.tab.click("Zoom in")
  page.draw()
  (center_x, center_y) = page.viewpoint.place_of(middle)
  expect spread_of_green(page, center_x, center_y, 8.0) > 120
  expect hue(page.color_at(middle)) is :yellow | :red
}

// Looks at a grid of points that are `step` pixels apart. Close up, the dots are 40 apart.
fn spread_of_green(page: Visit, x: F64, y: F64, step: F64) -> Int {
  greens = List.filled_by(
    36,
    k => page.tab.color_at(css("canvas"), x + F64(k / 6) * step, y + F64(k % 6) * step).g,
  )
  (greens.max() else 0) - (greens.min() else 0)
}

test "the parrot flies from its perch to a belt, and a tap sends it off again" {
  set_time_limit(8m)
  var page = visit(), shop = Shop.opened()
  while shop.parrot.burdened() is none { shop.tick() }
  run_seconds(edit shop, 1)
  nape = shading.direction(shop.parrot.heading) * 1.5
  expect hue(page.color_at(plan.perch)) == :red
    and hue(page.color_at(shop.parrot.at + nape)) != :red

  page.tab.click("3×")
  warning = "The parrot is on the magenta belt. Shoo it!"
  expect becomes_true(10s, () => page.tab.is_visible(warning))
  page.draw(after: 500ms)
  expect hue(page.color_at(plan.perch)) != :red
    and hue(page.color_at(shop.parrot.at + nape)) == :red
  expect page.tab.texts(css(".magenta .slowest")) == ["50.0 s"]

  page.tap(shop.parrot.at)
  page.draw()
  expect not page.tab.is_visible(warning) and page.tab.texts(css(".magenta .delay")) == ["6.0 s"]
}

test "a double click on the parrot adds no dryer, though it has flown by the second click" {
  set_time_limit(8m)
  var page = visit(), shop = Shop.opened()
  while shop.parrot.burdened() is none { shop.tick() }
  page.tab.click("10×")
  expect becomes_true(5s, () => page.tab.count(css(".squawk")) == 1)
  for _ in 0..2 {
    page.tap(shop.parrot.at)
    wait(150ms)
  }

  expect page.tab.count(css(".squawk")) == 0
  expect page.tab.texts(css(".dryers")) == ["1 dryer", "1 dryer", "1 dryer", "1 dryer"]
}

fn straightened_phone(width: Int, height: Int) -> Visit {
  page = visit(width: width, height: height, has_touch: true)
  page.tab.click("Straight")
  let_belts_rest()
  page
}

test "on a phone, a tap on each dryer takes it away, though there's a knob close by" {
  set_time_limit(8m)
  (width, height) = each((320, 568), (375, 667))
  page = straightened_phone(width, height)
  for dryer in [vec2(79, 41.3), vec2(39.8, 55.1), vec2(77.1, 55.6), vec2(57.5, 65.8)] {
    page.touch(dryer)
    wait(1s)
  }

  expect page.tab.texts(css(".dryers")) == ["0 dryers", "0 dryers", "0 dryers", "0 dryers"]
  expect page.tab.texts(css(".delay")) == ["3.9 s", "3.9 s", "3.9 s", "3.9 s"]
}

test "on a phone, a finger slides the dryer that it's on, and drags a knob that it just misses" {
  set_time_limit(8m)
  page = straightened_phone(375, 667)
  page.slide(vec2(77, 55.6), vec2(52, 59.6))
  expect page.tab.texts(css(".delay")) == ["3.9 s", "3.9 s", "3.9 s", "3.9 s"]

  page.slide(vec2(67, 38), vec2(67, 20))
  page.draw()
  expect hue(page.color_at(vec2(67, 20))) == :cyan and page.tab.texts(css(".delay"))[0] != "3.9 s"

  // The dryer is where it was slid to.
  page.touch(vec2(52, 59.6))
  expect page.tab.texts(css(".dryers")) == ["1 dryer", "1 dryer", "0 dryers", "1 dryer"]
}

test "a belt that doubles back at the floor's edge stays in sight, and its dryer can be clicked" {
  set_time_limit(8m)
  (ink, edge) = each((Ink.black, F32(107)), (Ink.cyan, F32(7)))
  var page = visit(width: 1440, height: 900), belt = copy Shop().belt(ink)
  for knob, to in [vec2(100, edge), vec2(34, edge)] {
    page.drag(belt.rollers[knob], to)
    belt.move_roller(knob, to)
  }

  dryer = belt.spot_at(belt.dryers[0]).at
  expect belt.route.spots.all(spot => 2.9 <= spot.at.y <= 111.1)
  page.draw()
  expect page.hues_around(dryer, 4.5).has(:red)  // Its coil.
  page.tap(dryer)
  expect page.tab.texts(css(".{ink.name} .dryers")) == ["0 dryers"]
}
