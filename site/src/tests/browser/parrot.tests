// These tests watch the parrot, and send it home by a key, or by a click on it or on its sign.
import shading { Vec2, vec2 }
import test_tabs { BoundingBox, becomes_true, css, wait }
import ../../rules/pieces { Ink }
import ../../shop/plan
import ../../shop/shop { Shop }
import ../helpers/looking { Visit, expect_cards_as_opened, hue, visit }
import ../helpers/playing { let_belts_rest, play_to_finish, play_until_parrot_lands }
import ../helpers/shops { run_seconds }

with test_tabs

test "the parrot and its perch stand clear of the largest rack, and of its knob" {
  set_time_limit(8m)
  page = visit()
  page.tab.type("Rack size", "1000")
  page.draw()
  expect hue(page.color_at(plan.perch)) == :red

  // The last bays are empty, and the knob has a white rim.
  for bay in 900..1000 { expect hue(page.color_at(plan.bay_center(bay))) == :dark }
  expect page.hues_around(plan.rack_knob(1000), 1.75).all(seen => seen == :pale)
}

test "the parrot flies from its perch to a belt, and a tap sends it off again" {
  set_time_limit(8m)
  var page = visit(), shop = Shop.opened()
  while shop.parrot.burdened() is none { shop.tick() }
  run_seconds(edit shop, 1)
  nape = shading.direction(shop.parrot.heading) * 1.5
  expect hue(page.color_at(plan.perch)) == :red
    and hue(page.color_at(shop.parrot.at + nape)) != :red

  page.tab.click("3×")
  warning = "The parrot is on the magenta belt. Shoo it!"
  expect becomes_true(10s, () => page.tab.is_visible(warning))
  page.draw(after: 500ms)
  expect hue(page.color_at(plan.perch)) != :red
    and hue(page.color_at(shop.parrot.at + nape)) == :red
  expect page.tab.texts(css(".magenta .slowest")) == ["50.0 s"]

  page.tap(shop.parrot.at)
  page.draw()
  expect not page.tab.is_visible(warning) and page.tab.texts(css(".magenta .delay")) == ["6.0 s"]
}

test "a belt's card shows its own delay again when the parrot is shooed during a pause" {
  set_time_limit(8m)
  tab = visit().tab
  tab.click("10×")
  expect becomes_true(5s, () => tab.texts(css(".magenta .slowest")) == ["50.0 s"])
  tab.click("Pause")
  tab.press("s")
  expect tab.texts(css(".delay")) == ["6.2 s", "6.0 s", "5.6 s", "8.0 s"]
  expect tab.texts(css(".slowest")) == ["8.0 s"]
}

test "a double click on the parrot adds no dryer, though it has flown by the second click" {
  set_time_limit(8m)
  var page = visit(), shop = Shop.opened()
  while shop.parrot.burdened() is none { shop.tick() }
  page.tab.click("10×")
  expect becomes_true(5s, () => page.tab.count(css(".squawk")) == 1)
  for _ in 0..2 {
    page.tap(shop.parrot.at)
    wait(150ms)
  }

  expect page.tab.count(css(".squawk")) == 0
  expect page.tab.texts(css(".dryers")) == ["1 dryer", "1 dryer", "1 dryer", "1 dryer"]
}

// Plays up to 1:05 and pauses, with the parrot on the magenta belt.
fn await_first_visit(page: Visit) {
  page.tab.click("10×")
  wait(1.3s)
  page.tab.click("Pause")
  expect page.figures().time == "1:05" and page.tab.texts(css(".magenta .delay")) == ["50.0 s"]
}

// The point of the shop that's under a sign, at this share of its width and height.
fn under(page: Visit, sign: BoundingBox, across: F64, down: F64) -> Vec2 {
  canvas = page.tab.bounding_box(css("canvas"))
  page.viewpoint.point_under(
    sign.x - canvas.x + sign.width * across,
    sign.y - canvas.y + sign.height * down,
  )
}

fn under_sign(page: Visit, across: F64, down: F64) -> Vec2 {
  under(page, page.tab.bounding_box(css(".squawk")), across, down)
}

type Gesture = click | double_click | touch

fn Gesture.make(self, page: Visit, point: Vec2) {
  if self == :touch { page.touch(point) } else { page.tap(point) }
  wait(100ms)
  if self == :double_click { page.tap(point) }
}

test "a click on the parrot's sign sends it home, and the poster is still finished clean" {
  set_time_limit(10m)
  gesture = each(Gesture.click, :double_click, :touch)
  (width, height) = if gesture == :touch { (375, 667) } else { (1440, 900) }
  page = visit(width: width, height: height, has_touch: gesture == :touch)
  await_first_visit(page)
  gesture.make(page, under_sign(page, 0.5, 0.5))
  expect_cards_as_opened(page)
  expect page.tab.count(css(".squawk")) == 0

  play_to_finish(page)
  expect page.newest_message().ends_with("without a smear.")
}

// What the page says of the dryers, the rack and the sheet, and of the belts but the parrot's.
fn settings(page: Visit, burdened: Ink) -> List<Text> {
  page.tab.texts(css(".dryers, .rack b, dd, .belt:not(.{burdened.name}) .delay"))
}

// The middle, and just inside each corner.
const parts_of_sign = [(0.5, 0.5), (0.03, 0.1), (0.97, 0.1), (0.03, 0.9), (0.97, 0.9)]

test "every part of the parrot's sign stands for the parrot, long or short and over anything" {
  set_time_limit(15m)
  var page = visit(), wordings = List<Text>()
  for outing in 1..=10 {
    (width, height) = [(1440, 900), (390, 800), (320, 521)][outing % 3]
    page.resize(width, height)
    page.tab.click(["Straight", "Tangled", "Winding"][outing / 4])
    wait(2s)
    play_until_parrot_lands(page)
    wordings.push(page.tab.texts(css(".squawk"))[0])
    for (across, down) in parts_of_sign {
      page.point_at(under_sign(page, across, down))
      expect page.cursor() == "pointer"
    }

    (ink, (across, down)) = (Ink.all[outing % 4], parts_of_sign[outing % 5])
    before = settings(page, ink)
    (if outing % 2 == 0 { Gesture.click } else { :touch }).make(
      page,
      under_sign(page, across, down),
    )
    expect page.tab.count(css(".squawk")) == 0 and settings(page, ink) == before
  }

  // It takes larger letters than this browser's to get down to "Shoo!".
  expect wordings.has("Shoo the parrot!") and wordings.any(text => text.ends_with("Shoo it!"))
}

test "a click on another sign, or on the floor beside the parrot's, doesn't shoo the parrot" {
  set_time_limit(8m)
  page = visit(width: 1440, height: 900)
  await_first_visit(page)
  for sign in page.tab.bounding_boxes(css(".sign:not(.squawk)")) {
    page.tap(under(page, sign, 0.5, 0.5))
  }

  // This is on the yellow dryer, too.
  page.tap(under_sign(page, 0.5, -0.2))
  wait(100ms)
  expect page.tab.count(css(".squawk")) == 1
  expect page.tab.texts(css(".dryers")) == ["1 dryer", "1 dryer", "0 dryers", "1 dryer"]
}

test "a click on the parrot's tail sends it home, and adds no dryer to a belt beneath" {
  set_time_limit(8m)
  (layout, point) =
    each(("Winding", vec2(79, 70.5)), ("Winding", vec2(83, 74.5)), ("Straight", vec2(88.3, 58.3)))
  page = visit(width: 1440, height: 900)
  page.tab.click(layout)
  let_belts_rest()
  await_first_visit(page)
  Gesture.click.make(page, point)
  expect page.tab.texts(css(".dryers")) == ["1 dryer", "1 dryer", "1 dryer", "1 dryer"]
  expect page.tab.count(css(".squawk")) == 0
}

test "a knob that's clear of the parrot can still be dragged" {
  set_time_limit(8m)
  page = visit(width: 1440, height: 900)
  await_first_visit(page)
  page.drag(vec2(89, 66), vec2(89, 60))
  page.draw()
  expect hue(page.color_at(vec2(89, 60))) == :yellow
  expect page.tab.texts(css(".yellow .delay")) != ["5.6 s"]
  expect page.tab.texts(css(".magenta .delay")) == ["50.0 s"]
}

test "a drag from the parrot sends it home, and moves no belt" {
  set_time_limit(8m)
  page = visit(width: 1440, height: 900)
  await_first_visit(page)
  expect page.tab.count(css(".squawk")) == 1
  page.drag(vec2(73.7, 66.7), vec2(60, 90))
  wait(100ms)
  expect page.tab.count(css(".squawk")) == 0
  expect_cards_as_opened(page)
}
