// These tests reroute the belts, by the ready-made layouts and by their knobs.
import shading { vec2 }
import test_tabs { css, wait }
import ../../rules/pieces { Ink }
import ../../shop/plan
import ../../shop/shop { Shop }
import ../helpers/looking { expect_cards_as_opened, hue, visit }

with test_tabs

test "straightening the belts shortens their delays, and redraws them" {
  set_time_limit(8m)
  page = visit()
  expect page.tab.texts(css(".delay")) == ["6.2 s", "6.0 s", "5.6 s", "8.0 s"]
  expect page.tab.texts(css(".black .slowest")) == ["8.0 s"]
  expect hue(page.color_at(vec2(93, 103))) == :pale

  page.tab.click("Straight")
  page.draw(after: 3s)
  expect page.tab.texts(css(".delay")) == ["3.9 s", "3.9 s", "3.9 s", "3.9 s"]
  expect page.tab.count(css(".slowest")) == 0
  expect hue(page.color_at(vec2(93, 103))) == :dark
  expect hue(page.color_at(vec2(86, 61.1))) == :pale
}

test "dragging reroutes a belt and resizes the rack" {
  set_time_limit(8m)
  page = visit()
  page.drag(vec2(66, 25), vec2(66, 9))
  page.drag(plan.rack_knob(800), plan.rack_knob(960))
  page.point_at(vec2(66, 9))
  page.draw()
  expect hue(page.color_at(vec2(66, 9))) == :cyan and hue(page.color_at(vec2(64, 25))) == :dark
  expect hue(page.color_at(vec2(69.2, 9))) == :pale  // The ring round the knob.
  expect page.tab.texts(css(".cyan .delay")) != ["6.2 s"]
  expect page.tab.value("Rack size") == "960"
}

test "a belt that's dragged brings its nearest knob along, and leaves the others" {
  set_time_limit(8m)
  page = visit()
  page.drag(vec2(48, 16.6), vec2(48, 21.6))
  page.drag(vec2(88.2, 103.5), vec2(88.2, 98.5))
  page.draw()
  for knob in [
    vec2(41, 22), vec2(66, 25), vec2(90, 14), vec2(41, 102), vec2(66, 85), vec2(93, 98),
  ] {
    expect page.hues_around(knob, 1.75, count: 6).all(seen => seen == :pale)
  }
}

test "a belt that doubles back at the floor's edge stays in sight, and its dryer can be clicked" {
  set_time_limit(8m)
  (ink, edge) = each((Ink.black, F32(107)), (Ink.cyan, F32(7)))
  var page = visit(width: 1440, height: 900), belt = copy Shop().belt(ink)
  for knob, to in [vec2(100, edge), vec2(34, edge)] {
    page.drag(belt.knobs[knob], to)
    belt.move_knob(knob, to)
  }

  dryer = belt.spot_at(belt.dryers[0]).at
  expect belt.route.spots.all(spot => 2.9 <= spot.at.y <= 111.1)
  page.draw()
  expect page.hues_around(dryer, 4.5).has(:red)  // Its coil.
  page.tap(dryer)
  expect page.tab.texts(css(".{ink.name} .dryers")) == ["0 dryers"]
}

test "the cursor tells what's under it, and a click on a knob changes nothing" {
  set_time_limit(8m)
  page = visit(width: 1440, height: 900)
  (cyan_knob, rack_knob, magenta_dryer) = (vec2(41, 17), vec2(123.5, 86), vec2(42, 41))
  (bare_floor, perched_parrot) = (vec2(66, 108), vec2(124, 108))
  for (point, cursor) in [
    (cyan_knob, "grab"), (rack_knob, "ns-resize"), (bare_floor, "default"),
    (magenta_dryer, "pointer"), (perched_parrot, "default"),
  ] {
    page.point_at(point)
    expect page.cursor() == cursor
  }

  for knob in [cyan_knob, rack_knob] {
    page.tap(knob)
    wait(1s)
    expect_cards_as_opened(page)
    expect page.tab.is_visible("800 bays")
  }
}
