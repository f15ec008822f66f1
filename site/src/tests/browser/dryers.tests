// These tests add, slide and remove dryers, by the cards, the mouse and a finger.
import shading { Vec2, vec2 }
import test_tabs { css, wait }
import ../../shop/plan
import ../../shop/shop { Shop }
import ../helpers/looking { Visit, hue, visit }
import ../helpers/playing { let_belts_rest }

with test_tabs

test "a belt takes from no dryers to two" {
  set_time_limit(8m)
  tab = visit().tab
  tab.click("Add a cyan dryer")
  tab.click("Remove a yellow dryer")
  expect tab.texts(css(".dryers")) == ["2 dryers", "1 dryer", "0 dryers", "1 dryer"]
  expect tab.is_disabled("Add a cyan dryer") and tab.is_disabled("Remove a yellow dryer")
}

test "an ink that has lost its dryer smears the poster, and its card says so" {
  set_time_limit(8m)
  page = visit()
  expect page.tab.count(css(".wet")) == 0
  page.tab.click("Parrot")  // A belt that it sat on would give the ink time to dry.
  page.tab.click("Straight")
  for ink in ["cyan", "magenta"] { page.tab.click("Remove a {ink} dryer") }
  page.tab.click("Add a yellow dryer")
  page.tab.click("Add a black dryer")
  page.tab.click("10×")
  page.draw(after: 4s)
  expect page.tab.texts(css(".cyan .wet, .magenta .wet")) == ["Smearing", "Smearing"]
  expect page.tab.count(css(".wet")) == 2

  // Red has hardly any green in it, but where wet magenta has lifted off, the yellow shows.
  on_breast = List.filled_by(30, k => page.poster_at(27.5 + F32(k) * 0.2, 44).g)
  on_throat = List.filled_by(30, k => page.poster_at(31 + F32(k) * 0.2, 33.5).g)
  expect on_breast.any(green => green > 130) and on_throat.all(green => green < 100)
}

// Whether there's a ring the size of a dryer round this point.
fn is_ringed(page: Visit, center: Vec2) -> Bool {
  page.draw()
  page.hues_around(center, plan.dryer_radius + 1.3).count(seen => seen == :pale) >= 6
}

test "a tap on a belt adds a dryer, up to two, and a tap on a dryer removes it" {
  set_time_limit(8m)
  (page, belt) = (visit(), Shop().belt(:cyan))
  bare = belt.spot_at(45_000).at
  page.point_at(bare)
  expect is_ringed(page, bare)

  page.tap(belt.spot_at(108_000).at)
  expect page.tab.texts(css(".cyan .dryers")) == ["2 dryers"]
  page.point_at(bare)
  expect not is_ringed(page, bare)
  page.tap(bare)
  expect page.tab.is_visible("A belt takes two dryers at most.")
  expect page.tab.texts(css(".cyan .dryers")) == ["2 dryers"]

  page.tap(belt.spot_at(79_000).at)
  expect page.tab.texts(css(".cyan .dryers")) == ["1 dryer"]
}

test "the cursor offers a dryer only over a belt that can take one, and otherwise a drag" {
  set_time_limit(8m)
  page = visit()
  page.point_at(Shop().belt(:cyan).spot_at(45_000).at)
  expect page.cursor() == "copy"

  // The keyboard fills the belt, and makes room again, under a pointer that stays where it is.
  page.tab.press_in("Add a cyan dryer", "enter")
  expect page.cursor() == "grab"
  page.tab.press_in("Remove a cyan dryer", "enter")
  expect page.cursor() == "copy"
}

fn straightened_phone(width: Int, height: Int) -> Visit {
  page = visit(width: width, height: height, has_touch: true)
  page.tab.click("Straight")
  let_belts_rest()
  page
}

test "on a phone, a tap on each dryer takes it away, though there's a knob close by" {
  set_time_limit(8m)
  (width, height) = each((320, 568), (375, 667))
  page = straightened_phone(width, height)
  for dryer in [vec2(79, 41.3), vec2(39.8, 55.1), vec2(77.1, 55.6), vec2(57.5, 65.8)] {
    page.touch(dryer)
    wait(1s)
  }

  expect page.tab.texts(css(".dryers")) == ["0 dryers", "0 dryers", "0 dryers", "0 dryers"]
  expect page.tab.texts(css(".delay")) == ["3.9 s", "3.9 s", "3.9 s", "3.9 s"]
}

test "on a phone, a finger slides the dryer that it's on, and drags a knob that it just misses" {
  set_time_limit(8m)
  page = straightened_phone(375, 667)
  page.slide(vec2(77, 55.6), vec2(52, 59.6))
  expect page.tab.texts(css(".delay")) == ["3.9 s", "3.9 s", "3.9 s", "3.9 s"]

  page.slide(vec2(67, 38), vec2(67, 20))
  page.draw()
  expect hue(page.color_at(vec2(67, 20))) == :cyan and page.tab.texts(css(".delay"))[0] != "3.9 s"

  // The dryer is where it was slid to.
  page.touch(vec2(52, 59.6))
  expect page.tab.texts(css(".dryers")) == ["1 dryer", "1 dryer", "0 dryers", "1 dryer"]
}
