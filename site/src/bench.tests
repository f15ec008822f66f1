// These tests work the controls below the shop.
import shading { vec2 }
import test_tabs { becomes_true, css, open_tab, wait }
import ./scene/intake
import ./shop/plan
import ./shop/shop { Shop }
import ./tests/helpers/looking { Figures, hue, visit }
import ./tests/helpers/playing { let_belts_rest, play_to_finish }
import ./tests/helpers/shops

with test_tabs

test "straightening the belts shortens their delays, and redraws them" {
  set_time_limit(8m)
  page = visit()
  expect page.tab.texts(css(".delay")) == ["6.2 s", "6.0 s", "5.6 s", "8.0 s"]
  expect page.tab.texts(css(".black .slowest")) == ["8.0 s"]
  expect hue(page.color_at(vec2(93, 103))) == :pale

  page.tab.click("Straight")
  page.draw(after: 3s)
  expect page.tab.texts(css(".delay")) == ["3.9 s", "3.9 s", "3.9 s", "3.9 s"]
  expect page.tab.count(css(".slowest")) == 0
  expect hue(page.color_at(vec2(93, 103))) == :dark
  expect hue(page.color_at(vec2(86, 61.1))) == :pale
}

test "a belt takes from no dryers to two" {
  set_time_limit(8m)
  tab = visit().tab
  tab.click("Add a cyan dryer")
  tab.click("Remove a yellow dryer")
  expect tab.texts(css(".dryers")) == ["2 dryers", "1 dryer", "0 dryers", "1 dryer"]
  expect tab.is_disabled("Add a cyan dryer") and tab.is_disabled("Remove a yellow dryer")
}

test "shrinking the rack shuts the gate, and its extra bays close as they empty" {
  set_time_limit(8m)
  page = visit()
  last_bay = plan.bay_center(799)
  page.tab.click("Parrot")
  page.tab.type("Rack size", "100")
  page.tab.click("1×")
  page.draw(after: 1s)
  expect page.tab.is_visible("Rack: emptying to 100")
  expect page.tab.is_visible("Gate shut") and hue(page.color_at(intake.lamp)) == :red
  expect List
    .filled_by(20, bay => plan.bay_center(200 + bay))
    .any(at => hue(page.color_at(at)) == :red)

  page.tab.click("10×")
  wait(1.5s)
  page.tab.click("Pause")
  page.draw()
  expect page.tab.has_text(css(".stage"), "of 100 reserved")
  expect hue(page.color_at(last_bay)) == :dark
  expect page.figures().time == "1:08"
}

test "the gate stays shut while the rack is emptying, which then keeps to its new size" {
  set_time_limit(8m)
  tab = visit().tab
  tab.type("Rack size", "400")
  wait(1s)
  tab.click("Play")
  var frames = 0
  while tab.is_visible("Rack: emptying to 400") {
    expect tab.is_visible("Gate shut")  // A single tile would have thrown it open.
    wait(100ms)
    frames += 1
  }

  expect frames > 20
  for _ in 0..30 {
    wait(500ms)
    expect tab.has_text(css(".stage"), " of 400 reserved")
  }
}

test "the gate shuts and opens as the rack is resized, even while the shop is paused" {
  set_time_limit(8m)
  page = visit()
  for size in [20, 400] {
    page.tab.type("Rack size", "{size}")
    page.draw(after: 1s)
    expect page.tab.is_visible("Gate shut") and hue(page.color_at(intake.lamp)) == :red
    expect page.tab.is_visible("Rack: emptying to {size}")
    page.tab.type("Rack size", "1000")
    page.draw(after: 1s)
    expect page.tab.is_visible("Gate open") and hue(page.color_at(intake.lamp)) == :green
    expect page.tab.is_visible("Rack: 794 of 1,000 reserved")
  }
}

test "the sign on a full rack writes 1,000 as the slider does" {
  set_time_limit(8m)
  tab = visit().tab
  tab.type("Rack size", "1000")
  tab.click("3×")
  expect becomes_true(10s, () => tab.is_visible("Rack: 1,000 of 1,000 reserved"))
  expect tab.is_visible("1,000 bays")
}

test "a belt's card shows its own delay again when the parrot is shooed during a pause" {
  set_time_limit(8m)
  tab = visit().tab
  tab.click("10×")
  expect becomes_true(5s, () => tab.texts(css(".magenta .slowest")) == ["50.0 s"])
  tab.click("Pause")
  tab.press("s")
  expect tab.texts(css(".delay")) == ["6.2 s", "6.0 s", "5.6 s", "8.0 s"]
  expect tab.texts(css(".slowest")) == ["8.0 s"]
}

test "an ink that has lost its dryer smears the poster, and its card says so" {
  set_time_limit(8m)
  page = visit()
  expect page.tab.count(css(".wet")) == 0
  page.tab.click("Parrot")  // A belt that it sat on would give the ink time to dry.
  page.tab.click("Straight")
  for ink in ["cyan", "magenta"] { page.tab.click("Remove a {ink} dryer") }
  page.tab.click("Add a yellow dryer")
  page.tab.click("Add a black dryer")
  page.tab.click("10×")
  page.draw(after: 4s)
  expect page.tab.texts(css(".cyan .wet, .magenta .wet")) == ["Smearing", "Smearing"]
  expect page.tab.count(css(".wet")) == 2

  // Red has hardly any green in it, but where wet magenta has lifted off, the yellow shows.
  on_breast = List.filled_by(30, k => page.poster_at(27.5 + F32(k) * 0.2, 44).g)
  on_throat = List.filled_by(30, k => page.poster_at(31 + F32(k) * 0.2, 33.5).g)
  expect on_breast.any(green => green > 130) and on_throat.all(green => green < 100)
}

test "hiding magenta turns the red crown yellow, and its key brings it back" {
  set_time_limit(8m)
  page = visit()
  page.tab.click("Magenta")
  page.draw()
  expect hue(page.poster_at(38, 18)) == :yellow
  page.tab.press("m")
  page.draw()
  expect hue(page.poster_at(38, 18)) == :red
}

test "the keys pause the shop and open its help" {
  tab = open_tab("/")
  tab.press("p")
  expect tab.is_visible("Play")
  tab.press("?")
  expect tab.is_visible("Shoo the parrot") and tab.is_visible("Reprint every smeared tile")
  tab.click("Back to the shop")
  expect not tab.is_visible("Shoo the parrot")
}

test "the keyboard alone can zoom in on the poster, even in a window that has no zoom buttons" {
  set_time_limit(8m)
  page = visit(width: 880, height: 700)
  expect not page.tab.is_visible("Zoom in")
  page.tab.focus("How it works")
  for key in ["tab", "+", "+", "+"] { page.tab.press(key) }
  for _ in 0..30 { page.tab.press("right") }

  // The middle of the canvas began on the rack, and is now on the poster's bare paper.
  middle = page.viewpoint.point_under(page.viewpoint.width / 2.0, page.viewpoint.height / 2.0)
  page.draw()
  expect hue(page.color_at(middle)) == :pale and hue(page.poster_at(38, 18)) == :pale
  page.tab.press("0")
  page.draw()
  expect hue(page.color_at(middle)) != :pale and hue(page.poster_at(38, 18)) == :red
}

test "on a phone, the poster is above the floor and everything fits" {
  set_time_limit(8m)
  page = visit(width: 390, height: 800)
  expect page.viewpoint.poster().top_left.y < 0 and hue(page.poster_at(38, 18)) == :red
  for control in ["How it works", "Add a black dryer", "Rack size", "Tangled", "10×"] {
    box = page.tab.bounding_box(control)
    expect box.x + box.width <= 390.0 and box.y + box.height <= 800.0
  }
}

test "no run of clicks and keys makes the page panic" {
  set_time_limit(8m)
  open_tab("/").run_random_steps(40)
}

test "what's changed while a poster lies on the table leaves it alone, and holds for the next" {
  set_time_limit(15m)
  var shop = Shop.opened()
  shop.lay_belts(:straight)
  shop.settle(10)
  shop.parrot.set_loose(false)
  shops.finish(edit shop)
  smeared = shop.job.sheet.marks.count(mark => mark != 0x01_01_01_01).with_commas()
  time = "3:{(shop.job.line.now / 60 - 180).zero_pad(2)}"
  expect smeared != "0"

  page = visit()
  page.tab.click("Straight")
  page.tab.click("Parrot")
  let_belts_rest()
  play_to_finish(page)
  page.tab.click("1×")
  page.tab.type("Rack size", "40")
  page.tab.click("Winding")
  page.tab.click("Add a cyan dryer")
  wait(1s)
  expect page.figures().printed == "24,300 of 24,300" and page.figures().smeared == smeared
  expect page.tab.has_text(css(".toast"), "printed in {time}, with {smeared} smeared tiles.")
  expect page.tab.is_visible("All sent") and page.tab.is_visible("Rack: 0 of 40 reserved")

  expect becomes_true(
    15s,
    () => page.figures() is Figures { printed: "0 of 24,300", smeared: "0", .. },
  )
  wait(2s)
  expect page.tab.is_visible("Gate shut") and page.tab.is_visible("Rack: 40 of 40 reserved")
  expect page.tab.texts(css(".sign")).last() == "{time} {smeared} smeared"
  expect page.tab.texts(css(".delay")) == ["6.2 s", "6.0 s", "5.6 s", "8.0 s"]
  expect page.tab.texts(css(".cyan .dryers")) == ["2 dryers"]
}
