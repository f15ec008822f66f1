// These tests resize the rack, and watch what the gate does.
import test_tabs { becomes_true, css, wait }
import ../../scene/intake
import ../../shop/plan
import ../helpers/looking { hue, visit }

with test_tabs

test "shrinking the rack shuts the gate, and its extra bays close as they empty" {
  set_time_limit(8m)
  page = visit()
  last_bay = plan.bay_center(799)
  page.tab.click("Parrot")
  page.tab.type("Rack size", "100")
  page.tab.click("1×")
  page.draw(after: 1s)
  expect page.tab.is_visible("Rack: emptying to 100")
  expect page.tab.is_visible("Gate shut") and hue(page.color_at(intake.lamp)) == :red
  expect List
    .filled_by(20, bay => plan.bay_center(200 + bay))
    .any(at => hue(page.color_at(at)) == :red)

  page.tab.click("10×")
  wait(1.5s)
  page.tab.click("Pause")
  page.draw()
  expect page.tab.has_text(css(".stage"), "of 100 reserved")
  expect hue(page.color_at(last_bay)) == :dark
  expect page.figures().time == "1:08"
}

test "the gate stays shut while the rack is emptying, which then keeps to its new size" {
  set_time_limit(8m)
  tab = visit().tab
  tab.type("Rack size", "400")
  wait(1s)
  tab.click("Play")
  var frames = 0
  while tab.is_visible("Rack: emptying to 400") {
    expect tab.is_visible("Gate shut")  // A single tile would have thrown it open.
    wait(100ms)
    frames += 1
  }

  expect frames > 20
  for _ in 0..30 {
    wait(500ms)
    expect tab.has_text(css(".stage"), " of 400 reserved")
  }
}

test "the gate shuts and opens as the rack is resized, even while the shop is paused" {
  set_time_limit(8m)
  page = visit()
  for size in [20, 400] {
    page.tab.type("Rack size", "{size}")
    page.draw(after: 1s)
    expect page.tab.is_visible("Gate shut") and hue(page.color_at(intake.lamp)) == :red
    expect page.tab.is_visible("Rack: emptying to {size}")
    page.tab.type("Rack size", "1000")
    page.draw(after: 1s)
    expect page.tab.is_visible("Gate open") and hue(page.color_at(intake.lamp)) == :green
    expect page.tab.is_visible("Rack: 794 of 1,000 reserved")
  }
}

test "the sign on a full rack writes 1,000 as the slider does" {
  set_time_limit(8m)
  tab = visit().tab
  tab.type("Rack size", "1000")
  tab.click("3×")
  expect becomes_true(10s, () => tab.is_visible("Rack: 1,000 of 1,000 reserved"))
  expect tab.is_visible("1,000 bays")
}
