// These tests measure the signs and the cards, as the browser lays them out.
import shading { vec2 }
import test_tabs { BoundingBox, becomes_true, css, wait }
import ../helpers/looking { Visit, is_within, tall_window, usual_windows, visit, window_box }
import ../helpers/playing { let_belts_rest, play_to_finish, press_each_minus, set_up_straight_shop }
import ../../shop/plan { Area }

with test_tabs

fn expect_apart(boxes: [BoundingBox]) {
  for later, box in boxes {
    expect boxes[..later].filter(other => other.overlaps(box)) == []
  }
}

fn expect_legible_signs(page: Visit) {
  (canvas, signs) = (page.tab.bounding_box(css("canvas")), page.tab.bounding_boxes(css(".sign")))
  expect signs.filter(sign => not is_within(sign, canvas)) == []
  expect_apart(signs)
  expect page.tab.texts(css(".sign")).count(text => text.starts_with("Rack: ")) == 1

  // The gate's two lamps are 6 to each side of it, and 2.2 across.
  lamps = page.box_of(Area { top_left: plan.gate - vec2(7.1, 1.1), size: vec2(14.2, 2.2) })
  expect not page.tab.bounding_box(css(".stacked")).overlaps(lamps)
}

fn expect_whole_cards(page: Visit) {
  for ink in ["cyan", "magenta", "yellow", "black"] {
    card = page.tab.bounding_box(css(".belt.{ink}"))
    parts = page.tab.bounding_boxes(css(".belt.{ink} :is(button, .delay, .dryers)"))
    expect parts.size == 5 and parts.filter(part => not is_within(part, card)) == []
    expect card.x + card.width <= page.viewpoint.width
    expect_apart(parts)
  }

  expect not page.tab.overflows_horizontally(css(".belt p, .plate, .delay, .dryers"))
}

test "as the page opens, no sign covers another or the gate's lamps, or is cut off" {
  set_time_limit(8m)
  var page = visit()
  for (width, height) in usual_windows {
    page.resize(width, height)
    expect_legible_signs(page)
    expect page.tab.count(css(".sign")) == 6
  }
}

test "as the page opens, each card is whole" {
  set_time_limit(8m)
  var page = visit()
  for (width, height) in usual_windows {
    page.resize(width, height)
    expect page.tab.texts(css(".magenta .delay")) == ["6.0 s"]
    expect_whole_cards(page)
  }
}

test "the signs can be read with four posters hung, and the parrot at the top of the yard" {
  set_time_limit(20m)
  var page = visit()
  set_up_straight_shop(page)
  let_belts_rest()
  for knob in [vec2(48, 46.4), vec2(67, 43.3), vec2(86, 40.1)] { page.drag(knob, vec2(knob.x, 3)) }
  page.tab.click("10×")
  wait(90s)
  expect page.tab.texts(css(".sign")).count(text => text.starts_with("3:")) == 4
  page.tab.click("Parrot")
  expect becomes_true(30s, () => page.tab.is_visible("The parrot is on the cyan belt. Shoo it!"))
  page.tab.click("Pause")

  for (width, height) in usual_windows {
    page.resize(width, height)
    expect_legible_signs(page)
    expect page.tab.count(css(".squawk")) == 1 and page.tab.count(css(".sign")) == 10
  }
}

test "the signs and Reprint can be read with a full bin, and four smeared posters hung" {
  set_time_limit(20m)
  var page = visit()
  set_up_straight_shop(page)
  press_each_minus(page)
  page.tab.click("10×")
  wait(90s)

  // Digits are all as wide, so any more than 24,300 will do as well.
  while spoiled(page) < 24_300 {
    wait(2s)
    page.tab.press("r")
  }

  page.tab.click("Pause")
  for (width, height) in usual_windows {
    page.resize(width, height)
    expect_legible_signs(page)
    expect_whole_reprint_button(page, width, height)
    expect page.tab.count(css(".plaque")) == 1 and page.tab.count(css(".caption")) == 4
  }

  expect page.tab.texts(css(".caption"))
    == ["3:44 19,671 smeared", "3:30 18,631 smeared", "3:30 20,813 smeared", "3:30 21,013 smeared"]
}

fn spoiled(page: Visit) -> Int {
  sign = page.tab.texts(css(".plaque")).first() else return 0
  sign.replace("Spoiled: ", "").replace(",", "").to_int() else panic("the sign has a number")
}

fn expect_whole_reprint_button(page: Visit, width: Int, height: Int) {
  window = window_box(width, height)
  expect is_within(page.tab.bounding_box("Reprint"), window)
  expect not page.tab.overflows_horizontally(css(".reprint, h1"))
  expect_apart(page.tab.bounding_boxes(css(".masthead > :is(hgroup, dl, button), canvas")))
}

// A window that's too short for the bench scrolls down to it.
fn expect_whole_controls(page: Visit, width: Int, height: Int) {
  window = window_box(width, height)
  whole_page = if height > 520 { window } else { page.tab.bounding_box(css("main")) }
  switch = page.tab.bounding_box(css(".auto-pull"))
  expect is_within(switch, window) and is_within(page.tab.bounding_box("Auto-pull"), switch)

  controls = page.tab.bounding_boxes(css("h1, .figures, button, label, canvas"))
  expect controls.size > 25 and controls.filter(box => not is_within(box, whole_page)) == []
  expect_apart(controls)
  expect not page.tab.overflows_horizontally(css("html, button, label"))
  expect is_title_on_one_line(page)
}

fn is_title_on_one_line(page: Visit) -> Bool { page.tab.bounding_box(css("h1")).height < 30.0 }

test "Auto-pull and its label are whole, and so are all the other controls" {
  set_time_limit(8m)
  var page = visit()

  // The figures are at their widest by now.
  page.tab.click("Straight")
  press_each_minus(page)
  page.tab.click("10×")
  wait(15s)
  page.tab.click("Pause")
  expect page.figures().printed.size == 16 and page.figures().smeared.size == 6
  for (width, height) in usual_windows + widths.map(width => (width, 800)) {
    page.resize(width, height)
    expect_whole_controls(page, width, height)
  }
}

test "on a touch screen, whose buttons are larger, the title is still on one line" {
  set_time_limit(10m)
  var page = visit(has_touch: true)
  page.tab.click("Straight")
  page.tab.click("Parrot")
  play_to_finish(page)
  for (width, height) in usual_windows[..] + [tall_window] {
    page.resize(width, height)
    expect is_title_on_one_line(page)
  }
}

// These are on both sides of each size at which the style sheet changes.
const widths = [
  320, 345, 380, 381, 420, 470, 471, 568, 700, 701, 820, 821, 900, 901, 960, 961, 1000, 1001, 1300,
  2400,
]

const heights = [100, 240, 320, 520, 521, 600, 740, 1000, 1400]

// The cards are at their fullest, the bin has a sign, and the parrot is on the belt whose name is
// longest.
fn crowded_page() -> Visit {
  page = visit()
  page.tab.click("Straight")
  page.tab.click("Remove a yellow dryer")
  page.tab.click("Add a magenta dryer")
  page.tab.click("3×")
  expect becomes_true(10s, () => page.tab.count(css(".squawk")) == 1)
  page.tab.click("Pause")
  page.tab.click("Reprint")
  page.tab.type("Rack size", "400")
  expect page.tab.texts(css(".magenta .slowest, .yellow .wet")) == ["50.0 s", "Smearing"]
  page
}

test "in any window from 320 pixels wide, the signs can be read" {
  set_time_limit(15m)
  var page = crowded_page()
  for width in widths {
    for height in heights {
      page.resize(width, height)
      expect_legible_signs(page)
      expect page.tab.count(css(".squawk")) == 1 and page.tab.count(css(".plaque")) == 1
    }
  }
}

test "in any window from 320 pixels wide, each card is whole, and so is Reprint" {
  set_time_limit(8m)
  var page = crowded_page()
  for width in widths {
    page.resize(width, 800)
    expect_whole_cards(page)
    expect_whole_reprint_button(page, width, 800)
    expect_apart(page.tab.bounding_boxes(css(".wet, .belt p, canvas")))
  }
}
