// These tests measure the messages that pop up, and what they might cover.
import test_tabs { css, wait }
import ../helpers/looking { Visit, is_within, tall_window, usual_windows, visit, window_box }
import ../helpers/playing { play_to_finish, press_each_minus, set_up_straight_shop }
import ../../scene/poster
import ../../shop/shop { Shop }

with test_tabs

fn expect_nothing_covered(page: Visit) {
  needed = page.tab.bounding_boxes(css(".belt, .masthead > *, .bench :is(button, label)"))
  sheet = page.box_of(page.viewpoint.poster().grown(poster.margin))
  for message in page.tab.bounding_boxes(css(".toast")) {
    expect (needed + [sheet]).filter(box => box.overlaps(message)) == []
  }
}

test "on a phone, a dryer can be added while the poster is being announced" {
  set_time_limit(15m)
  var page = visit(width: 320, height: 568, has_touch: true)
  page.tab.click("Straight")
  for ending in ["smeared tiles.", "tiles were spoiled."] {
    play_to_finish(page)
    expect page.newest_message().ends_with(ending)
    for (width, height) in [(320, 568), (360, 560), (375, 553), (390, 800)] {
      page.resize(width, height)
      expect_nothing_covered(page)
      page.tab.tap("Add a cyan dryer")
      expect page.tab.texts(css(".cyan .dryers")) == ["2 dryers"]
      page.tab.tap("Remove a cyan dryer")
    }

    page.tab.tap("Reprint")
    wait(10s)
  }
}

// The list of messages would cut off or scroll whatever didn't fit in it.
fn expect_whole_messages(page: Visit, count: Int) {
  (list, canvas) = (page.tab.bounding_box(css(".toasts")), page.tab.bounding_box(css("canvas")))
  messages = page.tab.bounding_boxes(css(".toast"))
  expect messages.size == count
  expect messages.filter(box => not (is_within(box, list) and is_within(box, canvas))) == []
  expect not page.tab.overflows_horizontally(css(".toast"))
}

// The macaw with the longest name is finished, with as many digits as it's likely to have.
fn longest_announcement(has_touch: Bool) -> Visit {
  page = visit(has_touch: has_touch)
  set_up_straight_shop(page)
  press_each_minus(page)
  play_to_finish(page)
  page.tab.click("10×")
  wait(18s)
  page.tab.press("r")
  wait(10s)
  play_to_finish(page)
  expect page.newest_message().starts_with("Blue-and-gold macaw")
    and page.newest_message().size >= 90
  page
}

// The same smears come back, and the poster is announced again.
fn reprint_a_small_patch(edit page: Visit) {
  page.resize(1280, 800)
  page.tap(page.cell(61, 127))
  play_to_finish(page)
}

// The messages stay for as long as one of them has the focus.
fn hold_messages(page: Visit) { page.tab.focus(css(".toast:first-child button")) }

// The stage is at its smallest on one side or the other of a size at which the style sheet changes.
const widths = [320, 380, 381, 470, 700, 701, 1001, 2400]
const heights = [100, 320, 521, 660, 800, 1400]

test "in any window from 320 pixels wide, up to three messages are whole and cover nothing" {
  set_time_limit(30m)
  var page = longest_announcement(each(true, false))
  tightest = widths.flat_map(width => heights.map(height => (width, height)))
  for count in 1..=3 {
    if count > 1 { reprint_a_small_patch(edit page) }
    hold_messages(page)
    for (width, height) in tightest + usual_windows + [tall_window] {
      page.resize(width, height)
      expect_nothing_covered(page)
      expect_whole_messages(page, count)
    }
  }
}

fn full_belt_tapped() -> Visit {
  page = visit()
  page.tab.click("Add a cyan dryer")
  page.tap(Shop().belt(:cyan).spot_at(108_000).at)
  expect page.newest_message() == "A belt takes two dryers at most."
  page
}

test "as a short window scrolls, a message stays in sight, and off the bench" {
  set_time_limit(8m)
  var page = full_belt_tapped()
  hold_messages(page)
  for (width, height) in [(844, 390), (568, 320), (320, 400)] {
    page.resize(width, height)
    for control in ["How it works", "10×"] {
      page.tab.hover(control)
      wait(100ms)
      expect_nothing_covered(page)
      expect_whole_messages(page, 1)
      window = window_box(width, height)
      expect is_within(page.tab.bounding_box(css(".toast")), window)
    }
  }
}

test "no message covers the help's button" {
  set_time_limit(8m)
  var page = full_belt_tapped()
  page.tab.press("?")
  for (width, height) in [(320, 240), (400, 300), (568, 320), (320, 521), (390, 800), (1440, 900)] {
    page.resize(width, height)
    page.tab.hover("Back to the shop")
    expect page.tab.is_visible(css(".toast")) == (height > 520)
    if height > 520 {
      expect not page.tab.bounding_box(css(".toast"))
        .overlaps(page.tab.bounding_box("Back to the shop"))
    }
  }
}
