// These tests measure the messages that pop up, and what they might cover.
import test_tabs { BoundingBox, css, wait }
import ./looking { Visit, visit }
import ./reprint { announcement, finish }
import ./scene/poster

with test_tabs

// The poster on the table, with its margins.
fn sheet(page: Visit) -> BoundingBox {
  canvas = page.tab.bounding_box(css("canvas"))
  area = page.viewpoint.poster().grown(poster.margin)
  (left, top) = page.viewpoint.place_of(area.top_left)
  (right, bottom) = page.viewpoint.place_of(area.top_left + area.size)
  BoundingBox { x: canvas.x + left, y: canvas.y + top, width: right - left, height: bottom - top }
}

fn expect_nothing_covered(page: Visit) {
  needed = page.tab.bounding_boxes(css(".belt, .masthead > *, .bench :is(button, label)"))
  for message in page.tab.bounding_boxes(css(".toast")) {
    expect (needed + [sheet(page)]).filter(box => box.overlaps(message)) == []
  }
}

test "on a phone, a dryer can be added while the poster is being announced" {
  set_time_limit(15m)
  var page = visit(width: 320, height: 568, has_touch: true)
  page.tab.click("Straight")
  for ending in ["smeared tiles.", "tiles were spoiled."] {
    finish(page)
    expect announcement(page).ends_with(ending)
    for (width, height) in [(320, 568), (360, 560), (375, 553), (390, 800)] {
      page.resize(width, height)
      expect_nothing_covered(page)
      page.tab.tap("Add a cyan dryer")
      expect page.tab.texts(css(".cyan .dryers")) == ["2 dryers"]
      page.tab.tap("Remove a cyan dryer")
    }

    page.tab.tap("Reprint")
    wait(10s)
  }
}
