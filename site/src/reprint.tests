// These tests pull smeared tiles on the page.
import test_tabs { becomes_true, css, wait }
import ./looking { Visit, visit }

with test_tabs

// The page opens partway through its first poster. But the fifth has the same macaw, in the same
// order, so it can be the wet run. This pauses just as that's finished.
fn wet_run() -> Visit {
  page = visit()
  page.tab.click("Straight")
  page.tab.click("Parrot")
  page.tab.type("Rack size", "1000")
  wait(3s)
  page.tab.click("10×")
  wait(90s)
  finish(page)
  expect figures(page) == ["24,300 of 24,300", "4,704", "3:31"]
  page
}

// "Printed", "Smeared" and "Time".
fn figures(page: Visit) -> List<Text> {
  all = page.tab.texts(css("dd"))
  [all[0], all[1], all[3]]
}

fn finish(page: Visit) {
  page.tab.click("10×")
  expect becomes_true(30s, () => figures(page)[0] == "24,300 of 24,300")
  page.tab.click("Pause")
}

// The newest comes first.
fn announcement(page: Visit) -> Text {
  toast = page.tab.texts(css(".toast")).first() else panic("there's no toast")
  toast.replace(" ×", "")  // That's its button.
}

test "Reprint pulls every smear, and with more dryers the poster is finished clean" {
  set_time_limit(20m)
  page = wet_run()
  expect announcement(page) == "Scarlet macaw printed in 3:31, with 4,704 smeared tiles."
  expect page.tab.is_visible("All sent")
  for ink in ["cyan", "magenta", "yellow", "black"] { page.tab.click("Add a {ink} dryer") }
  rate = page.tab.texts(css("dd"))[2]
  page.tab.click("Reprint")
  wait(1s)
  expect figures(page) == ["19,596 of 24,300", "0", "3:31"] and page.tab.is_disabled("Reprint")
  expect page.tab.texts(css("dd"))[2] == rate and page.tab.count(css(".wet")) == 0
  expect page.tab.is_visible("Gate open") and page.tab.is_visible("Tile 24,301 is at the gate")

  // The keys still work, though the button that had the focus is disabled.
  page.tab.press("p")
  expect page.tab.is_visible("Pause")

  finish(page)
  expect figures(page) == ["24,300 of 24,300", "0", "4:20"] and page.tab.is_visible("All sent")
  expect announcement(page).ends_with("in 4:20, without a smear. 4,704 tiles were spoiled.")
}

test "r pulls every smear, as often as it's pressed, until the poster is carried off" {
  set_time_limit(20m)
  page = wet_run()
  page.tab.press("r")
  finish(page)
  expect figures(page) == ["24,300 of 24,300", "4,704", "4:19"]

  page.tab.click("1×")
  wait(10.9s)
  page.tab.press("r")
  expect figures(page) == ["19,596 of 24,300", "0", "4:19"]
  finish(page)
  expect announcement(page).ends_with("with 4,704 smeared tiles. 9,408 tiles were spoiled.")

  page.tab.click("1×")
  wait(10.9s)
  expect not page.tab.is_disabled("Reprint")
  wait(1.2s)
  expect page.tab.is_disabled("Reprint")
  page.tab.press("r")
  expect figures(page)[..2] == ["24,300 of 24,300", "4,704"]
}
