// These tests work the Auto-pull switch on the page.
import test_tabs { becomes_true, css, open_tab, wait }
import ./looking { Visit, visit }
import ./reprint {
  announcement, figures, finish, not_flown_over, scraps_seen, smearing, tinted_cells,
}
import ./rules/pieces { Ink }

with test_tabs

// The page opens partway through its first poster, but the fifth is just like it.
fn fifth_poster(dryers: Int) -> Visit {
  page = visit()
  page.tab.click("Straight")
  page.tab.click("Parrot")
  page.tab.type("Rack size", "1000")
  if dryers == 0 {
    for ink in Ink.all { page.tab.click("Remove a {ink.name} dryer") }
  }

  wait(3s)
  page.tab.click("10×")
  wait(80s)
  expect becomes_true(20s, () => page.tab.count(css(".caption")) == 4)
  page
}

// The last second is played one tick to a frame.
fn pause_at(page: Visit, second_before: Str, time: Str) {
  expect becomes_true(30s, () => figures(page)[2] == second_before)
  page.tab.click("1×")
  page.tab.set_frame_rate(60)
  expect becomes_true(2s, () => figures(page)[2] == time)
  page.tab.click("Pause")
  page.tab.set_frame_rate(10)
}

fn add_dryers(page: Visit) {
  for ink in Ink.all { page.tab.click("Add a {ink.name} dryer") }
}

fn mended_line() -> Visit {
  page = fifth_poster(0)
  pause_at(page, "0:59", "1:00")
  for _ in 0..2 { add_dryers(page) }
  expect figures(page) == ["6,294 of 24,300", "5,773", "1:00"]
  page
}

test "the switch starts off, can be flipped by keyboard, and has its key in the help" {
  tab = open_tab("/")
  expect not tab.is_checked("Auto-pull")
  tab.press("tab")
  expect tab.is_focused("Auto-pull")
  for key in ["space", "a", "a", "space"] {
    was_on = tab.is_checked("Auto-pull")
    tab.press(key)
    expect tab.is_checked("Auto-pull") != was_on
  }

  tab.press("?")
  expect tab.has_text(css(".help ul"), "Auto-pull pulls each smeared tile as it lands")
  row = tab.texts(css(".shortcuts dt")).find("Turn Auto-pull on or off") else panic("it's listed")
  expect tab.texts(css(".shortcuts dd"))[row] == "A"
}

test "the figures, the bin's sign and the cards tell what the switch pulls, at 10× too" {
  set_time_limit(20m)
  page = mended_line()
  page.tab.click("Auto-pull")
  wait(1s)
  expect figures(page) == ["6,294 of 24,300", "5,773", "1:00"]
  expect page.tab.count(css(".plaque")) == 0

  page.tab.click("10×")
  wait(100ms)
  expect figures(page) == ["6,294 of 24,300", "5,773", "1:01"]
  expect page.tab.texts(css(".plaque")) == ["Spoiled: 120"]
  wait(300ms)
  expect figures(page)[2] == "1:04" and page.tab.count(css(".wet")) > 0
  expect page.tab.texts(css("dd"))[2] == "120"

  finish(page)
  expect announcement(page).ends_with("3:37, with 5,773 smeared tiles. 564 tiles were spoiled.")
}

test "a and then r leave the mended line's poster clean" {
  set_time_limit(20m)
  page = mended_line()
  for key in ["a", "r"] { page.tab.press(key) }
  finish(page)
  expect announcement(page).ends_with("4:25, without a smear. 6,337 tiles were spoiled.")

  page.tab.click("10×")
  wait(2s)
  expect page.tab.texts(css(".caption")).last() == "4:25 clean" and page.tab.is_checked("Auto-pull")
}

test "a poster whose last tiles the switch pulls is announced once, when their reprints land" {
  set_time_limit(20m)
  page = fifth_poster(1)
  pause_at(page, "3:29", "3:30")
  expect figures(page)[..2] == ["24,150 of 24,300", "4,554"] and page.tab.is_visible("All sent")
  add_dryers(page)
  page.tab.click("Auto-pull")
  page.tab.click("Play")
  while figures(page)[0] != "24,300 of 24,300" {
    expect page.tab.count(css(".toast")) == 0
    wait(100ms)
  }

  wait(1s)
  expect page.tab.count(css(".toast")) == 1
  expect announcement(page).ends_with("3:41, with 4,554 smeared tiles. 150 tiles were spoiled.")
}

test "the cells that the switch pulls from are tinted, and their tiles fill the bin" {
  set_time_limit(10m)
  (page, before) = smearing()
  var shop = copy before
  page.tab.click("Auto-pull")
  shop.set_auto_pull(true)
  page.tab.click("10×")
  wait(700ms)
  page.tab.click("Pause")
  for _ in 0..7 * 60 { shop.tick() }

  page.draw(after: 2s)
  latest = shop.job.ledger.cells[before.job.landed() - 300..shop.job.landed()]
  sample = not_flown_over(page, shop, latest)
  pulled = sample.filter(at => shop.job.ledger.bin.any(tile => shop.job.ledger.cells[tile] == at))
  expect 0 < pulled.size < sample.size and tinted_cells(page, sample) == pulled
  expect scraps_seen(page, 0) > 10
}
