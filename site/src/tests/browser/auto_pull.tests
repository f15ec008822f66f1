// These tests work the Auto-pull switch on the page.
import test_tabs { becomes_true, css, open_tab, wait }
import ../helpers/looking { Figures, Visit }
import ../helpers/playing {
  play_to_fifth_poster, play_to_finish, play_until_smeared, press_each_plus,
}
import ../helpers/shops { run_seconds }

with test_tabs

// The last second is played one tick to a frame.
fn pause_at(page: Visit, second_before: Str, time: Str) {
  expect becomes_true(30s, () => page.figures().time == second_before)
  page.tab.click("1×")
  page.tab.set_frame_rate(60)
  expect becomes_true(2s, () => page.figures().time == time)
  page.tab.click("Pause")
  page.tab.set_frame_rate(10)
}

fn play_mended_line() -> Visit {
  page = play_to_fifth_poster(has_dryers: false)
  pause_at(page, "0:59", "1:00")
  for _ in 0..2 { press_each_plus(page) }
  expect page.figures()
    is Figures { printed: "6,294 of 24,300", smeared: "5,773", time: "1:00", .. }
  page
}

test "Auto-pull starts off, can be flipped by keyboard, and has its key in the help" {
  tab = open_tab("/")
  expect not tab.is_checked("Auto-pull")
  tab.press("tab")
  expect tab.is_focused("Auto-pull")
  for key in ["space", "a", "a", "space"] {
    was_on = tab.is_checked("Auto-pull")
    tab.press(key)
    expect tab.is_checked("Auto-pull") != was_on
  }

  tab.press("?")
  expect tab.has_text(css(".help ul"), "Auto-pull pulls each smeared tile as it lands")
  row = tab.texts(css(".shortcuts dt")).find("Turn Auto-pull on or off") else panic("it's listed")
  expect tab.texts(css(".shortcuts dd"))[row] == "A"
}

test "the figures, the bin's sign and the cards tell what Auto-pull takes, at 10× too" {
  set_time_limit(20m)
  page = play_mended_line()
  page.tab.click("Auto-pull")
  wait(1s)
  expect page.figures()
    is Figures { printed: "6,294 of 24,300", smeared: "5,773", time: "1:00", .. }
  expect page.tab.count(css(".plaque")) == 0

  page.tab.click("10×")
  wait(100ms)
  expect page.figures()
    is Figures { printed: "6,294 of 24,300", smeared: "5,773", time: "1:01", .. }
  expect page.tab.texts(css(".plaque")) == ["Spoiled: 120"]
  wait(300ms)
  expect page.figures().time == "1:04" and page.tab.count(css(".wet")) > 0
  expect page.figures().tiles_a_second == "120"

  play_to_finish(page)
  expect page.newest_message().ends_with("3:37, with 5,773 smeared tiles. 564 tiles were spoiled.")
}

test "the keys for Auto-pull and Reprint leave a mended line's poster clean" {
  set_time_limit(20m)
  page = play_mended_line()
  for key in ["a", "r"] { page.tab.press(key) }
  play_to_finish(page)
  expect page.newest_message().ends_with("4:25, without a smear. 6,337 tiles were spoiled.")

  page.tab.click("10×")
  wait(2s)
  expect page.tab.texts(css(".caption")).last() == "4:25 clean" and page.tab.is_checked("Auto-pull")
}

test "a poster whose last tiles Auto-pull takes is announced once, when their reprints land" {
  set_time_limit(20m)
  page = play_to_fifth_poster()
  pause_at(page, "3:29", "3:30")
  expect page.figures() is Figures { printed: "24,150 of 24,300", smeared: "4,554", .. }
    and page.tab.is_visible("All sent")
  press_each_plus(page)
  page.tab.click("Auto-pull")
  page.tab.click("Play")
  while page.figures().printed != "24,300 of 24,300" {
    expect page.tab.count(css(".toast")) == 0
    wait(100ms)
  }

  wait(1s)
  expect page.tab.count(css(".toast")) == 1
  expect page.newest_message().ends_with("3:41, with 4,554 smeared tiles. 150 tiles were spoiled.")
}

test "the cells that Auto-pull takes from are tinted, and their tiles fill the bin" {
  set_time_limit(10m)
  (page, before) = play_until_smeared()
  var shop = copy before
  page.tab.click("Auto-pull")
  shop.set_auto_pull(true)
  page.tab.click("10×")
  wait(700ms)
  page.tab.click("Pause")
  run_seconds(edit shop, 7)

  page.draw(after: 2s)
  latest = shop.job.ledger.cells[before.job.landed() - 300..shop.job.landed()]
  sample = page.cells_in_plain_view(shop, latest)
  pulled = sample.filter(at => shop.job.ledger.bin.any(tile => shop.job.ledger.cells[tile] == at))
  expect 0 < pulled.size < sample.size and page.tinted_cells(sample) == pulled
  expect page.scraps_seen(0) > 10
}
