// These tests follow "A first poster" in README.md, step by step.
import test_tabs { becomes_true, css, wait }
import ../helpers/looking { Visit, visit }
import ../helpers/playing { let_belts_rest, play_to_finish, press_each_plus }

with test_tabs

// Returns the two announcements.
fn follow_example(page: Visit) -> (Text, Text) {
  page.tab.click("Parrot")
  page.tab.click("Straight")
  let_belts_rest()
  page.tab.click("10×")
  expect becomes_true(30s, () => page.figures().printed.starts_with("20,"))
  page.tab.click("1×")
  expect becomes_true(60s, () => page.tab.count(css(".toast")) == 1)
  smeared = page.newest_message()
  wait(5s)
  page.tab.click("Pause")

  press_each_plus(page)
  page.tab.click("Reprint")
  wait(100ms)
  expect page.figures().smeared == "0" and page.tab.count(css(".plaque")) == 1

  play_to_finish(page)
  (smeared, page.newest_message())
}

test "the README's example gives the two messages that it shows" {
  set_time_limit(15m)
  (smeared, clean) = follow_example(visit())
  expect smeared == "Scarlet macaw printed in 3:46, with 4,335 smeared tiles."
  expect clean == "Scarlet macaw printed in 4:37, without a smear. 4,335 tiles were spoiled."
}

test "the README's example ends with a clean poster for someone who starts it late, too" {
  set_time_limit(15m)
  page = visit(is_paused: false)
  wait(20s)
  (smeared, clean) = follow_example(page)
  expect smeared.ends_with("smeared tiles.") and clean.contains("without a smear.")
}
