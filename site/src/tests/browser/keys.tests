// These tests press the page's keys. They need no GPU.
import test_tabs { open_tab }

with test_tabs

test "the keys pause the shop and open its help" {
  tab = open_tab("/")
  tab.press("p")
  expect tab.is_visible("Play")
  tab.press("?")
  expect tab.is_visible("Shoo the parrot") and tab.is_visible("Reprint every smeared tile")
  tab.click("Back to the shop")
  expect not tab.is_visible("Shoo the parrot")
}

test "no run of clicks and keys makes the page panic" {
  set_time_limit(8m)
  open_tab("/").run_random_steps(40)
}
