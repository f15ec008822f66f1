// Helpers that work the page's controls, to bring the shop to a known state.
import test_tabs { becomes_true, css, wait }
import ../../rules/pieces { Ink }
import ../../shop/shop { Shop }
import ./looking { Visit, visit }
import ./shops

// Lays the belts straight, keeps the parrot at home, and gives the rack 1,000 bays.
pub fn set_up_straight_shop(page: Visit) {
  page.tab.click("Straight")
  page.tab.click("Parrot")
  page.tab.type("Rack size", "1000")
}

pub fn press_each_plus(page: Visit) {
  for ink in Ink.all { page.tab.click("Add a {ink.name} dryer") }
}

pub fn press_each_minus(page: Visit) {
  for ink in Ink.all { page.tab.click("Remove a {ink.name} dryer") }
}

// Even a ready-made layout glides into place, in a pause too.
pub fn let_belts_rest() { wait(3s) }

// Plays at 10× until the poster is done, and pauses.
pub fn play_to_finish(page: Visit, within: Duration = 30s) {
  page.tab.click("10×")
  expect becomes_true(within, () => page.figures().printed == "24,300 of 24,300")
  page.tab.click("Pause")
}

// Plays at 10× until the parrot is on a belt, and pauses.
pub fn play_until_parrot_lands(page: Visit, within: Duration = 10s) {
  page.tab.click("10×")
  expect becomes_true(within, () => page.tab.count(css(".squawk")) == 1)
  page.tab.click("Pause")
}

// Plays a straight shop at 10×, and goes on playing once its fifth poster is begun. The page opens
// partway through its first, but the fifth has the same macaw in the same order, and so is just
// like the first of `shops.straight_shop`.
pub fn play_to_fifth_poster(has_dryers: Bool = true) -> Visit {
  page = visit()
  set_up_straight_shop(page)
  if not has_dryers { press_each_minus(page) }
  let_belts_rest()
  page.tab.click("10×")
  wait(80s)
  expect becomes_true(20s, () => page.tab.count(css(".caption")) == 4)
  page
}

// Plays the first poster for 30 seconds with no dryers, and pauses. The Shop is just like the
// page's.
pub fn play_until_smeared() -> (Visit, Shop) {
  var page = visit(), shop = Shop.opened()
  page.tab.click("Parrot")
  shop.parrot.set_loose(false)
  press_each_minus(page)
  shops.remove_dryers(edit shop)

  page.tab.click("10×")
  wait(3s)
  page.tab.click("Pause")
  shops.run_seconds(edit shop, 30)
  expect page.figures().smeared == shop.job.sheet.smeared.with_commas()
  (page, shop)
}
