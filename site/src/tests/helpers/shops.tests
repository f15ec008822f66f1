// Helpers that set up a whole shop and run it, with no browser.
import shading { Vec2 }
import ../../rules/pieces { Ink }
import ../../shop/clicks { Pointer }
import ../../shop/handles { Handle }
import ../../shop/layouts { Layout }
import ../../shop/shop { Shop }

// It hasn't started yet, and its belts have come to rest in this layout.
pub fn laid_shop(layout: Layout, seed: Int = 0) -> Shop {
  var shop = Shop()
  shop.lay_belts(layout, seed: seed)
  shop.settle(10)
  shop
}

// It hasn't started yet. Its belts lie straight, it has 1,000 bays, and its parrot stays at home.
pub fn straight_shop(has_dryers: Bool = true) -> Shop {
  var shop = laid_shop(:straight)
  shop.resize_rack(1000)
  shop.parrot.set_loose(false)
  if not has_dryers { remove_dryers(edit shop) }
  shop
}

// A straight shop, as its first poster is finished. One dryer on each belt leaves that smeared.
pub fn wet_run() -> Shop {
  var shop = straight_shop()
  finish(edit shop)
  expect shop.job.seconds() == 3 * 60 + 31 and counts(shop) == (24_300, 4704, 0)
  shop
}

// Adds a dryer to each belt, as its card's + does.
pub fn add_dryers(edit shop: Shop) {
  for ink in Ink.all {
    place = shop.belt(ink).roomiest_place()
    expect shop.belt(ink).add_dryer(place)
  }
}

// Takes away the dryer that each belt starts with.
pub fn remove_dryers(edit shop: Shop) {
  for ink in Ink.all { shop.belt(ink).remove_dryer(0) }
}

pub fn run_ticks(edit shop: Shop, ticks: Int) {
  for _ in 0..ticks { shop.tick() }
}

pub fn run_seconds(edit shop: Shop, seconds: Int) { run_ticks(edit shop, seconds * 60) }

// A tick, in which the belts and the gate also glide as they do on the page.
pub fn run_frame(edit shop: Shop) {
  shop.settle(1.0 / 60)
  shop.tick()
}

// Runs until the poster is done.
pub fn finish(edit shop: Shop) {
  while not shop.job.is_done() { shop.tick() }
}

// Lets the parrot land on a belt, while the rest of the shop stands still.
pub fn land_parrot(edit shop: Shop) {
  while shop.parrot.burdened() is none { shop.parrot.tick(shop.belts) }
}

// The tiles that are printed, smeared and spoiled.
pub fn counts(shop: Shop) -> (Int, Int, Int) {
  (shop.job.sheet.pasted, shop.job.sheet.smeared, shop.job.ledger.bin.size)
}

pub fn is_any_ink_smearing(shop: Shop) -> Bool { Ink.all.any(ink => shop.job.is_smearing(ink)) }

// It's none where a click would go to the sheet.
pub fn handle_at(shop: Shop, point: Vec2, pointer: Pointer) -> Handle? {
  if clicks.target_at(shop, point, pointer) is :handle(handle) { handle } else { none }
}
