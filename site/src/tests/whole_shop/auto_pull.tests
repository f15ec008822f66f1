// These tests have a whole shop pull its smears as they land.
import shading { vec2 }
import ../../rules/sheet { blank, has_smear }
import ../../shop/shop { Shop }
import ../helpers/shops {
  add_dryers, counts, finish, is_any_ink_smearing, run_frame, run_seconds, run_ticks, straight_shop,
  wet_run,
}

fn mended_line() -> Shop {
  var shop = straight_shop(has_dryers: false)
  run_seconds(edit shop, 60)
  for _ in 0..2 { add_dryers(edit shop) }
  expect counts(shop) == (6294, 5773, 0) and not shop.auto_pull.is_on
  shop
}

test "on a mended line, Auto-pull takes the wet tiles that were on their way, and no others" {
  set_time_limit(2m)
  var shop = mended_line()
  (marks, rate) = (copy shop.job.sheet.marks, shop.tiles_per_second())
  shop.set_auto_pull(true)
  expect counts(shop) == (6294, 5773, 0)

  run_seconds(edit shop, 1)
  expect counts(shop) == (6294, 5773, 120) and shop.job.sheet.marks == marks
  expect shop.tiles_per_second() == rate
  run_seconds(edit shop, 3)
  expect is_any_ink_smearing(shop)

  finish(edit shop)
  expect shop.job.seconds() == 3 * 60 + 37 and counts(shop) == (24_300, 5773, 564)
}

test "Auto-pull and one Reprint leave a mended line's poster clean" {
  set_time_limit(2m)
  var shop = mended_line()
  shop.set_auto_pull(true)
  shop.pull_all()
  while not shop.job.is_done() {
    shop.tick()
    expect shop.job.sheet.smeared == 0
  }

  expect shop.job.seconds() == 4 * 60 + 25 and counts(shop) == (24_300, 0, 6337)
  expect shop.job.line.released() == 30_637
  run_seconds(edit shop, 14)
  expect shop.gallery[0].smeared == 0
}

test "turning Auto-pull off leaves the reprints that it has queued" {
  set_time_limit(2m)
  var shop = mended_line()
  shop.set_auto_pull(true)
  run_seconds(edit shop, 1)
  shop.set_auto_pull(false)
  finish(edit shop)
  expect shop.job.seconds() == 3 * 60 + 33 and counts(shop) == (24_300, 6217, 120)
}

test "a poster whose last tiles are pulled as they land isn't finished until their reprints are" {
  set_time_limit(2m)
  var shop = straight_shop()
  run_seconds(edit shop, 210)
  expect counts(shop) == (24_150, 4554, 0) and shop.job.ledger.queued(0) is none
  add_dryers(edit shop)
  shop.set_auto_pull(true)
  while shop.job.ledger.bin.size < 150 { shop.tick() }
  expect shop.job.seconds() == 3 * 60 + 31 and counts(shop) == (24_150, 4554, 150)
  expect is_any_ink_smearing(shop) and shop.admired == 0

  finish(edit shop)
  expect shop.job.seconds() == 3 * 60 + 41 and counts(shop) == (24_300, 4554, 150)
}

test "Auto-pull leaves a poster that's on the table, and stays on for the next" {
  set_time_limit(2m)
  var shop = wet_run()
  add_dryers(edit shop)
  shop.set_auto_pull(true)
  run_ticks(edit shop, 14 * 60 - 1)
  expect counts(shop) == (24_300, 4704, 0)
  shop.tick()
  expect shop.gallery[0].smeared == 4704 and shop.auto_pull.is_on
}

test "with two dryers on each belt, Auto-pull has nothing to pull" {
  set_time_limit(2m)
  var shop = straight_shop(has_dryers: false)
  for _ in 0..2 { add_dryers(edit shop) }
  shop.set_auto_pull(true)
  finish(edit shop)
  expect shop.job.seconds() == 3 * 60 + 32 and counts(shop) == (24_300, 0, 0)
}

test "Auto-pull does what pulling each tile by hand would, in the gate's order" {
  set_time_limit(2m)
  var shop = mended_line()
  var by_hand = copy shop.job, was_out_of_order = false
  shop.set_auto_pull(true)
  conveyors = [
    shop.conveyor(:cyan), shop.conveyor(:magenta), shop.conveyor(:yellow), shop.conveyor(:black),
  ]

  for _ in 0..10 * 60 {
    flying = by_hand.flights.map(flight => flight.tile)
    _ = by_hand.tick(conveyors)
    landed = flying.filter(tile => by_hand.sheet.marks[by_hand.ledger.cells[tile]] != blank)
    smeared = landed.filter(tile => has_smear(by_hand.sheet.marks[by_hand.ledger.cells[tile]]))
    if smeared != smeared.sorted() { was_out_of_order = true }
    for cell in smeared.sorted().map(tile => by_hand.ledger.cells[tile]) { by_hand.pull([cell]) }

    shop.tick()
    expect shop.job.ledger == by_hand.ledger and shop.job.sheet == by_hand.sheet
  }

  expect was_out_of_order and by_hand.ledger.bin.size == 564
}

test "the tiles that are pulled in one frame fly to the bin together, however many ticks it has" {
  set_time_limit(2m)
  var shop = mended_line()
  shop.set_auto_pull(true)
  for _ in 0..2 {
    shop.settle(0.1)
    run_seconds(edit shop, 1)
  }

  pulled = shop.job.ledger.bin.map(tile => shop.job.ledger.cells[tile])
  expect shop.tosses.map(toss => toss.cells) == [pulled[..120].list(), pulled[120..].list()]
}

// This fails, where `finish` would wait for ever.
fn finish_within(edit shop: Shop, minutes: Int) {
  while not shop.job.is_done() {
    run_frame(edit shop)
    expect shop.job.seconds() < minutes * 60
  }
}

test "left alone on wet belts, Auto-pull takes each smear once, and every poster is finished" {
  set_time_limit(4m)
  var shop = straight_shop(), without = straight_shop()
  shop.set_auto_pull(true)

  // The fifth poster's smears are in the same cells as the first's.
  for _ in 0..5 {
    finish_within(edit shop, 8)
    finish(edit without)
    expect shop.job.sheet == without.job.sheet
    expect shop.job.ledger.bin.size == without.job.sheet.smeared > 0
    run_seconds(edit shop, 14)
    run_seconds(edit without, 14)
  }
}

test "once new belts are at rest, Auto-pull takes no cell again, even for the parrot's visits" {
  set_time_limit(4m)
  var shop = straight_shop(has_dryers: false)
  shop.lay_belts(:winding)
  shop.parrot.set_loose(true)
  shop.set_auto_pull(true)
  finish_within(edit shop, 15)
  pulled = shop.job.ledger.bin.map(tile => shop.job.ledger.cells[tile])
  expect Set.of(pulled).size == pulled.size > 10_000
}

// The switch has been on for so long that reprints are landing with smears, and being left.
fn smearing_again() -> Shop {
  var shop = straight_shop(has_dryers: false)
  shop.set_auto_pull(true)
  while shop.job.sheet.smeared < 100 { shop.tick() }
  shop
}

test "when the belts are mended, Auto-pull takes the wet reprints that were on their way too" {
  set_time_limit(2m)
  var shop = smearing_again()
  for _ in 0..2 { add_dryers(edit shop) }
  left = shop.job.sheet.smeared
  finish(edit shop)
  expect shop.job.sheet.smeared == left
}

type Change = add_dryer | move_knob | flip_twice | resize_rack

test "Auto-pull takes a cell again after any change to a belt, or being turned off and on" {
  set_time_limit(2m)
  var shop = smearing_again()
  change = each(Change.all)
  match change {
    :add_dryer => expect shop.belt(:black).add_dryer(60_000)
    :move_knob => shop.belt(:cyan).move_knob(1, vec2(67, 30))
    :flip_twice => for is_on in [false, true] { shop.set_auto_pull(is_on) }
    :resize_rack => shop.resize_rack(980)
  }

  left = shop.job.sheet.smeared
  run_seconds(edit shop, 3)
  expect (shop.job.sheet.smeared == left) == (change != :resize_rack)
}
