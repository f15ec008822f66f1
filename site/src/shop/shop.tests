import shading { vec2 }
import ../rules/sheet { blank }
import ../tests/helpers/shops {
  add_dryers, is_any_ink_smearing, laid_shop, remove_dryers, run_frame, run_seconds, straight_shop,
}

fn pasted_in_half_a_minute(take shop: Shop) -> Int {
  run_seconds(edit shop, 30)
  shop.job.sheet.pasted
}

// The black belt takes over nine seconds, so there's time to fill the rack and print it twice.
test "a smaller rack prints more slowly" {
  var small = Shop()
  small.resize_rack(100)
  expect pasted_in_half_a_minute(small) == 2 * 100
  expect pasted_in_half_a_minute(Shop()) == 2 * 800
}

test "one long belt holds up all four inks" {
  var detoured = Shop()
  detoured.belt(:yellow).move_knob(0, vec2(100, 107))
  detoured.belt(:yellow).move_knob(1, vec2(34, 7))
  expect pasted_in_half_a_minute(detoured) == 800
}

test "tiles land as fast as the gate allows once the rack is large enough" {
  var shop = Shop()
  expect shop.tiles_per_second() == 0
  shop.resize_rack(1000)
  for ink in Ink.all {
    for knob in 0..3 {
      shop.belt(ink).move_knob(knob, vec2(50 + F32(knob) * 18, 55))
    }
  }

  run_seconds(edit shop, 25)
  expect 117 <= shop.tiles_per_second() <= 123
}

test "each finished poster is hung up, and the gallery keeps the last four" {
  set_time_limit(4m)
  var shop = straight_shop()
  run_seconds(edit shop, 5 * 230)
  expect shop.job.edition == 5 and shop.job.species() == :blue_and_gold
  expect shop.gallery.map(poster => poster.edition) == [1, 2, 3, 4]

  // The gate takes 202 seconds to let out 24,300 tiles, and the last of them needs about ten more.
  expect shop.gallery.all(poster => 208 <= poster.seconds <= 213 and not poster.marks.has(blank))
}

test "on straight belts with two dryers each, no poster of any macaw has a smear" {
  set_time_limit(4m)
  var shop = Shop.opened()
  add_dryers(edit shop)
  shop.lay_belts(:straight)
  shop.resize_rack(1000)
  while shop.gallery.size < 4 { run_frame(edit shop) }
  for poster in shop.gallery {
    expect poster.marks.count(mark => mark != 0x01_01_01_01) == 0
  }
}

test "the parrot fills the rack with three inks and shuts the gate, but printing goes on after it" {
  var shop = Shop()
  while shop.parrot.burdened() is none { shop.tick() }
  run_seconds(edit shop, 7)
  expect shop.delay(:magenta) == 50.0 and not shop.job.line.is_gate_open()
  lacking_only_magenta = shop.job.line.press.bays.count(
    bay => bay is some(held)
      and held.shelves.map(shelf => shelf is none) == [false, true, false, false]
  )
  expect lacking_only_magenta > 100

  sent = shop.job.line.released()
  run_seconds(edit shop, 15)
  expect shop.job.sheet.pasted >= sent
}

test "no ink is said to be smearing while a finished poster lies on the table" {
  set_time_limit(2m)
  var shop = laid_shop(:straight)
  shop.parrot.set_loose(false)
  remove_dryers(edit shop)
  var was_smearing = false
  while not shop.job.is_done() {
    was_smearing = is_any_ink_smearing(shop)
    shop.tick()
  }

  expect was_smearing
  run_seconds(edit shop, 10)
  expect shop.job.is_done() and not is_any_ink_smearing(shop)
}

fn on_their_way(shop: Shop) -> List<Int> {
  line = shop.job.line
  List.filled_by(line.released(), tile => tile).filter(tile => not line.press.is_printed(tile))
}

test "after the rack shrinks, no tile passes until fewer than its size are on their way" {
  var shop = Shop.opened()
  sent_before = shop.job.line.released()
  shop.resize_rack(400)
  expect on_their_way(shop).size > 700
  while on_their_way(shop).size >= 400 {
    shop.tick()
    expect shop.job.line.released() == sent_before
  }

  while shop.job.line.press.bays.size > 400 {
    shop.tick()
    expect on_their_way(shop).size <= 400
  }

  expect shop.job.line.released() > sent_before and shop.job.seconds() < 52 + 64
  var most = 0
  for _ in 0..10 * ticks_per_second {
    shop.tick()
    most = max(most, on_their_way(shop).size)
  }

  expect most == 400
}

test "the gate opens for a small rack's second batch of tiles, and shuts behind it" {
  var shop = Shop(), openings = List<Bool>()
  shop.resize_rack(20)
  for sent in [20, 21] {
    while shop.job.line.released() < sent { run_frame(edit shop) }
    openings.push(shop.gate_opening > 0.5)
    for _ in 0..3 * ticks_per_second { run_frame(edit shop) }
    openings.push(shop.gate_opening > 0.5)
  }

  expect openings == [true, false, true, false]
}
