// These tests pull smeared tiles from a whole shop's poster, and follow their reprints.
import ../../rules/sheet { blank }
import ../helpers/shops {
  add_dryers, counts, finish, is_any_ink_smearing, run_seconds, run_ticks, straight_shop, wet_run,
}

const crisp: u32 = 0x01_01_01_01

test "with a second dryer on each belt, the wet run's reprints leave it clean" {
  set_time_limit(2m)
  var shop = wet_run()
  add_dryers(edit shop)
  shop.pull_all()
  expect counts(shop) == (19_596, 0, 4704) and not shop.can_pull() and shop.job.line.is_gate_open()

  finish(edit shop)
  expect shop.job.seconds() == 4 * 60 + 20 and counts(shop) == (24_300, 0, 4704)
  expect shop.job.line.released() == 29_004

  run_seconds(edit shop, 14)
  expect shop.gallery[0].marks.all(mark => mark == crisp) and shop.gallery[0].seconds == 260
  expect shop.job.edition == 1 and counts(shop) == (0, 0, 0)
}

test "with the belts unchanged, reprints smear just as before, and can be pulled again" {
  set_time_limit(2m)
  var shop = wet_run()
  first_marks = copy shop.job.sheet.marks
  shop.pull_all()
  finish(edit shop)
  expect shop.job.seconds() == 4 * 60 + 19 and shop.job.sheet.marks == first_marks

  run_seconds(edit shop, 11)
  shop.pull_all()
  expect counts(shop) == (19_596, 0, 9408)
  finish(edit shop)
  run_seconds(edit shop, 12)
  expect shop.carried() == 0
  run_seconds(edit shop, 2)
  expect shop.gallery[0].marks == first_marks
}

test "a patch is pulled by itself, and is reprinted before one that's pulled later" {
  set_time_limit(2m)
  var shop = wet_run()
  (sent, marks) = (copy shop.job.ledger.cells, copy shop.job.sheet.marks)
  run_seconds(edit shop, 1)
  shop.pull_patch(80 * 135 + 67)
  expect counts(shop) == (24_300, 4704, 0) and shop.admired == 60

  shop.pull_patch(50 * 135 + 50)
  first = sent.filter(cell => shop.job.sheet.marks[cell] == blank)
  expect first.size == 201 and shop.can_pull_at(61 * 135 + 34)

  shop.pull_patch(158 * 135 + 3)
  second = sent.filter(cell => shop.job.sheet.marks[cell] == blank and not first.has(cell))
  expect second.size == 2677 and counts(shop) == (21_422, 1826, 2878)

  finish(edit shop)
  expect shop.job.ledger.cells[24_300..] == first + second and shop.job.sheet.marks == marks

  // Tiles are pulled in the order in which they passed the gate, which has now changed.
  shop.pull_all()
  expect shop.job.ledger.reprints.into_list()[1826..] == first + second
}

test "a pull in the middle of a poster leaves the tiles on their way, and holds up the rest" {
  set_time_limit(2m)
  var shop = straight_shop(has_dryers: false)
  run_seconds(edit shop, 60)
  expect shop.job.line.released() == 7200 and counts(shop) == (6294, 5773, 0)
  var left_alone = copy shop
  (sent, marks) = (copy shop.job.ledger.cells, copy shop.job.sheet.marks)
  smeared = sent.filter(cell => marks[cell] != blank and marks[cell] != crisp)
  not_landed = sent.filter(cell => marks[cell] == blank)

  for _ in 0..2 { shop.pull_all() }
  expect counts(shop) == (521, 0, 5773) and not_landed.size == 906
  expect shop.tiles_per_second() == left_alone.tiles_per_second()

  while shop.job.line.released() <= 7200 + 5773 {
    shop.tick()
    left_alone.tick()
    expect 110 < shop.tiles_per_second() < 130
    expect not_landed.all(cell => shop.job.sheet.marks[cell] == left_alone.job.sheet.marks[cell])
  }

  expect shop.job.ledger.cells[7200..][..5774] == smeared + [left_alone.job.ledger.cells[7200]]
}

test "a poster can be pulled from until it's carried off" {
  set_time_limit(2m)
  var shop = wet_run()
  run_ticks(edit shop, 714)
  var in_time = copy shop
  in_time.pull_all()
  expect counts(in_time) == (19_596, 0, 4704) and in_time.job.seconds() == 3 * 60 + 31

  run_ticks(edit shop, 12)
  expect not shop.can_pull() and not shop.can_pull_at(50 * 135 + 50)
  shop.pull_all()
  shop.pull_patch(50 * 135 + 50)
  run_ticks(edit shop, 114)
  expect shop.gallery[0].marks.count(mark => mark != crisp) == 4704
}

test "no ink is said to be smearing just because a finished poster has been pulled from" {
  set_time_limit(2m)
  var shop = straight_shop(has_dryers: false), was_smearing = false
  while not shop.job.is_done() {
    was_smearing = is_any_ink_smearing(shop)
    shop.tick()
  }

  shop.pull_all()
  expect was_smearing and not is_any_ink_smearing(shop)
}
