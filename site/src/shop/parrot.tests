import ../tests/helpers/shops { laid_shop }
import ./layouts { Layout }

test "the parrot visits each belt for eight seconds, and goes home between" (
  layout: Layout,
  seed: u8,
) {
  belts = laid_shop(layout, seed: seed).belts
  var parrot = Parrot(), ticks_sat = [0; 4]
  for _ in 0..300 * ticks_per_second {
    parrot.tick(belts)
    if parrot.burdened() is some(ink) {
      ticks_sat[Int(ink)] += 1
      belt = belts[Int(ink)]
      expect (belt.spot_at(belt.place_nearest(parrot.at)).at - parrot.at).length() < 2.5
    }

    if parrot.outings == 4 and parrot.seat == :perch and not parrot.is_flying { break }
  }

  expect ticks_sat == [8 * ticks_per_second; 4]
  expect (parrot.at - plan.perch).length() < 1
}

test "the parrot leaves a belt when it's shooed, and stays on its perch when it's told to" {
  belts = laid_shop(:winding).belts
  var parrot = Parrot()
  while parrot.burdened() is none { parrot.tick(belts) }
  parrot.set_loose(false)
  for _ in 0..200 * ticks_per_second {
    expect parrot.burdened() is none
    parrot.tick(belts)
  }

  expect (parrot.at - plan.perch).length() < 0.01
}
