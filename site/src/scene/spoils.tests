import shading { Camera2d, vec4 }
import ../page/viewpoint { Viewpoint }
import ../shop/plan { Area }
import ../tests/helpers/shops { remove_dryers }

fn are_apart(a: Area, b: Area) -> Bool {
  gap = (a.center() - b.center()).abs() - (a.size + b.size) / 2
  max(gap.x, gap.y) > 0
}

// bird.tests keeps it clear of the perch.
test "the bin stands clear of the largest rack, and of the poster in a wide or a tall window" {
  expect are_apart(plan.bin, plan.rack(1000).grown(1)) and are_apart(plan.bin, plan.yard.grown(2))
  for height in [300.0, 3000.0] {
    expect are_apart(plan.bin, Viewpoint { height }.poster().grown(3.6))
  }
}

test "a pulled tile flies from its own cell into the bin, and is then gone" (cell: Cell) {
  poster = Viewpoint {}.poster()
  camera = Camera2d { top_left: Vec2.zero(), size: vec2(230, 114) }
  lens = Lens { camera, pixel: 0.2, plates: vec4(1, 1, 1, 1), time: 0, poster }
  (first, last) = (tossed(cell, 0, 0.5, lens), tossed(cell, 1.6, 0.5, lens))
  expect (first.at - poster.top_left - tiling.center_of(cell)).length() < 0.01 and first.size > 0
  expect plan.bin.nearest(last.at) == last.at and last.size == 0
}

test "the heap shows a single tile once that's down, and grows with each large pull" {
  set_time_limit(2m)
  var shop = Shop()
  remove_dryers(edit shop)
  while not shop.can_pull() { shop.tick() }
  shop.pull_all()
  expect heap(shop).is_empty()
  shop.settle(2)
  expect heap(shop).size == shop.job.ledger.bin.size and shop.tosses.is_empty()

  while shop.job.ledger.bin.size < 24_300 {
    before = heap(shop).size
    while shop.job.sheet.smeared < 2000 { shop.tick() }
    shop.pull_all()
    shop.settle(2)
    expect before + 10 < heap(shop).size < most_scraps
  }

  expect heap(shop).all(scrap => plan.bin.grown(-1).nearest(scrap.at) == scrap.at)
}
