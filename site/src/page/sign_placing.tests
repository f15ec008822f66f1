import extra/gestures { Motion }
import ../rules/press { RackSize }
import ../tests/helpers/shops { land_parrot, remove_dryers }

// Letters may be smaller than the style sheet's, or half as large again.
type LetterWidth = Int where 4 <= it <= 8

fn measure(kind: Kind, text: Str, letter: LetterWidth) -> (Int, Int) {
  match kind {
    :gate => (letter * 5, letter * 5)
    :parrot => (letter * text.size + 18, letter * 2 + 10)
    :bin => (letter * text.size + 8, letter * 2 + 2)
    else => (letter * text.size, letter * 2 + 2)
  }
}

test "in any canvas, wherever the parrot lands, its sign stays, with the gate's and the rack's" (
  wider: u8,
  taller: u8,
  knobs: [(u8, u8); 3],
  letter: LetterWidth,
) {
  var shop = Shop()
  for k, (x, y) in knobs { shop.belt(:magenta).move_knob(k, vec2(F32(x), F32(y))) }
  land_parrot(edit shop)

  (width, height) = (320 + Int(wider) * 6, 126 + Int(taller) * 4)
  viewpoint = Viewpoint { width: F64(width), height: F64(height) }
  placed = arrange(shop, viewpoint, (kind, text) => measure(kind, text, letter))
  for kind in [Kind.gate, :rack, :parrot] { expect placed.count(sign => sign.kind == kind) == 1 }
  for sign in placed {
    expect 0 <= sign.rect.left and sign.rect.right <= width
    expect 0 <= sign.rect.top and sign.rect.bottom <= height
  }
}

fn expect_four_stay(width: Int, height: Int, letter: LetterWidth, rack_size: RackSize) {
  var shop = Shop()
  remove_dryers(edit shop)
  while shop.job.sheet.smeared < 1000 { shop.tick() }
  shop.pull_all()
  shop.resize_rack(rack_size)
  land_parrot(edit shop)

  // The parrot stays on its belt as that's dragged all over the yard.
  for spot in 0..100 {
    to = plan.yard.top_left + plan.yard.size * vec2(F32(spot % 10), F32(spot / 10)) / 9
    for k in 0..3 { shop.belt(:magenta).move_knob(k, to) }
    for _ in 0..4 { shop.parrot.tick(shop.belts) }
    viewpoint = Viewpoint { width: F64(width), height: F64(height) }
    placed = arrange(shop, viewpoint, (kind, text) => measure(kind, text, letter))
    expect placed.map(sign => sign.kind).filter(kind => kind.must_stay)
      == [Kind.gate, :rack, :bin, :parrot]
  }
}

test "in any canvas, once there's a spoil, the bin's sign stays with the other three that must" (
  wider: u8,
  taller: u8,
  letter: LetterWidth,
  rack_size: RackSize,
) {
  set_time_limit(5m)
  expect_four_stay(320 + Int(wider) * 6, 126 + Int(taller) * 4, letter, rack_size)
}

test "the four signs that must stay do so in the smallest canvas, with the largest letters" {
  expect_four_stay(320, 126, 8, each(20, 1000))
}

test "close up, a sign goes off the canvas with the thing that it names" {
  var viewpoint = Viewpoint {}
  viewpoint.follow(Motion { x: 1200.0, y: 320.0, scale: 4.0 })
  placed = arrange(Shop(), viewpoint, (kind, text) => measure(kind, text, 6))
  expect placed.size == 6 and placed.all(sign => sign.rect.right < 0)
}
