// Ready-made ways to lay all four belts.
import shading { Vec2, random, vec2 }
import ../rules/pieces { Ink }
import ./plan

pub table Layout | label: Str {
  winding        | "Winding"
  straight       | "Straight"
  tangled        | "Tangled"
}

// Where one belt's knobs go. Each `seed` gives another tangle.
pub fn Layout.knobs(self, ink: Ink, seed: Int = 0) -> [Vec2; 3] {
  (start, finish) = (plan.belt_start(ink), plan.belt_finish(ink))
  match self {
    :winding => winding(ink)
    :straight => [start.mix(finish, 0.25), start.mix(finish, 0.5), start.mix(finish, 0.75)]
    :tangled => {
      (knobs, first) = (tangle(seed), Int(ink) * 3)
      [knobs[first], knobs[first + 1], knobs[first + 2]]
    }
  }
}

table winding(ink: Ink) -> [Vec2; 3] {
  :cyan    => [vec2(41, 17), vec2(66, 25), vec2(90, 14)]
  :magenta => [vec2(50, 39), vec2(69, 68), vec2(86, 42)]
  :yellow  => [vec2(49, 70), vec2(69, 44), vec2(89, 66)]
  :black   => [vec2(41, 102), vec2(66, 85), vec2(93, 103)]
}

const knob_gap: F32 = 6

// The knobs of all four belts. Each belt swings from one half of the yard to the other, so its
// bends are never too tight.
fn tangle(seed: Int) -> List<Vec2> {
  var knobs = List<Vec2>()
  for ink in Ink.all {
    own_seed = seed *% 64 +% Int(ink) * 16
    starts_high = random(own_seed) < 0.5
    for k in 0..3 {
      is_high = starts_high == (k != 1)
      knobs.push(clear_of(knobs, own_seed +% (1 + k * 2), F32(k) * 0.25, is_high))
    }
  }

  knobs
}

// At most seven other knobs are in this half of the yard, so a third of the places are free.
fn clear_of(knobs: [Vec2], seed: Int, left: F32, is_high: Bool) -> Vec2 {
  var tries = 0
  loop {
    place = anywhere(seed +% tries *% 1_000_003, left, is_high)
    if knobs.all(knob => (knob - place).length() >= knob_gap) { return place }
    tries += 1
  }
}

fn anywhere(seed: Int, left: F32, is_high: Bool) -> Vec2 {
  down = random(seed +% 1) * 0.36 + (if is_high { 0.02 } else { 0.62 })
  plan.yard.top_left + plan.yard.size * vec2(left + random(seed) * 0.5, down)
}
