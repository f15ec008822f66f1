// Ready-made ways to lay all four belts.
import shading { Vec2, random, vec2 }
import ../rules/pieces { Ink }
import ./plan

pub table Layout | label: Str {
  winding        | "Winding"
  straight       | "Straight"
  tangled        | "Tangled"
}

// Where one belt's rollers go. Each `seed` gives another tangle.
pub fn Layout.rollers(self, ink: Ink, seed: Int = 0) -> [Vec2; 3] {
  (start, finish) = (plan.belt_start(ink), plan.belt_finish(ink))
  match self {
    :winding => winding(ink)
    :straight => [start.mix(finish, 0.25), start.mix(finish, 0.5), start.mix(finish, 0.75)]
    :tangled => tangled(seed *% 64 +% Int(ink) * 16)
  }
}

table winding(ink: Ink) -> [Vec2; 3] {
  :cyan    => [vec2(41, 17), vec2(66, 25), vec2(90, 14)]
  :magenta => [vec2(50, 39), vec2(69, 68), vec2(86, 42)]
  :yellow  => [vec2(49, 70), vec2(69, 44), vec2(89, 66)]
  :black   => [vec2(41, 102), vec2(66, 85), vec2(93, 103)]
}

// The belt swings from one half of the yard to the other, so its bends are never too tight.
fn tangled(seed: Int) -> [Vec2; 3] {
  is_high = random(seed) < 0.5
  [
    anywhere(seed +% 1, 0, is_high),
    anywhere(seed +% 3, 0.25, not is_high),
    anywhere(seed +% 5, 0.5, is_high),
  ]
}

fn anywhere(seed: Int, left: F32, is_high: Bool) -> Vec2 {
  down = random(seed +% 1) * 0.36 + (if is_high { 0.02 } else { 0.62 })
  plan.yard.top_left + plan.yard.size * vec2(left + random(seed) * 0.5, down)
}
