// The shape of the shop's parrot, seen from above, which is both drawn and clicked. It's built
// facing right, and then turned to its heading.
import shading { cos, direction, mix, noise, sin, srgb, vec2 }
import ../art/plumage { Species }
import ../art/shapes { Shape, disc, feather, leaf, limb }
import ./parrot { Parrot }

const colors = Species.scarlet.plumage()
const soot = srgb(0x1c1820)

// `time` is the shop's, in seconds.
pub fn of(parrot: Parrot, time: F32) -> List<Shape> {
  var body = tail(parrot.spread) + trunk()
  for side in [F32(-1), F32(1)] { body += wing(side, parrot.spread, time * 13) }
  body += head((noise(vec2(time * 0.9, 0)) - 0.5) * 1.8 * (1 - parrot.spread))

  // It looks larger as it rises.
  turn = direction(parrot.heading) * (1.3 + parrot.spread * 0.2)
  body.map(shape => shape.moved(turn, parrot.at))
}

fn tail(spread: F32) -> List<Shape> {
  [2, -2, 1, -1, 0].map(rank => {
    side = F32(rank)
    color = if rank.abs() == 2 { colors.flights } else { colors.tail }
    tip = vec2(-2, 0) - direction(side * mix(0.06, 0.17, spread)) * (11 - side.abs() * 2)
    leaf(vec2(-2, 0), tip, 0.75, color, color)
  })
}

fn trunk() -> List<Shape> { [limb(vec2(1.6, 0), vec2(-2.6, 0), 1.9, 1.1, colors.back)] }

// The feathers fan out along an arm, which swings back against the body as the wing folds. A wing
// that's raised or lowered looks shorter from above.
fn wing(side: F32, spread: F32, stroke: F32) -> List<Shape> {
  squash = vec2(1, side * mix(1, 0.72 + cos(stroke) * 0.28, spread))
  arm = direction(mix(2.95, 1.3 + sin(stroke) * 0.16, spread)) * mix(2.4, 7.4, spread)
  var shapes = List<Shape>()
  for row, color in [colors.flights, colors.coverts, colors.back] {
    for k in reverse 0..9 {
      t = F32(k) / 8
      root = vec2(1.7, mix(1.35, 0.8, spread)) + arm * t
      length = mix(4.8, 6.6, t * t * spread) * (1 - F32(row) * 0.3)
      tip = root + direction(mix(3.2, mix(3.05, 1.65, t * t), spread)) * length
      shapes.push(feather(root * squash, tip * squash, 0.68, color * 0.85, color * 1.15))
    }
  }

  shapes
}

// `glance` is how far the head is turned.
fn head(glance: F32) -> List<Shape> {
  var shapes: List<Shape> = [limb(vec2(1.6, 0), vec2(3.2, 0), 0.95, 0.2, colors.beak)]
  shapes.push(disc(vec2(0.4, 0), 1.65, colors.back))
  for side in [F32(-1), F32(1)] {
    shapes += [
      limb(vec2(0.7, side * 1.1), vec2(1.5, side * 0.7), 0.55, 0.4, colors.face),
      disc(vec2(0.8, side * 1.22), 0.25, soot),
    ]
  }

  shapes.push(limb(vec2(-0.2, 0), vec2(1.3, 0), 1.05, 0.55, colors.crown))
  shapes.map(shape => shape.moved(direction(glance), vec2(3, 0)))
}
