// The start of the line. Tiles that have been cut out queue at the gate, and a prism divides those
// that it lets through.
import graphics { RenderPass, Texture }
import shading {
  Quad, Rgba, Vec2, abs, exp, mix, saturate, sin, smoothstep, srgb, transparent, vec2, white,
}
import ../rules/pieces { Ink }
import ../shop/job { Job, lanes }
import ../shop/plan { Area }
import ./belts
import ./chips { Chip, piece_size }
import ./journey
import ./lens { Lens, box, coat, distance_to, draw_one, lit, shadow, shine }

// This many tiles are cut ahead of the gate.
pub const queue_length = 12 * lanes

const chute = Area { top_left: vec2(plan.gate.x - 3, 34), size: vec2(6, plan.prism.y - 34) }
const surroundings = Area { top_left: vec2(0, 30), size: vec2(31, 48) }
pub const lamp = plan.gate + vec2(-6, 0)

const go = srgb(0x38f048)
const stop = srgb(0xff3020)

// What lies under the moving tiles.
pub fn draw_chute(edit pass: RenderPass, job: Job, picture: Texture, lens: Lens) {
  draw_one(edit pass, surroundings.quad(), point => chute_at(point, lens))

  first = job.line.released()
  var queue = List<Chip>()
  for k in 0..queue_length {
    cell = job.ledger.queued(k) else break
    at = plan.gate + vec2(journey.lane_offset(first + k), -1.5 - F32(k / lanes) * 0.92)
    queue.push(Chip { at, size: piece_size, cell })
  }

  chips.draw(edit pass, queue, picture, lens)
}

fn chute_at(point: Vec2, lens: Lens) -> Rgba {
  var paint = shadow(distance_to(chute, lit(point), 2.5))
  coat(edit paint, srgb(0x56687a), lens.inside(distance_to(chute.grown(0.4), point, 1)))
  coat(edit paint, srgb(0x101820), lens.inside(distance_to(chute, point, 0.8)))

  // Each ink's beam widens from the prism to its belt.
  t = saturate((point.x - plan.prism.x) / (plan.belt_start(:cyan).x - plan.prism.x))
  for k in 0..4 {
    middle = mix(plan.prism.y, plan.belt_start(Ink.all[k]).y, 1 - (1 - t) * (1 - t))
    beam = smoothstep(0.5, -0.9, abs(point.y - middle) - mix(0.5, 3.1, t)) * smoothstep(0, 0.1, t)
    shine(
      edit paint,
      belts.accent(Ink.all[k]) * (beam * mix(0.4, 0.14, t) * lens.inside(point.x - 29.5)),
    )
  }

  paint
}

// What stands over them. `opening` runs from 0 when the gate is shut to 1 when it's wide open.
pub fn draw_gate(edit pass: RenderPass, opening: F32, lens: Lens) {
  draw_one(edit pass, Quad.square(plan.gate, 13), point => gate_at(point, opening, lens))
  draw_one(edit pass, Quad.square(plan.prism, 8), point => prism_at(point - plan.prism, lens))
}

fn gate_at(point: Vec2, opening: F32, lens: Lens) -> Rgba {
  local = point - plan.gate
  from_middle = vec2(abs(local.x), local.y)
  posts = box(from_middle - vec2(5.8, 0), vec2(2.5, 2.1), 0.8)
  var paint = shadow(posts + 0.3)

  // Two striped bars slide out of the posts to meet.
  bars = box(from_middle - vec2(1.7 + opening * 3, 0), vec2(1.7, 0.65), 0.2)
  stripes = smoothstep(-0.3, 0.3, sin((from_middle.x - opening * 3 + local.y) * 4))
  coat(edit paint, stop.mix(white, stripes), lens.inside(bars))
  coat(edit paint, srgb(0x2c6c64), lens.inside(posts))
  coat(edit paint, srgb(0xc8a458), lens.line(posts + 0.45, 0.16))

  light = if opening > 0.5 { go } else { stop }
  from_lamp = (from_middle - vec2(abs(lamp.x - plan.gate.x), 0)).length()
  coat(edit paint, light, lens.inside(from_lamp - 1.1))
  shine(edit paint, light * (exp(-from_lamp * 0.9) * 0.7 * smoothstep(6, 3, from_lamp)))
  paint
}

// A triangle of glass, which points up the chute.
fn prism_at(point: Vec2, lens: Lens) -> Rgba {
  edge = max(abs(point.x) * 0.866 - point.y * 0.5, point.y) - 2.3
  var paint = transparent
  coat(edit paint, srgb(0x9cc8e0).mix(white, saturate(-point.x * 0.2)), lens.inside(edge) * 0.5)
  coat(edit paint, white, lens.line(edge, 0.28))
  shine(edit paint, white * (exp(-point.length() * 1.1) * 0.8 * smoothstep(7, 4, point.length())))
  paint
}
