// The press. A full set of pieces is lifted from its bay, passes under four cylinders, and comes
// out as a tile, which flies to its place on the poster.
import graphics { RenderPass, Texture }
import math { pi }
import shading {
  Quad, Rgba, Vec2, abs, direction, mix, random, sin, smoothstep, sqrt, srgb, step, vec2, vec4,
  white,
}
import ../art/separation
import ../art/shapes { Curve }
import ../rules/pieces { Ink }
import ../shop/job { Flight, Job, flight_ticks }
import ../shop/plan
import ../shop/tiling { tile_size }
import ./chips { Chip }
import ./lens { Lens, box, coat, draw_one, lit, shadow }
import ./rack

const half_bed = vec2(14, 6.2)
const cylinder_radius: F32 = 1.45

// A flight reaches the bed, and leaves it, at these shares of its time.
const on_bed: F32 = 0.24
const off_bed: F32 = 0.64

// How far the cylinder for an ink is from the middle of the press.
fn cylinder_x(ink: Ink) -> F32 { (F32(Int(ink)) - 1.5) * 5.6 }

pub fn draw(edit pass: RenderPass, job: Job, picture: Texture, lens: Lens) {
  quad = Quad.square(plan.press, half_bed.x + 5)
  var moving = List<Chip>()
  for flight in job.flights { add_chips(edit moving, flight, job, lens) }

  draw_one(edit pass, quad, point => bed_at(point - plan.press, lens))
  chips.draw(edit pass, moving, picture, lens)
  draw_one(edit pass, quad, point => cylinders_at(point - plan.press, lens))
}

fn share_flown(flight: Flight, job: Job) -> F32 {
  F32(job.line.now - flight.left_at) / F32(flight_ticks)
}

pub fn place_of(flight: Flight, job: Job, lens: Lens) -> Vec2 {
  share = share_flown(flight, job)
  lane = (random(flight.tile) * 2 - 1) * (half_bed.y - 1.4)
  (entry, exit) = (plan.press + vec2(-half_bed.x, lane), plan.press + vec2(half_bed.x, lane))
  if share < on_bed {
    :printed(bay, _) = job.line.press.tiles[flight.tile] else panic("only a printed tile flies")
    t = share / on_bed
    return Curve { from: plan.bay_center(bay), via: entry + vec2(-9, 3), to: entry }.at(
      mix(t * t, t, t)
    )
  }

  if share < off_bed {
    return entry.mix(exit, (share - on_bed) / (off_bed - on_bed))
  }

  t = (share - off_bed) / (1 - off_bed)
  home = lens.poster.top_left + tiling.center_of(job.ledger.cells[flight.tile])
  Curve { from: exit, via: exit + vec2(14, lane * 2 - 3), to: home }.at(
    mix(t, smoothstep(0, 1, t), t)
  )
}

fn add_chips(edit moving: List<Chip>, flight: Flight, job: Job, lens: Lens) {
  (cell, share) = (job.ledger.cells[flight.tile], share_flown(flight, job))
  at = place_of(flight, job, lens)
  x = at.x - plan.press.x
  if share >= off_bed {
    // In the air a tile tumbles, and grows as it rises toward the viewer.
    t = (share - off_bed) / (1 - off_bed)
    facing = direction(smoothstep(0, 1, t) * 2 * pi * (F32(cell % 2) * 2 - 1))
    moving.push(Chip { at, facing, size: mix(1.1, tile_size, t) + sin(t * pi) * 0.6, cell })
  } else if share >= on_bed and x >= cylinder_x(:cyan) {
    plates = vec4(
      1,
      step(cylinder_x(:magenta), x),
      step(cylinder_x(:yellow), x),
      step(cylinder_x(:black), x),
    )
    moving.push(Chip { at, size: 1.1, cell, plates })
  } else {
    for ink in Ink.all {
      moving.push(Chip { at: at + plan.shelf_offset(ink), size: rack.shelved_size, cell, ink })
    }
  }
}

fn bed_at(point: Vec2, lens: Lens) -> Rgba {
  var paint = shadow(box(lit(point), half_bed + vec2(0, 2.4), 1.5))
  coat(edit paint, srgb(0x2c6c64), lens.inside(box(point, half_bed + vec2(0, 2.4), 1.5)))
  coat(edit paint, srgb(0xc8a458), lens.line(box(point, half_bed + vec2(-0.7, 1.7), 1), 0.16))
  ribs = 1 + sin(point.x * 3 - lens.time * 60) * 0.08
  coat(edit paint, srgb(0x303844) * ribs, lens.inside(box(point, half_bed + vec2(0.6, 0), 0.4)))
  paint
}

fn cylinders_at(point: Vec2, lens: Lens) -> Rgba {
  ink = Ink.all[(point.x / 5.6 + 2).to_int_clamped(0, 3)]
  local = point - vec2(cylinder_x(ink), 0)
  barrel = box(local, vec2(cylinder_radius, half_bed.y + 0.3), 0.4)
  var paint = shadow(barrel + 0.5)

  // `around` is the angle round the cylinder, along which its ink has a turning sheen.
  side = (local.x / cylinder_radius).clamp(-0.99, 0.99)
  around = side.asin()
  sheen = 0.86 + sin(around * 4 + lens.time * 9) * 0.14
  color = separation.color_of(ink) * (sqrt(1 - side * side) * sheen)
    + white * (smoothstep(0.3, 0, abs(side + 0.35)) * 0.3)
  coat(edit paint, srgb(0xc8a458), lens.inside(box(local, vec2(0.6, half_bed.y + 1.7), 0.4)))
  coat(edit paint, color, lens.inside(barrel))
  paint
}
