// The belts, and the pieces that they carry.
import gpu
import graphics { RenderPass, Texture }
import shading { Rgb, Rgba, Vec2, abs, black, fract, round, smoothstep, srgb, vec2 }
import ../art/separation
import ../rules/pieces { Ink }
import ../rules/trip { belt_end }
import ../shop/belt { Belt }
import ../shop/plan { belt_width }
import ../shop/route { segments }
import ../shop/shop { Shop }
import ./chips { Chip }
import ./journey
import ./lens { Lens, coat }

// A belt is drawn a stretch at a time, each with its pieces, so that it hides those that pass
// beneath it even where it crosses itself.
const stretches = 4
const shadow_width: F32 = 1.5

// The pieces that are on their way, in the order in which they're drawn.
pub data Cargo {
  stretches: List<List<Chip>>,
  in_dryers: List<Chip> = [],
  in_the_air: List<Chip> = [],
}

pub fn Cargo.of(shop: Shop) -> Cargo {
  var cargo = Cargo { stretches: List.filled(4 * stretches, List<Chip>()) }
  for piece, trip in shop.job.line.riding {
    // Until the prism, one piece stands for its whole tile.
    if not journey.is_divided(trip) and piece.ink != :cyan { continue }
    chip = journey.chip_for(piece, trip, shop)
    if trip.turn_left > 0 {
      cargo.in_dryers.push(chip)
    } else if trip.is_on_belt() {
      // A piece joins the next stretch a little early, or that would cut off its front.
      stretch = min((trip.distance + 1000) * stretches / belt_end, stretches - 1)
      cargo.stretches[Int(piece.ink) * stretches + stretch].push(chip)
    } else {
      cargo.in_the_air.push(chip)
    }
  }

  cargo
}

// Black can't be seen on this floor, so its machinery is silver.
pub fn accent(ink: Ink) -> Rgb {
  if ink == :black { srgb(0xe4e8f0) } else { separation.color_of(ink) }
}

pub fn draw(edit pass: RenderPass, shop: Shop, cargo: Cargo, picture: Texture, lens: Lens) {
  for belt in shop.belts {
    for stretch in 0..stretches {
      draw_stretch(edit pass, belt, stretch, lens)
      chips.draw(edit pass, cargo.stretches[Int(belt.ink) * stretches + stretch], picture, lens)
    }
  }
}

data Look { rail: Rgb, surface: Rgb, slats: F32 }

fn draw_stretch(edit pass: RenderPass, belt: Belt, stretch: Int, lens: Lens) {
  count = segments / stretches
  spots = gpu.Buffer.of(belt.route.spots[stretch * count..(stretch + 1) * count + 1])
  start = F32(stretch) / F32(stretches) - F32(belt.traveled) / F32(belt_end)
  rail = accent(belt.ink)
  surface = if belt.ink == :black { srgb(0xa4acb8) } else { srgb(0x1c2028) + rail * 0.035 }
  look = Look { rail, surface, slats: round(belt.route.length / 2.5) }
  pass.draw(
    :triangle_strip,
    2 * spots.size,
    1,
    :premultiplied,
    (corner, _) => {
      spot = spots.items()[corner / 2]
      across = (F32(corner % 2) * 2 - 1) * (belt_width / 2 + shadow_width)
      along = start + F32(corner / 2) / F32(segments)
      (lens.camera.project(spot.at + spot.heading.perpendicular() * across), vec2(along, across))
    },
    (_, point, _) => look.color_at(point, lens),
  )
}

// `point.x` moves with the belt, and gains 1 over its length. `point.y` is 0 along its middle.
fn Look.color_at(self, point: Vec2, lens: Lens) -> Rgba {
  outside = abs(point.y) - belt_width / 2
  var paint = black.with_alpha(smoothstep(shadow_width, -0.4, outside) * 0.75)
  chevron = (fract(point.x * @slats + abs(point.y) * 0.16) - 0.5) * 2.5
  coat(edit paint, @surface * (1 - lens.line(chevron, 0.3) * 0.55), lens.inside(outside))
  coat(edit paint, @rail * 0.85, lens.line(outside + 0.1, 0.3))
  paint
}
