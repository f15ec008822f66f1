// The knobs that steer the belts and resize the rack, and the drums at the belts' ends.
import gpu
import graphics { RenderPass }
import shading { Quad, Rgb, Rgba, Vec2, abs, srgb, vec2, white }
import ../shop/plan { belt_width }
import ../shop/shop { Shop }
import ./belts
import ./lens { Lens, box, coat, lit, shadow }

data Fitting { at: Vec2, heading: Vec2, color: Rgb, has_knob: Bool }

pub fn draw(edit pass: RenderPass, shop: Shop, lens: Lens) {
  var fittings = List<Fitting>()
  for belt in shop.belts {
    color = belts.accent(belt.ink)
    for at in [plan.belt_start(belt.ink), plan.belt_finish(belt.ink)] {
      fittings.push(Fitting { at, heading: vec2(1, 0), color, has_knob: false })
    }

    for at in belt.knobs {
      heading = belt.route.at(belt.route.share_nearest(at)).heading
      fittings.push(Fitting { at, heading, color, has_knob: true })
    }
  }

  at = plan.rack_knob(shop.rack_size)
  fittings.push(Fitting { at, heading: vec2(0, 1), color: srgb(0x5c84d8), has_knob: true })
  pass.draw_quads(
    gpu.Buffer.of(fittings),
    :premultiplied,
    fitting => Quad.square(fitting.at, belt_width),
    (pixel, fitting) => fitting.color_at(pixel.position_2d() - fitting.at, lens),
  )
}

// Each is a bar across the belt, and one that can be dragged has a knob.
fn Fitting.color_at(self, point: Vec2, lens: Lens) -> Rgba {
  local = vec2(point.dot(@heading), @heading.cross(point))
  bar = box(local, vec2(0.5, belt_width / 2 + 0.55), 0.45)
  var paint = shadow(bar + 0.5)
  coat(edit paint, srgb(0xd0d8e4) * (0.95 - abs(local.x) * 1.3), lens.inside(bar))
  if not @has_knob { return paint }

  paint = paint.mix(shading.black.opaque(), shadow(lit(point).length() - 1.6).a)
  coat(edit paint, white, lens.inside(point.length() - 2))
  coat(edit paint, srgb(0x141c24), lens.inside(point.length() - 1.5))
  coat(edit paint, @color, lens.inside(point.length() - 1.1))
  paint
}
