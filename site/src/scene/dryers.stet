// A dryer is a hot plate under a belt, with a ring over it that keeps the whirling pieces in.
import gpu
import graphics { RenderPass }
import shading { Quad, Rgb, Rgba, Vec2, cos, exp, saturate, sin, smoothstep, srgb, transparent }
import ../shop/plan { dryer_radius }
import ../shop/shop { Shop }
import ./belts
import ./chips { Chip }
import ./lens { Lens, coat, lit, shadow, shine }

const ember = srgb(0xff4c0c)
const flame = srgb(0xffa830)

// `heat` runs from 0 in an empty dryer to 1 in a busy one.
pub data Dryer { center: Vec2, color: Rgb, heat: F32 }

// `drying` has the pieces that are in any of them.
pub fn all(shop: Shop, drying: [Chip]) -> List<Dryer> {
  var dryers = List<Dryer>()
  for belt in shop.belts {
    for place in belt.dryers {
      center = belt.spot_at(place).at
      load =
        drying.count(chip => chip.ink == belt.ink and (chip.at - center).length() < dryer_radius)
      dryers.push(Dryer { center, color: belts.accent(belt.ink), heat: saturate(F32(load) / 70) })
    }
  }

  dryers
}

pub fn draw_plates(edit pass: RenderPass, dryers: [Dryer], lens: Lens) {
  pass.draw_quads(
    gpu.Buffer.of(dryers),
    :premultiplied,
    dryer => dryer.quad(),
    (pixel, dryer) => dryer.plate_at(pixel.position_2d() - dryer.center, lens),
  )
}

pub fn draw_rings(edit pass: RenderPass, dryers: [Dryer], lens: Lens) {
  pass.draw_quads(
    gpu.Buffer.of(dryers),
    :premultiplied,
    dryer => dryer.quad(),
    (pixel, dryer) => dryer.ring_at(pixel.position_2d() - dryer.center, lens),
  )
}

fn Dryer.quad(self) -> Quad { Quad.square(@center, dryer_radius * 2) }

fn Dryer.plate_at(self, point: Vec2, lens: Lens) -> Rgba {
  edge = point.length() - dryer_radius
  var paint = shadow(lit(point).length() - dryer_radius)
  shine(
    edit paint,
    ember * (exp(-max(edge, 0) * 0.7) * smoothstep(dryer_radius, 2, edge) * (0.15 + @heat * 0.5)),
  )
  coil =
    smoothstep(-0.2, 0.7, sin(point.length() * 5 - point.y.atan2(point.x) * 3 + lens.time * 12))
  coat(edit paint, srgb(0x500c04).mix(ember.mix(flame, 0.2 + @heat * 0.5), coil), lens.inside(edge))
  paint
}

fn Dryer.ring_at(self, point: Vec2, lens: Lens) -> Rgba {
  edge = point.length() - dryer_radius
  vents = smoothstep(0.2, 0.6, cos(point.y.atan2(point.x) * 24)) * lens.line(edge, 0.4)
  var paint = transparent
  coat(edit paint, srgb(0x242c38).mix(flame, vents), lens.line(edge, 1))
  coat(edit paint, @color, lens.line(edge - 0.6, 0.3))
  paint
}
