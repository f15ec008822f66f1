// Rings that are drawn over the shop, to point things out.
import gpu
import graphics { RenderPass }
import shading { Quad, Rgb, Vec2, black, transparent, white }
import ../shop/handles { Handle }
import ../shop/plan
import ../shop/shop { Shop }
import ./lens { Lens, coat }

data Ring { center: Vec2, radius: F32, color: Rgb }

// Over a belt, the ring shows where a tap would put a dryer.
pub fn draw_handle(edit pass: RenderPass, handle: Handle, shop: Shop, lens: Lens) {
  center = handle.center(shop) else return
  radius = if handle is :roller(_, _) | :rack_grip { 3.2 } else { plan.dryer_radius + 1.3 }
  draw_rings(edit pass, [Ring { center, radius, color: white }], lens)
}

// A dark edge keeps a ring clear of whatever is under it.
fn draw_rings(edit pass: RenderPass, rings: [Ring], lens: Lens) {
  pass.draw_quads(
    gpu.Buffer.of(rings),
    :premultiplied,
    ring => Quad.square(ring.center, ring.radius + lens.pixel * 5 + 0.5),
    (pixel, ring) => {
      edge = (pixel.position_2d() - ring.center).length() - ring.radius
      width = min(0.4, lens.pixel * 4)
      var paint = transparent
      coat(edit paint, black, lens.line(edge, width * 2.2) * 0.7)
      coat(edit paint, ring.color, lens.line(edge, width))
      paint
    },
  )
}
