// Draws the shop's parrot, and its perch.
import gpu
import graphics { RenderPass }
import shading { black, direction, mix, srgb, vec2 }
import ../art/shapes { Curve, Shape, leaf }
import ../shop/figure
import ../shop/parrot { Parrot }
import ../shop/plan
import ./lens { Lens }

pub fn draw(edit pass: RenderPass, parrot: Parrot, lens: Lens) {
  placed = gpu.Buffer.of(figure.of(parrot, lens.time))

  // Its shadow falls farther away as it rises.
  fall = vec2(0.6, 1) * (0.8 + parrot.spread * 6)

  pass.draw_quads(
    placed,
    :alpha,
    shape => shape.moved(vec2(1, 0), fall).quad(),
    (pixel, shape) => black.with_alpha(
      shape.color_at(pixel.position_2d() - fall, 0.3).a * mix(0.6, 0.2, parrot.spread)
    ),
  )
  shapes.draw(edit pass, placed, lens.pixel)
}

pub fn draw_perch(edit pass: RenderPass, lens: Lens) {
  shapes.draw(edit pass, gpu.Buffer.of(perch()), lens.pixel)
}

// A leafy branch, which lies on the floor.
fn perch() -> List<Shape> {
  bough = Curve {
    from: plan.perch + vec2(-5, 5),
    via: plan.perch + vec2(0, 1),
    to: plan.perch + vec2(8, -3.5),
  }

  leaves = List.filled_by(7, k => {
    (t, side) = (0.15 + F32(k) * 0.14, F32(k % 2) * 2 - 1)
    tip = bough.at(t) + bough.heading(t).rotate(direction(side * 0.9)) * 5
    leaf(bough.at(t), tip, 1, srgb(0x14784c), srgb(0x78c840))
  })

  leaves + bough.stroke(0.9, 0.45, srgb(0xa87444))
}
