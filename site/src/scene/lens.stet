// What every shader knows about the frame, and the strokes that most of them draw with.
import gpu
import graphics { RenderPass }
import shading { Camera2d, Quad, Rgb, Rgba, Vec2, abs, black, smoothstep, transparent, vec2 }
import ../art/separation { Inks }
import ../shop/plan { Area }

// `pixel` is the width of one, in the floor's units. `plates` has 1 for each ink that the posters
// show, and 0 for the others. `time` is the shop's, in seconds.
pub data Lens { camera: Camera2d, pixel: F32, plates: Inks, time: F32, poster: Area }

// How much of a pixel is covered by a shape whose edge is this far away. Inside, that's negative.
pub fn Lens.inside(self, distance: F32) -> F32 { smoothstep(@pixel * 0.7, @pixel * -0.7, distance) }

// The same for a line of this width. One that's thinner than a pixel gets fainter instead.
pub fn Lens.line(self, distance: F32, width: F32) -> F32 {
  drawn = max(width, @pixel)
  @inside(abs(distance) - drawn / 2) * width / drawn
}

// The distance to a box with round corners, from a point that's measured from its center.
pub fn box(point: Vec2, half_size: Vec2, corner: F32) -> F32 {
  beyond = point.abs() - half_size + corner
  beyond.max(Vec2.zero()).length() + min(max(beyond.x, beyond.y), 0) - corner
}

pub fn distance_to(area: Area, point: Vec2, corner: F32 = 0) -> F32 {
  box(point - area.center(), area.size / 2, corner)
}

// Shaders build up their color in coats, which are premultiplied by their alpha.
pub fn coat(edit paint: Rgba, color: Rgb, cover: F32) { paint = paint.mix(color.opaque(), cover) }

// Adds light without hiding anything.
pub fn shine(edit paint: Rgba, light: Rgb) { paint += light.with_alpha(0) }

// The light comes from the top left, so give this the distance from a point that's moved by `lit`.
pub fn shadow(distance: F32) -> Rgba {
  transparent.mix(black.opaque(), smoothstep(1.6, -0.8, distance) * 0.7)
}

pub fn lit(point: Vec2) -> Vec2 { point - vec2(0.5, 0.9) }

// Draws one thing, which has to fit in the quad.
pub fn draw_one(edit pass: RenderPass, quad: Quad, paint: pure fn(Vec2) -> Rgba) {
  pass.draw_quads(
    gpu.Buffer.of([quad]),
    :premultiplied,
    place => place,
    (pixel, _) => paint(pixel.position_2d()),
  )
}
