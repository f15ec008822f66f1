// The brush strokes from which the parrots are painted. They work on the GPU and on the CPU alike.
import gpu
import graphics { RenderPass }
import shading { Quad, Rgb, Rgba, Vec2, abs, mix, saturate, smoothstep, sqrt, vec2 }

// A limb is flat and round at both ends, a feather is round at its tip, and a leaf is pointed.
pub type Outline = limb | feather | leaf

// A stroke runs from `from` to `to`, and its middle is pushed to one side by `bend`. Its color
// changes toward the tip.
pub data Shape {
  outline: Outline,
  from: Vec2,
  to: Vec2,
  radius: F32,
  end_radius: F32,
  bend: F32 = 0,
  color: Rgb,
  tip_color: Rgb,
}

pub fn limb(from: Vec2, to: Vec2, radius: F32, end_radius: F32, color: Rgb) -> Shape {
  Shape { outline: :limb, from, to, radius, end_radius, color, tip_color: color }
}

pub fn disc(center: Vec2, radius: F32, color: Rgb) -> Shape {
  limb(center, center + vec2(0.001, 0), radius, radius, color)
}

pub fn feather(
  from: Vec2,
  to: Vec2,
  radius: F32,
  color: Rgb,
  tip_color: Rgb,
  bend: F32 = 0,
) -> Shape {
  Shape { outline: :feather, from, to, radius, end_radius: radius, bend, color, tip_color }
}

pub fn leaf(from: Vec2, to: Vec2, radius: F32, color: Rgb, tip_color: Rgb, bend: F32 = 0) -> Shape {
  Shape { ..feather(from, to, radius, color, tip_color, bend), outline: :leaf }
}

// A curve from `from` to `to` that's pulled toward `via`.
pub data Curve { from: Vec2, via: Vec2, to: Vec2 }

pub fn curve(x0: F32, y0: F32, x1: F32, y1: F32, x2: F32, y2: F32) -> Curve {
  Curve { from: vec2(x0, y0), via: vec2(x1, y1), to: vec2(x2, y2) }
}

pub fn Curve.at(self, t: F32) -> Vec2 { @from.mix(@via, t).mix(@via.mix(@to, t), t) }

pub fn Curve.heading(self, t: F32) -> Vec2 { (@via - @from).mix(@to - @via, t).normalize_or_zero() }

// A line along the curve, whose thickness changes evenly.
pub fn Curve.stroke(self, radius: F32, end_radius: F32, color: Rgb) -> List<Shape> {
  List.filled_by(12, k => {
    (t, next) = (F32(k) / 12, F32(k + 1) / 12)
    limb(@at(t), @at(next), mix(radius, end_radius, t), mix(radius, end_radius, next), color)
  })
}

// Turns and scales the shape about the origin, as `turn` does the x axis, and then shifts it.
pub fn Shape.moved(self, turn: Vec2, shift: Vec2) -> Shape {
  scale = turn.length()
  Shape {
    ..self,
    from: @from.rotate(turn) + shift,
    to: @to.rotate(turn) + shift,
    radius: @radius * scale,
    end_radius: @end_radius * scale,
    bend: @bend * scale,
  }
}

// No part of the shape is farther than this from the line between its ends.
fn Shape.reach(self) -> F32 { max(@radius, @end_radius) + abs(@bend) + 0.3 }

pub fn Shape.quad(self) -> Quad { Quad.stroke(@from, @to, @reach()) }

// A quick test that rules out most points.
pub fn Shape.may_cover(self, point: Vec2) -> Bool {
  min(@from.y, @to.y) - @reach() < point.y < max(@from.y, @to.y) + @reach()
    and min(@from.x, @to.x) - @reach() < point.x < max(@from.x, @to.x) + @reach()
}

// True of every point that's within `slack` of the shape, and of some that are a little farther.
pub fn Shape.is_near(self, point: Vec2, slack: F32) -> Bool {
  span = @to - @from
  t = saturate((point - @from).dot(span) / max(span.length_squared(), 1e-9))
  (point - @from - span * t).length() < @reach() + slack
}

// `blur` is the width over which the edge fades.
pub fn Shape.color_at(self, point: Vec2, blur: F32) -> Rgba {
  span = @to - @from
  along = (point - @from).dot(span) / max(span.length_squared(), 1e-9)
  t = saturate(along)
  if @outline == :limb {
    outside = (point - @from - span * t).length() - mix(@radius, @end_radius, t)
    return @color.mix(@tip_color, t).with_alpha(smoothstep(blur, -blur, outside))
  }

  across = span.normalize_or_zero().cross(point - @from) - @bend * 4 * t * (1 - t)
  inside = @half_width(t) - abs(across) - abs(along - t) * span.length()

  // One side of the shaft is in shade and the rim is darker, as they would be in a woodcut.
  shade = mix(0.7, 1, smoothstep(-blur, blur, across)) * mix(0.35, 1, smoothstep(0.1, 0.32, inside))
  color =
    @color.mix(@tip_color, smoothstep(0.45, 0.95, t)) * mix(1, shade, smoothstep(0.05, 0.4, t))
  color.with_alpha(smoothstep(0, 2 * blur, inside))
}

fn Shape.half_width(self, t: F32) -> F32 {
  if @outline == :leaf { return @radius * sqrt(t) * (1 - t * t) * 1.87 }
  tip = min(0.55, 2.6 * @radius / max((@to - @from).length(), 1e-3))
  rounding = saturate((t - 1 + tip) / tip)
  @radius * mix(0.5, 1, smoothstep(0, 0.45, t)) * sqrt(max(1 - rounding * rounding, 0))
}

// Later shapes cover earlier ones. `pixel_size` is in the shapes' own units.
pub fn draw(edit pass: RenderPass, shapes: gpu.Buffer<Shape>, pixel_size: F32) {
  pass.draw_quads(
    shapes,
    :alpha,
    shape => shape.quad(),
    (pixel, shape) => shape.color_at(pixel.position_2d(), pixel_size * 0.7),
  )
}
