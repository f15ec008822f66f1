// The shop floor, which is a giant cutting mat.
import shading { Rgb, Vec2, fract, noise, smoothstep, srgb, vec2 }
import ./lens { Lens }

const mat = srgb(0x15242e)
const ruling = srgb(0x3c5c6c)

pub fn color_at(point: Vec2, lens: Lens) -> Rgb {
  lines = grid(point, 4, lens) * 0.09 + grid(point, 20, lens) * 0.16
  lamplight = smoothstep(190, 20, (point - vec2(105, 45)).length())
  mat.mix(ruling, lines) * (0.45 + lamplight * 0.7 + noise(point * 0.05) * 0.15)
}

fn grid(point: Vec2, spacing: F32, lens: Lens) -> F32 {
  offset = ((point / spacing + 0.5).map(fract) - 0.5).abs() * spacing
  lens.line(min(offset.x, offset.y), 0.14)
}
