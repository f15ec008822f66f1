// Tiles and pieces are drawn as chips of paper, each with its own patch of the picture.
import gpu
import graphics { RenderPass, Texture }
import shading { Quad, Rgba, Vec2, black, saturate, sin, smoothstep, vec2, vec4, white }
import ../art/separation { Inks, halftone, overprint }
import ../rules/pieces { Ink }
import ../shop/tiling { Cell, tile_size }
import ./lens { Lens, box, coat, shine }
import ./poster

// A piece has one `ink`, and a whole tile has none. In the press, `plates` has the inks that a tile
// has been given so far. `gloss` is 0 unless the chip is wet enough to smear.
pub data Chip {
  at: Vec2,
  facing: Vec2 = vec2(1, 0),
  size: F32,
  cell: Cell,
  ink: Ink? = none,
  plates: Inks = vec4(1, 1, 1, 1),
  gloss: F32 = 0,
}

pub const piece_size: F32 = 0.78

// The quad is this much wider than the chip, which leaves room for a soft edge.
const reach: F32 = 1.3

pub fn draw(edit pass: RenderPass, chips: [Chip], picture: Texture, lens: Lens) {
  if chips.is_empty() { return }
  pass.draw_quads(
    gpu.Buffer.of(chips),
    :premultiplied,
    chip => chip.quad(),
    (pixel, chip) => chip.color_at(pixel.uv, picture, lens),
  )
}

pub fn Chip.quad(self) -> Quad {
  across = @facing * (@size * reach / 2)
  Quad { center: @at, across, down: across.perpendicular() }
}

// `uv` runs from 0 to 1 across the chip's quad.
pub fn Chip.color_at(self, uv: Vec2, picture: Texture, lens: Lens) -> Rgba {
  point = (uv - 0.5) * reach
  in_picture = tiling.center_of(@cell) + point * tile_size
  pixel = lens.pixel / @size * tile_size
  edge = box(point, vec2(0.5, 0.5), 0.08)
  var inks = poster.inks_at(picture, in_picture, pixel) * @plates
  if @ink is some(ink) { inks = inks * separation.only(ink) }
  inks = halftone(inks, in_picture / poster.dot_size, pixel / poster.dot_size)

  // A piece is rimmed with its ink, and from far off it's tinted too, so that even a blank one
  // shows which belt it belongs on.
  if @ink is some(ink) {
    tint = smoothstep(0.04, 0.2, lens.pixel / @size) * (if ink == :black { 0.68 } else { 0.45 })
    inks = inks.mix(separation.only(ink), tint)
    inks = inks.mix(separation.only(ink), lens.inside((-0.07 - edge) * @size) * 0.8)
  }

  var paint = black.with_alpha(smoothstep(0.15, 0, edge) * 0.5)
  coat(edit paint, overprint(inks), lens.inside(edge * @size))
  glint = saturate(sin(lens.time * 5 + F32(@cell % 97) + (point.x + point.y) * 2)).powi(12)
  shine(edit paint, white * (glint * @gloss * lens.inside(edge * @size) * 0.5))
  paint
}
