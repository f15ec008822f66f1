// The picture that's being printed. It's measured from its top left corner, and is 75 by 100.
import gpu
import graphics { Sampler, Texture }
import shading { Camera2d, Rgb, Vec2, transparent, vec2 }
import ./jungle
import ./macaw
import ./plumage { Plumage, Species }
import ./shapes { Shape }

pub const size = vec2(75, 100)
const pixels_per_unit = 14

// Later shapes cover earlier ones.
pub type Artwork { colors: Plumage, shapes: List<Shape> }

pub fn Artwork.new(species: Species) -> Artwork {
  colors = species.plumage()
  shapes = jungle.fronds()
    + jungle.title()
    + macaw.tail(colors)
    + jungle.branch()
    + macaw.feet()
    + macaw.body(colors)
    + macaw.wing(colors)
    + macaw.head(colors)
  Artwork { colors, shapes }
}

// The color at one point, for the CPU. It leaves out the soft edges that `paint` gives to shapes.
pub fn Artwork.color_at(self, point: Vec2) -> Rgb {
  for shape in reverse @shapes {
    if not shape.may_cover(point) { continue }
    paint = shape.color_at(point, 0.01)
    if paint.a > 0.5 { return paint.rgb() }
  }

  jungle.sky(point, @colors)
}

pub fn Artwork.paint(self) -> Texture {
  colors = @colors
  graphics.create_texture_by_drawing(
    75 * pixels_per_unit,
    100 * pixels_per_unit,
    transparent,
    (edit pass) => {
      pass.camera = Camera2d { top_left: Vec2.zero(), size }
      pass.fill(pixel => jungle.sky(pixel.position_2d(), colors))
      shapes.draw(edit pass, gpu.Buffer.of(@shapes), 1.0 / pixels_per_unit)
    },
    format: :rgba8,
    sampler: Sampler { repeats: false },
  )
}
