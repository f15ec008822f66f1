import ./plumage

// The color that `paint` should give a point, with every shape laid softly over the sky in turn.
pub fn blended_at(picture: Artwork, point: Vec2) -> Rgb {
  var color = jungle.sky(point, picture.colors)
  for shape in picture.shapes {
    reach = shape.radius + shape.end_radius + shape.bend.abs()
    if point.y < min(shape.from.y, shape.to.y) - reach { continue }
    if point.y > max(shape.from.y, shape.to.y) + reach { continue }
    paint = shape.color_at(point, 0.05)
    color = color.mix(paint.rgb(), paint.a)
  }

  color
}

test "the eye's pupil is dark, and the sun is bright" (species: Species) {
  picture = Artwork(species)
  expect picture.color_at(macaw.eye).r < 0.02
  expect picture.color_at(vec2(36, 8)).r > 0.9
}

test "the first macaw has a red breast, and the second a gold one" {
  breast = vec2(30, 42)
  scarlet = Artwork(plumage.of_edition(0)).color_at(breast)
  gold = Artwork(plumage.of_edition(1)).color_at(breast)
  expect scarlet.g < scarlet.r / 10
  expect gold.r / 3 < gold.g < gold.r and gold.b < 0.05
}
