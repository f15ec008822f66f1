// These tests hold each piece's first wetness to the weight of its ink in the picture's shapes.
import ../../art/artwork { Artwork }
import ../../art/plumage
import ../helpers/wetness { blended_inks, expect_as_drawn, first_wetness }

test "a dark frond's black piece starts as wet as it looks" {
  expect (first_wetness(0)[4 * 135 + 25].w - 0.76).abs() < 0.01
}

test "in every cell of each macaw, the pieces start as wet as the shapes' blend has their inks" {
  set_time_limit(5m)
  edition = each(0..4)
  picture = Artwork(plumage.of_edition(edition))
  expect_as_drawn(picture, first_wetness(edition), 1, 0.06, point => blended_inks(picture, point))
}
