// This test holds each piece's first wetness to the weight of its ink on the drawn poster.
import shading { Rgb, Vec2, sqrt, srgb }
import test_tabs { wait }
import ../../art/artwork { Artwork }
import ../../art/plumage
import ../../art/separation { Inks, only }
import ../../rules/pieces { Ink }
import ../helpers/looking { Visit, visit }
import ../helpers/playing { play_to_finish, press_each_plus, set_up_straight_shop }
import ../helpers/wetness { cell_size, expect_as_drawn, first_wetness }

with test_tabs

// Reading a pixel is slow, so this takes every thirteenth cell.
test "on each macaw's poster, each ink is as heavy as its pieces were wet" {
  set_time_limit(30m)
  page = visit(width: 1900, height: 1100)
  set_up_straight_shop(page)
  press_each_plus(page)
  for ink in Ink.all { page.tab.click(ink.label) }

  for edition in 0..4 {
    lay_out_clean_poster(page)
    (picture, wetness) = (Artwork(plumage.of_edition(edition)), first_wetness(edition))
    for ink in Ink.all {
      page.tab.click(ink.label)
      page.draw()
      plate = wetness.map(inks => inks * only(ink))
      expect_as_drawn(picture, plate, 13, cell_size / 2, point => ink_at(page, point, ink))
      page.tab.click(ink.label)
    }
  }
}

// Leaves the shop paused, with a poster on the table that has no smear, once the confetti has gone.
fn lay_out_clean_poster(page: Visit) {
  page.tab.click("10×")
  wait(15s)
  play_to_finish(page, within: 10s)
  expect page.figures().smeared == "0"
  page.tab.click("Play")
  wait(600ms)
  page.tab.click("Pause")
  page.repaint()
}

// The poster is showing only this ink, so its color lies between bare paper's and the solid ink's.
fn ink_at(page: Visit, point: Vec2, ink: Ink) -> Inks {
  pixel = page.poster_at(point.x, point.y)
  seen = brightness(srgb(u32(pixel.r * 0x1_00_00 + pixel.g * 0x1_00 + pixel.b)))
  (bare, solid) =
    (brightness(separation.overprint(Inks.zero())), brightness(separation.color_of(ink)))
  only(ink) * ((bare - seen) / (bare - solid))
}

fn brightness(color: Rgb) -> F32 { sqrt(color.r) + sqrt(color.g) + sqrt(color.b) }
