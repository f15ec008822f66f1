// These tests hold each piece's first wetness to the weight of its ink in the drawn picture.
import shading { Rgb, Vec2, sqrt, srgb, vec2 }
import test_tabs { wait }
import ./art/artwork { Artwork }
import ./art/plumage
import ./art/separation { Inks, only }
import ./rules/pieces { Ink, Piece }
import ./rules/trip { Conveyor }
import ./shop/job { Job }
import ./tests/helpers/looking { Visit, visit }
import ./tests/helpers/playing { play_to_finish, press_each_plus, set_up_straight_shop }

// How wet each cell's pieces are as they pass the gate, from 0 to 1.
fn first_wetness(edition: Size) -> List<Inks> {
  var job = Job(edition, 1000), cells = List.filled(24_300, Inks.zero())
  quick = Conveyor { pace: 1000 }
  while job.line.released() < 24_300 {
    sent = job.line.released()
    _ = job.tick([quick, quick, quick, quick])
    for tile in sent..job.line.released() {
      for ink in Ink.all {
        wetness = job.line.riding[Piece { tile, ink }].wetness
        cells[job.ledger.cells[tile]] += only(ink) * (F32(wetness) / 1000)
      }
    }
  }

  cells
}

// The picture is 75 wide, and has 135 columns.
const cell_size: F32 = 75.0 / 135.0

fn middle_of(cell: Int) -> Vec2 {
  vec2(F32(cell % 135) + 0.5, F32(cell / 135) + 0.5) * cell_size
}

fn difference(a: Inks, b: Inks) -> F32 {
  gap = (a - b).abs()
  max(max(gap.x, gap.y), max(gap.z, gap.w))
}

fn blended_inks(picture: Artwork, point: Vec2) -> Inks {
  separation.separate(artwork.blended_at(picture, point))
}

// This looks at all four inks, since an edge may hardly show in one of them.
fn is_near_edge(picture: Artwork, cell: Int, reach: F32) -> Bool {
  middle = blended_inks(picture, middle_of(cell))
  around = List.filled_by(9, k => vec2(F32(k % 3 - 1), F32(k / 3 - 1)) * reach)
  around.any(offset => difference(blended_inks(picture, middle_of(cell) + offset), middle) > 0.05)
}

// Checks every `step`th cell. One may be out by more than 50 in 1,000 only if there's an edge
// within `blur` of its middle, and few may be.
fn expect_as_drawn(
  picture: Artwork,
  wetness: [Inks],
  step: Size,
  blur: F32,
  drawn_at: fn(Vec2) -> Inks,
) {
  var on_edges = 0, wrong = List<(Int, Inks, Inks)>()
  for cell in 0..24_300 by step {
    drawn = drawn_at(middle_of(cell))
    if difference(wetness[cell], drawn) <= 0.05 { continue }
    if is_near_edge(picture, cell, blur) {
      on_edges += 1
    } else {
      wrong.push((cell, wetness[cell], drawn))
    }
  }

  expect wrong == []
  expect on_edges * step < 24_300 / 8
}

test "a dark frond's black piece starts as wet as it looks" {
  expect (first_wetness(0)[4 * 135 + 25].w - 0.76).abs() < 0.01
}

test "in every cell of each macaw, the pieces start as wet as the shapes' blend has their inks" {
  set_time_limit(5m)
  edition = each(0..4)
  picture = Artwork(plumage.of_edition(edition))
  expect_as_drawn(picture, first_wetness(edition), 1, 0.06, point => blended_inks(picture, point))
}

// Reading a pixel is slow, so this takes every thirteenth cell.
test "on each macaw's poster, each ink is as heavy as its pieces were wet" with test_tabs {
  set_time_limit(30m)
  page = visit(width: 1900, height: 1100)
  set_up_straight_shop(page)
  press_each_plus(page)
  for ink in Ink.all { page.tab.click(ink.label) }

  for edition in 0..4 {
    lay_out_clean_poster(page)
    (picture, wetness) = (Artwork(plumage.of_edition(edition)), first_wetness(edition))
    for ink in Ink.all {
      page.tab.click(ink.label)
      page.draw()
      plate = wetness.map(inks => inks * only(ink))
      expect_as_drawn(picture, plate, 13, cell_size / 2, point => ink_at(page, point, ink))
      page.tab.click(ink.label)
    }
  }
}

// Leaves the shop paused, with a poster on the table that has no smear, once the confetti has gone.
fn lay_out_clean_poster(page: Visit) {
  page.tab.click("10×")
  wait(15s)
  play_to_finish(page, within: 10s)
  expect page.figures().smeared == "0"
  page.tab.click("Play")
  wait(600ms)
  page.tab.click("Pause")
  page.repaint()
}

// The poster is showing only this ink, so its color lies between bare paper's and the solid ink's.
fn ink_at(page: Visit, point: Vec2, ink: Ink) -> Inks {
  pixel = page.poster_at(point.x, point.y)
  seen = brightness(srgb(u32(pixel.r * 0x1_00_00 + pixel.g * 0x1_00 + pixel.b)))
  (bare, solid) =
    (brightness(separation.overprint(Inks.zero())), brightness(separation.color_of(ink)))
  only(ink) * ((bare - seen) / (bare - solid))
}

fn brightness(color: Rgb) -> F32 { sqrt(color.r) + sqrt(color.g) + sqrt(color.b) }
