// Helpers that hold each piece's first wetness to the weight of its ink in the drawn picture.
import shading { Vec2, vec2 }
import ../../art/artwork { Artwork }
import ../../art/separation { Inks, only }
import ../../rules/pieces { Ink, Piece }
import ../../rules/trip { Conveyor }
import ../../shop/job { Job }

// How wet each cell's pieces are as they pass the gate, from 0 to 1.
pub fn first_wetness(edition: Size) -> List<Inks> {
  var job = Job(edition, 1000), cells = List.filled(24_300, Inks.zero())
  quick = Conveyor { pace: 1000 }
  while job.line.released() < 24_300 {
    sent = job.line.released()
    _ = job.tick([quick, quick, quick, quick])
    for tile in sent..job.line.released() {
      for ink in Ink.all {
        wetness = job.line.riding[Piece { tile, ink }].wetness
        cells[job.ledger.cells[tile]] += only(ink) * (F32(wetness) / 1000)
      }
    }
  }

  cells
}

// The picture is 75 wide, and has 135 columns.
pub const cell_size: F32 = 75.0 / 135.0

fn middle_of(cell: Int) -> Vec2 {
  vec2(F32(cell % 135) + 0.5, F32(cell / 135) + 0.5) * cell_size
}

fn difference(a: Inks, b: Inks) -> F32 {
  gap = (a - b).abs()
  max(max(gap.x, gap.y), max(gap.z, gap.w))
}

pub fn blended_inks(picture: Artwork, point: Vec2) -> Inks {
  separation.separate(artwork.blended_at(picture, point))
}

// This looks at all four inks, since an edge may hardly show in one of them.
fn is_near_edge(picture: Artwork, cell: Int, reach: F32) -> Bool {
  middle = blended_inks(picture, middle_of(cell))
  around = List.filled_by(9, k => vec2(F32(k % 3 - 1), F32(k / 3 - 1)) * reach)
  around.any(offset => difference(blended_inks(picture, middle_of(cell) + offset), middle) > 0.05)
}

// Checks every `step`th cell. One may be out by more than 50 in 1,000 only if there's an edge
// within `blur` of its middle, and few may be.
pub fn expect_as_drawn(
  picture: Artwork,
  wetness: [Inks],
  step: Size,
  blur: F32,
  drawn_at: fn(Vec2) -> Inks,
) {
  var on_edges = 0, wrong = List<(Int, Inks, Inks)>()
  for cell in 0..24_300 by step {
    drawn = drawn_at(middle_of(cell))
    if difference(wetness[cell], drawn) <= 0.05 { continue }
    if is_near_edge(picture, cell, blur) {
      on_edges += 1
    } else {
      wrong.push((cell, wetness[cell], drawn))
    }
  }

  expect wrong == []
  expect on_edges * step < 24_300 / 8
}
