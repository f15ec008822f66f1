// The spoils bin, the heap in it, and the pulled tiles that are flying there.
import gpu
import graphics { RenderPass, Texture }
import math { pi }
import shading { Rgba, Vec2, direction, fract, mix, random, sin, srgb, vec2 }
import ../art/shapes { Curve }
import ../shop/plan
import ../shop/shop { Shop }
import ../shop/tiling { Cell, tile_size }
import ../shop/toss
import ./chips { Chip }
import ./lens { Lens, coat, distance_to, draw_one, lit, shadow }

// The heap grows from the bin's near end, and has this many scraps on top when it's full.
const most_scraps = 600
const scrap_size: F32 = 0.9
const hollow = plan.bin.grown(-1.3)

pub fn draw_bin(edit pass: RenderPass, shop: Shop, picture: Texture, lens: Lens) {
  draw_one(edit pass, plan.bin.grown(3).quad(), point => bin_at(point, lens))
  chips.draw(edit pass, heap(shop), picture, lens)
}

// It's a wire basket, whose rim has the same lilac as the cells that its tiles came from.
fn bin_at(point: Vec2, lens: Lens) -> Rgba {
  edge = distance_to(plan.bin, point, 1.6)
  var paint = shadow(distance_to(plan.bin, lit(point), 1.6))
  mesh = (vec2(point.x + point.y, point.x - point.y) / 1.6).map(fract) - 0.5
  wire = lens.line(min(mesh.x.abs(), mesh.y.abs()) * 1.13, 0.14)
  coat(edit paint, srgb(0x0c1016).mix(srgb(0x3c4856), wire), lens.inside(edge))
  coat(edit paint, srgb(0x9870b8), lens.line(edge + 0.3, 0.6))
  paint
}

// The place in the bin of the tile that a scrap shows. The heap packs down as it grows, so that one
// tile can be seen, and a whole poster still fits.
fn tile_for(scrap: Int) -> Int { scrap + scrap * scrap * scrap / 6000 }

fn heap(shop: Shop) -> List<Chip> {
  ledger = shop.job.ledger
  landed = ledger.bin.size - shop.tosses.sum(tiles => tiles.in_the_air())
  var scraps = List<Chip>()
  for k in 0..most_scraps {
    if tile_for(k) >= landed { break }
    scraps.push(Chip {
      at: in_bin(random(k * 2), F32(k) / F32(most_scraps)),
      facing: direction(random(k * 2 + 1) * 2 * pi),
      size: scrap_size,
      cell: ledger.cells[ledger.bin[tile_for(k)]],
    })
  }

  scraps
}

fn in_bin(across: F32, level: F32) -> Vec2 {
  hollow.top_left + hollow.size * vec2(across, 1 - level)
}

// A whole poster's tiles may be in the air, so the GPU works out where each is.
pub fn draw_tosses(edit pass: RenderPass, shop: Shop, picture: Texture, lens: Lens) {
  if shop.tosses.is_empty() { return }
  level = F32(heap(shop).size) / F32(most_scraps)
  for tiles in shop.tosses {
    seconds = tiles.seconds
    pass.draw_quads(
      gpu.Buffer.of(tiles.cells),
      :premultiplied,
      cell => tossed(cell, seconds, level, lens).quad(),
      (pixel, cell) => tossed(cell, seconds, level, lens).color_at(pixel.uv, picture, lens),
    )
  }
}

// It tumbles from its cell to the top of the heap, and then has no size.
fn tossed(cell: Cell, seconds: F32, level: F32, lens: Lens) -> Chip {
  t = toss.share_flown(cell, seconds)
  from = lens.poster.top_left + tiling.center_of(cell)
  to = in_bin(random(cell + tiling.cell_count), level)
  Chip {
    at: Curve { from, via: to + vec2(6, -30), to }.at(t),
    facing: direction(t * 3 * pi * (F32(cell % 2) * 2 - 1)),
    size: if t < 1 { mix(tile_size, scrap_size, t) + sin(t * pi) * 0.3 } else { 0 },
    cell,
  }
}
