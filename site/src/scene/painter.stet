// Draws the shop, from the floor up. It keeps nothing that it can't make again from a Shop, so
// losing the GPU loses no work.
import browser
import gpu
import graphics { Frame, Texture }
import shading { black }
import ../shop/handles { Handle }
import ../shop/job { Job }
import ../shop/shop { Shop }
import ./belts { Cargo }
import ./chips
import ./dryers
import ./fittings
import ./floor
import ./highlights
import ./intake
import ./lens { Lens }
import ./poster
import ./printing
import ./rack

// `tiles` has the tile number for each cell of the picture.
pub type Painter { edition: Size, picture: Texture, tiles: gpu.Buffer<u32> }

pub fn Painter.new(job: Job) -> Painter {
  var tiles = List.filled(job.cells.size, u32(0))
  for tile, cell in job.cells { tiles[cell] = u32(tile) }
  Painter { edition: job.edition, picture: job.artwork.paint(), tiles: gpu.Buffer.of(tiles) }
}

pub fn Painter.draw(self, canvas: HTMLCanvasElement, shop: Shop, handle: Handle?, lens: Lens) {
  cargo = Cargo.of(shop)
  ovens = dryers.all(shop, cargo.in_dryers)
  Frame.new(canvas).render_to_screen(black, (edit pass) => {
    pass.camera = lens.camera
    pass.fill(pixel => floor.color_at(pixel.position_2d(), lens))
    intake.draw_chute(edit pass, shop.job, @picture, lens)
    poster.draw_original(
      edit pass,
      @picture,
      @tiles,
      u32(shop.job.line.released() + intake.queue_length),
      lens,
    )
    poster.draw_sheet(edit pass, lens.poster, @picture, gpu.Buffer.of(shop.job.sheet), lens)
    dryers.draw_plates(edit pass, ovens, lens)
    belts.draw(edit pass, shop, cargo, @picture, lens)
    dryers.draw_rings(edit pass, ovens, lens)
    chips.draw(edit pass, cargo.in_dryers, @picture, lens)
    rack.draw(edit pass, shop.job, @picture, lens)
    fittings.draw(edit pass, shop, lens)
    printing.draw(edit pass, shop.job, @picture, lens)
    chips.draw(edit pass, cargo.in_the_air, @picture, lens)
    intake.draw_gate(edit pass, shop.gate_opening, lens)
    if handle is some(held) { highlights.draw_handle(edit pass, held, shop, lens) }
  })
}
