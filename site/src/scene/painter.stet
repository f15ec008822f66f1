// Draws the shop, from the floor up. It keeps nothing that it can't make again from a Shop, so
// losing the GPU loses no work.
import browser
import gpu
import graphics { Frame, RenderPass, Texture }
import shading { black }
import ../art/artwork { Artwork }
import ../art/plumage
import ../rules/trip { ticks_per_second }
import ../shop/handles { Handle }
import ../shop/ledger { Ledger }
import ../shop/shop { Shop }
import ./belts { Cargo }
import ./bird
import ./chips
import ./dryers
import ./fittings
import ./floor
import ./hanging { Hung }
import ./highlights
import ./intake
import ./lens { Lens }
import ./poster
import ./printing
import ./rack
import ./spoils

// `cutting_ranks` has each cell's place among the first prints. `pulls` has how many of the
// `spoiled` tiles came from each cell.
pub type Painter {
  edition: Size,
  picture: Texture,
  cutting_ranks: gpu.Buffer<u32>,
  spoiled: Size,
  pulls: gpu.Buffer<u32>,
  gallery: List<Hung>,
}

pub fn Painter.new(shop: Shop) -> Painter {
  var ranks = List.filled(shop.job.ledger.first_prints.size, u32(0))
  for rank, cell in shop.job.ledger.first_prints { ranks[cell] = u32(rank) }
  gallery = shop.gallery.map(finished => Hung {
    edition: finished.edition,
    picture: Artwork(plumage.of_edition(finished.edition)).paint(),
    marks: gpu.Buffer.of(finished.marks),
  })

  Painter {
    edition: shop.job.edition,
    picture: shop.job.artwork.paint(),
    cutting_ranks: gpu.Buffer.of(ranks),
    spoiled: shop.job.ledger.bin.size,
    pulls: count_pulls(shop.job.ledger),
    gallery,
  }
}

fn count_pulls(ledger: Ledger) -> gpu.Buffer<u32> {
  var pulls = List.filled(ledger.tiles.size, u32(0))
  for tile in ledger.bin { pulls[ledger.cells[tile]] += 1 }
  gpu.Buffer.of(pulls)
}

// `handle` is what the pointer is on.
pub fn Painter.draw(edit self, canvas: HTMLCanvasElement, shop: Shop, handle: Handle?, lens: Lens) {
  if @edition != shop.job.edition { self = Painter(shop) }
  if @spoiled != shop.job.ledger.bin.size {
    @spoiled = shop.job.ledger.bin.size
    @pulls = count_pulls(shop.job.ledger)
  }

  Frame.new(canvas).render_to_screen(black, (edit pass) => {
    pass.camera = lens.camera
    pass.fill(pixel => floor.color_at(pixel.position_2d(), lens))
    hanging.draw_gallery(edit pass, @gallery, lens)
    bird.draw_perch(edit pass, lens)
    spoils.draw_bin(edit pass, shop, @picture, lens)

    // Tiles fly over the sheet, but once it's finished it's carried over everything.
    if not shop.job.is_done() { @draw_sheet(edit pass, shop, lens) }
    @draw_line(edit pass, shop, lens)
    if shop.job.is_done() {
      @draw_sheet(edit pass, shop, lens)
      hanging.draw_confetti(edit pass, F32(shop.admired) / F32(ticks_per_second), lens)
    }

    spoils.draw_tosses(edit pass, shop, @picture, lens)
    highlights.draw_followed(edit pass, shop, lens)
    bird.draw(edit pass, shop.parrot, lens)
    if handle is some(held) { highlights.draw_handle(edit pass, held, shop, lens) }
  })
}

fn Painter.draw_sheet(self, edit pass: RenderPass, shop: Shop, lens: Lens) {
  (area, marks) = (hanging.sheet_area(shop, lens), gpu.Buffer.of(shop.job.sheet.marks))
  poster.draw_sheet(edit pass, area, @picture, marks, lens)
  if @spoiled > 0 { poster.draw_tint(edit pass, area, marks, @pulls) }
}

fn Painter.draw_line(self, edit pass: RenderPass, shop: Shop, lens: Lens) {
  cargo = Cargo.of(shop)
  all_dryers = dryers.all(shop, cargo.in_dryers)
  cut = u32(shop.job.ledger.first_prints_sent + intake.queue_length)
  intake.draw_chute(edit pass, shop.job, @picture, lens)
  poster.draw_original(edit pass, @picture, @cutting_ranks, cut, lens)
  dryers.draw_plates(edit pass, all_dryers, lens)
  belts.draw(edit pass, shop, cargo, @picture, lens)
  dryers.draw_rings(edit pass, all_dryers, lens)
  chips.draw(edit pass, cargo.in_dryers, @picture, lens)
  rack.draw(edit pass, shop.job, @picture, lens)
  fittings.draw(edit pass, shop, lens)
  printing.draw(edit pass, shop.job, @picture, lens)
  chips.draw(edit pass, cargo.in_the_air, @picture, lens)
  intake.draw_gate(edit pass, shop.gate_opening, lens)
}
