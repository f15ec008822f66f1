// The gallery of finished posters, and the confetti that greets each one.
import gpu
import graphics { RenderPass, Texture }
import shading { Quad, cos, direction, exp, random, saturate, smoothstep, srgb, transparent, vec2 }
import ../art/separation
import ../rules/pieces { Ink }
import ../rules/sheet { Mark }
import ../shop/gallery
import ../shop/plan { Area }
import ../shop/shop { Shop }
import ./lens { Lens, coat, distance_to, draw_one }
import ./poster

// What the GPU needs to draw one finished poster.
pub data Hung { edition: Size, picture: Texture, marks: gpu.Buffer<Mark> }

pub fn draw_gallery(edit pass: RenderPass, posters: [Hung], lens: Lens) {
  for hook in 0..gallery.hooks {
    area = gallery.hook_for(hook)
    draw_one(edit pass, area.grown(1).quad(), point => {
      var paint = transparent
      coat(edit paint, srgb(0x3c5c6c), lens.line(distance_to(area, point, 0.5), 0.2) * 0.6)
      paint
    })
  }

  for hung in posters {
    poster.draw_sheet(edit pass, gallery.hook_for(hung.edition), hung.picture, hung.marks, lens)
  }
}

// Where the job's sheet is. A new one slides onto the table, and a finished one goes to its hook.
pub fn sheet_area(shop: Shop, lens: Lens) -> Area {
  arriving = smoothstep(60, 0, F32(shop.job.line.now))
  table = lens.poster.top_left + vec2(arriving * 150, 0)
  (hook, t) = (gallery.hook_for(shop.job.edition), smoothstep(0, 1, shop.carried()))
  Area { top_left: table.mix(hook.top_left, t), size: lens.poster.size.mix(hook.size, t) }
}

const confetti_count = 900

// The scraps burst from the edges of the poster, and are gone after five seconds.
pub fn draw_confetti(edit pass: RenderPass, seconds: F32, lens: Lens) {
  pass.draw_quads(
    gpu.Buffer.filled_by(confetti_count, k => k),
    :alpha,
    k => scrap(k, seconds, lens.poster),
    (_, k) => separation.color_of(Ink.all[k % 4]).opaque(),
  )
}

fn scrap(k: Int, seconds: F32, sheet: Area) -> Quad {
  outward = direction(random(k * 3) * 7)
  start = sheet.nearest(sheet.center() + outward * 70)
  flown = (1 - exp(seconds * -2.2)) * (random(k * 3 + 1) * 44 - 8)
  size = saturate(3 + random(k * 3 + 2) * 2 - seconds) * 0.75
  across = direction(F32(k) + seconds * 3) * size
  Quad {
    center: start + outward * flown + vec2(cos(seconds * 3 + F32(k)), seconds * 4),
    across,
    down: across.perpendicular() * cos(F32(k) + seconds * 7),
  }
}
