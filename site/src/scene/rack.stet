// The rack, and the pieces that wait in it.
import gpu
import graphics { RenderPass, Texture }
import shading { Quad, Rgb, Vec2, srgb, vec2 }
import ../rules/press { Press }
import ../shop/job { Job }
import ../shop/plan { bay_size }
import ./chips { Chip }
import ./lens { Lens, box, coat, distance_to, draw_one, lit, shadow }

pub const shelved_size: F32 = bay_size * 0.42

// A bay is closing if the rack has been shrunk while it was in use, and closed once it's empty.
type Use = free | reserved | closing | closed

data Tray { center: Vec2, use: Use }

pub fn draw(edit pass: RenderPass, job: Job, picture: Texture, lens: Lens) {
  press = job.line.press
  frame = plan.rack(press.bays.size).grown(1)
  draw_one(edit pass, frame.grown(3).quad(), point => {
    var paint = shadow(distance_to(frame, lit(point), 1.2))
    coat(edit paint, srgb(0x56687a), lens.inside(distance_to(frame, point, 1.2)))
    coat(edit paint, srgb(0x18202a), lens.inside(distance_to(frame.grown(-0.6), point, 0.6)))
    paint
  })

  trays = List.filled_by(press.bays.size, bay => Tray {
    center: plan.bay_center(bay),
    use: use_of(bay, press),
  })

  pass.draw_quads(
    gpu.Buffer.of(trays),
    :premultiplied,
    tray => Quad.square(tray.center, bay_size / 2),
    (pixel, tray) => {
      edge = box(pixel.position_2d() - tray.center, vec2(0.46, 0.46) * bay_size, 0.15)
      color_of(tray.use).opaque() * lens.inside(edge)
    },
  )

  chips.draw(edit pass, waiting_pieces(job), picture, lens)
}

fn use_of(bay: Int, press: Press) -> Use {
  if bay < press.size {
    if press.bays[bay] is none { :free } else { :reserved }
  } else {
    if press.bays[bay] is none { :closed } else { :closing }
  }
}

const free_color = srgb(0x06090e)
const reserved_color = srgb(0x24365e)
const closing_color = srgb(0xa84830)
const closed_color = srgb(0x18202a)

table color_of(use: Use) -> Rgb {
  :free     => free_color
  :reserved => reserved_color
  :closing  => closing_color
  :closed   => closed_color
}

fn waiting_pieces(job: Job) -> List<Chip> {
  var waiting = List<Chip>()
  for at, place in job.line.press.bays {
    bay = place else continue
    for shelf in bay.shelves {
      piece = shelf?.piece else continue
      waiting.push(Chip {
        at: plan.bay_center(at) + plan.shelf_offset(piece.ink),
        size: shelved_size,
        cell: job.ledger.cells[piece.tile],
        ink: piece.ink,
      })
    }
  }

  waiting
}
