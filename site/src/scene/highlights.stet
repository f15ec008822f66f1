// Rings that are drawn over the shop, to point things out.
import gpu
import graphics { RenderPass }
import shading { Quad, Vec2, black, sin, smoothstep, transparent, white }
import ../rules/pieces { Ink, Piece }
import ../shop/handles { Handle }
import ../shop/plan
import ../shop/shop { Shop }
import ../shop/tiling
import ./journey
import ./lens { Lens, coat }
import ./printing

pub const followed_radius: F32 = 1.3

data Ring { center: Vec2, radius: F32 }

// Over a belt, the ring shows where a tap would put a dryer.
pub fn draw_handle(edit pass: RenderPass, handle: Handle, shop: Shop, lens: Lens) {
  center = handle.center(shop) else return
  radius = if handle is :knob(_, _) | :rack_knob { 3.2 } else { plan.dryer_radius + 1.3 }
  draw_rings(edit pass, [Ring { center, radius }], lens)
}

// Rings the four pieces of the tile that's being followed, and ties each to the bay that's kept for
// it. Once the tile is printed, it's tied to its place on the poster instead.
pub fn draw_followed(edit pass: RenderPass, shop: Shop, lens: Lens) {
  (job, tile) = (shop.job, shop.job.followed)
  var places = List<Vec2>(), goal = Vec2.zero()
  if job.line.press.bay_of(tile) is some(bay) {
    goal = plan.bay_center(bay)
    for ink in Ink.all {
      trip = job.line.riding.get(Piece { tile, ink }) else continue
      places.push(journey.chip_for(Piece { tile, ink }, trip, shop).at)
    }
  } else {
    for flight in job.flights {
      if flight.tile == tile { places.push(printing.place_of(flight, job, lens)) }
    }

    if places.is_empty() { return }
    goal = lens.poster.top_left + tiling.center_of(job.ledger.cells[tile])
  }

  draw_threads(edit pass, places, goal, lens)
  draw_rings(
    edit pass,
    (places + [goal]).map(center => Ring { center, radius: followed_radius }),
    lens,
  )
}

fn draw_threads(edit pass: RenderPass, ends: [Vec2], goal: Vec2, lens: Lens) {
  pass.draw_quads(
    gpu.Buffer.of(ends),
    :alpha,
    end => Quad.stroke(end, goal, lens.pixel * 2),
    (pixel, end) => {
      (from_end, from_goal) = (pixel.position_2d() - end, pixel.position_2d() - goal)
      thread = lens.line((goal - end).normalize_or_zero().cross(from_goal), lens.pixel * 1.2)
      dashes = smoothstep(-0.2, 0.2, sin(from_goal.length() * 4))
      is_between = min(from_end.length(), from_goal.length()) > followed_radius
      white.with_alpha(if is_between { thread * dashes * 0.45 } else { 0 })
    },
  )
}

// A dark edge keeps a ring clear of whatever is under it.
fn draw_rings(edit pass: RenderPass, rings: [Ring], lens: Lens) {
  pass.draw_quads(
    gpu.Buffer.of(rings),
    :premultiplied,
    ring => Quad.square(ring.center, ring.radius + lens.pixel * 5 + 0.5),
    (pixel, ring) => {
      edge = (pixel.position_2d() - ring.center).length() - ring.radius
      width = min(0.3, lens.pixel * 4)
      var paint = transparent
      coat(edit paint, black, lens.line(edge, width * 2.2) * 0.7)
      coat(edit paint, white, lens.line(edge, width))
      paint
    },
  )
}
