import shading { Camera2d }
import ../shop/plan { Area }
import ../shop/shop { Shop }

test "a printed tile flies from its own bay, through the press, to its own cell" {
  job = Shop.opened().job
  poster = Area { top_left: vec2(148, 7), size: vec2(75, 100) }
  camera = Camera2d { top_left: Vec2.zero(), size: vec2(230, 114) }
  lens = Lens { camera, pixel: 0.2, plates: vec4(1, 1, 1, 1), time: 0, poster }
  tile = job.flights[0].tile
  :printed(bay, _) = job.line.press.tiles[tile] else panic("it's flying")
  way = List.filled_by(
    flight_ticks + 1,
    ticks => place_of(Flight { tile, left_at: job.line.now - ticks }, job, lens),
  )

  expect (way[0] - plan.bay_center(bay)).length() < 0.01
  expect way.any(at => (at - plan.press).length() < 5)
  expect (way[flight_ticks] - poster.top_left - tiling.center_of(job.ledger.cells[tile])).length()
    < 0.01
}
