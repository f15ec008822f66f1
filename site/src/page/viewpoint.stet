// Which part of the shop the canvas shows.
import shading { Camera2d, Vec2, vec2 }
import extra/gestures { Motion }
import extra/zoomable/zoom { Extent, Zoom }
import ../art/artwork
import ../shop/plan { Area }
import ../shop/tiling { Cell }

pub const closest = 32.0

// `width` and `height` are the canvas's, in CSS pixels.
pub data Viewpoint { width: F64 = 1280.0, height: F64 = 640.0, zoom: Zoom = Zoom() }

pub fn Viewpoint.is_tall(self) -> Bool { @height > @width }

// The poster lies beside the floor, or in a tall window above it.
pub fn Viewpoint.poster(self) -> Area {
  Area { top_left: if @is_tall() { vec2(33.5, -105) } else { vec2(148, 7) }, size: artwork.size }
}

pub fn Viewpoint.stage(self) -> Area {
  if @is_tall() {
    Area { top_left: vec2(0, -112), size: plan.floor.size + vec2(0, 112) }
  } else {
    Area { top_left: Vec2.zero(), size: plan.floor.size + vec2(88, 0) }
  }
}

// The canvas and the whole stage, across and down, before any zoom.
fn Viewpoint.extents(self) -> (Extent, Extent) {
  size = @stage().size.to_f64()
  fit = min(@width / size.x, @height / size.y)
  (Extent(@width, size.x * fit), Extent(@height, size.y * fit))
}

// The point of the shop that's under a point of the canvas.
pub fn Viewpoint.point_under(self, x: F64, y: F64) -> Vec2 {
  (across, down) = @extents()
  share = vec2(
    F32(zoom.point_at(x, @zoom.x, @zoom.scale, across)),
    F32(zoom.point_at(y, @zoom.y, @zoom.scale, down)),
  )
  @stage().top_left + share * @stage().size
}

// The cell of the sheet on the table that's under a point of the canvas.
pub fn Viewpoint.cell_under(self, x: F64, y: F64) -> Cell? {
  point = @point_under(x, y)
  if @poster().nearest(point) == point { tiling.cell_at(point - @poster().top_left) } else { none }
}

// Where a point of the shop is on the canvas.
pub fn Viewpoint.place_of(self, point: Vec2) -> (F64, F64) {
  (across, down) = @extents()
  share = ((point - @stage().top_left) / @stage().size).to_f64()
  (
    zoom.drawn_at(share.x, @zoom.x, @zoom.scale, across),
    zoom.drawn_at(share.y, @zoom.y, @zoom.scale, down),
  )
}

pub fn Viewpoint.follow(edit self, motion: Motion) {
  (across, down) = @extents()
  @zoom.follow(motion, across, down, closest)
}

pub fn Viewpoint.camera(self) -> Camera2d {
  top_left = @point_under(0.0, 0.0)
  Camera2d { top_left, size: @point_under(@width, @height) - top_left }
}
