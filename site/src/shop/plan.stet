// Where things stand on the shop floor, which is seen from above. Work flows from left to right.
import shading { Quad, Vec2, vec2 }
import ../rules/pieces { Ink }

pub data Area { top_left: Vec2, size: Vec2 }

pub fn Area.center(self) -> Vec2 { @top_left + @size / 2 }

pub fn Area.grown(self, margin: F32) -> Area {
  Area { top_left: @top_left - margin, size: @size + margin * 2 }
}

// The point of the area that's nearest to this one.
pub fn Area.nearest(self, point: Vec2) -> Vec2 { point.max(@top_left).min(@top_left + @size) }

pub fn Area.quad(self) -> Quad {
  Quad { center: @center(), across: vec2(@size.x / 2, 0), down: vec2(0, @size.y / 2) }
}

pub const floor = Area { top_left: vec2(0, 0), size: vec2(142, 114) }
pub const original = Area { top_left: vec2(4, 8), size: vec2(19.5, 26) }
pub const gate = vec2(13.75, 48)
pub const prism = vec2(13.75, 60)
pub const press = vec2(123.5, 17)
pub const perch = vec2(124, 108)

// The spoils bin stands between the yard and the rack.
pub const bin = Area { top_left: vec2(103, 68), size: vec2(6, 30) }

// Knobs can be put anywhere in here.
pub const yard = Area { top_left: vec2(34, 7), size: vec2(66, 100) }

pub const belt_width: F32 = 5.8
pub const dryer_radius: F32 = 7

// A belt's middle line stays in here, which keeps its whole width and its rails on the floor.
pub const belt_bounds = floor.grown(-3)

pub fn belt_start(ink: Ink) -> Vec2 { vec2(29, 49.5 + F32(Int(ink)) * 7) }
pub fn belt_finish(ink: Ink) -> Vec2 { vec2(105, 37 + F32(Int(ink)) * 7) }

// The largest rack leaves room below it for its knob, and below that for the perch.
pub const rack_corner = vec2(111, 33)
pub const bays_per_row = 20
pub const bay_size: F32 = 1.25

pub fn rack(bay_count: Size) -> Area {
  rows = bay_count.ceil_div(bays_per_row)
  Area { top_left: rack_corner, size: vec2(F32(bays_per_row), F32(rows)) * bay_size }
}

// The knob below the rack, by which it's resized.
pub fn rack_knob(bay_count: Size) -> Vec2 {
  area = rack(bay_count)
  area.top_left + vec2(area.size.x / 2, area.size.y + 3)
}

pub fn bay_center(bay: Int) -> Vec2 {
  rack_corner + vec2(F32(bay % bays_per_row) + 0.5, F32(bay / bays_per_row) + 0.5) * bay_size
}

// A bay's four shelves are its quarters.
pub fn shelf_offset(ink: Ink) -> Vec2 {
  vec2(F32(Int(ink) % 2) - 0.5, F32(Int(ink) / 2) - 0.5) * (bay_size * 0.44)
}
