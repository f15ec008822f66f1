// The things on the floor that a pointer can take hold of, and what dragging or tapping each does.
import shading { Vec2, vec2 }
import ../rules/pieces { Ink }
import ../rules/press { fewest_bays, most_bays }
import ../rules/trip { BeltPlace, belt_end }
import ./belt { Roller }
import ./plan { bay_size, bays_per_row }
import ./shop { Shop }

pub type Handle = roller(Ink, Roller) | dryer(Ink, Int) | belt(Ink, BeltPlace) | rack_grip | parrot

// A parrot that's in the way comes first, then small things, and then whichever is drawn on top.
// `slack` is for a blunt finger.
pub fn find(shop: Shop, point: Vec2, slack: F32) -> Handle? {
  if shop.parrot.burdened() is not none and (shop.parrot.at - point).length() < 6 + slack {
    return :parrot
  }

  var knobs: List<Handle> = [:rack_grip]
  for ink in Ink.all {
    for roller in 0..3 { knobs.push(:roller(ink, roller)) }
  }

  if knobs.min_by(knob => knob.distance(shop, point)) is some(knob)
      and knob.distance(shop, point) < 3 + slack {
    return knob
  }

  for belt in reverse shop.belts {
    for dryer in 0..belt.dryers.size {
      handle = Handle.dryer(belt.ink, dryer)
      if handle.distance(shop, point) < plan.dryer_radius { return handle }
    }
  }

  for belt in reverse shop.belts {
    if belt.distance_to(point) < plan.belt_width / 2 + slack / 2 {
      return :belt(belt.ink, belt.place_nearest(point))
    }
  }

  none
}

fn Handle.distance(self, shop: Shop, point: Vec2) -> F32 {
  center = @center(shop) else return 1e9
  (center - point).length()
}

// For a belt, it's where a tap would put a dryer. It's none for a dryer that has since been
// removed.
pub fn Handle.center(self, shop: Shop) -> Vec2? {
  match self {
    :roller(ink, roller) => shop.belt(ink).rollers[roller]
    :dryer(ink, dryer) => shop.belt(ink).spot_at(try shop.belt(ink).dryers.get(dryer)).at
    :belt(ink, place) => shop.belt(ink).spot_at(shop.belt(ink).place_for_dryer(place)).at
    :rack_grip => plan.rack_grip(shop.rack_size)
    :parrot => shop.parrot.at
  }
}

// The pointer has moved by `step`, and is now at `to`.
pub fn Handle.drag(self, edit shop: Shop, to: Vec2, step: Vec2) {
  match self {
    :roller(ink, roller) => shop.belt(ink).move_roller(roller, to)
    :dryer(ink, dryer) => {
      place = shop.belt(ink).place_nearest(to)
      shop.belt(ink).move_dryer(dryer, place)
    }
    :belt(ink, place) => {
      // Pulling on the belt itself brings along the roller that's in the same third of it.
      roller = min(place * 3 / belt_end, 2)
      moved = shop.belt(ink).rollers[roller] + step
      shop.belt(ink).move_roller(roller, moved)
    }
    :parrot => shop.parrot.shoo()
    :rack_grip => {
      rows = ((to.y - plan.rack_grip(0).y) / bay_size).round().to_int_clamped(0, most_bays)
      shop.resize_rack((rows * bays_per_row).clamp(fewest_bays, most_bays))
    }
  }
}

// Returns false if the tap asks for a dryer that the belt can't take.
pub fn Handle.tap(self, edit shop: Shop) -> Bool {
  match self {
    :belt(ink, place) => return shop.belt(ink).add_dryer(place)
    :dryer(ink, dryer) => shop.belt(ink).remove_dryer(dryer)
    :parrot => shop.parrot.shoo()
    :roller(_, _) | :rack_grip => {}
  }

  true
}
