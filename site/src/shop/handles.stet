// The things on the floor that a pointer can take hold of, and what dragging or tapping each does.
// clicks.stet says which of them the pointer gets.
import shading { Vec2 }
import ../rules/pieces { Ink }
import ../rules/press { fewest_bays, most_bays }
import ../rules/trip { BeltPlace }
import ./belt { Knob }
import ./plan { bay_size, bays_per_row }
import ./shop { Shop }

// A belt's handle has the knob that a drag brings along, which is chosen as it's taken hold of.
pub type Handle =
  | knob(Ink, Knob)
  | dryer(Ink, Int)
  | belt(Ink, BeltPlace, Knob)
  | rack_knob
  | parrot

// For a belt, it's where a tap would put a dryer. It's none for a belt that's full, for a dryer
// that has since been removed, and for a parrot that isn't on a belt.
pub fn Handle.center(self, shop: Shop) -> Vec2? {
  match self {
    :knob(ink, knob) => shop.belt(ink).knobs[knob]
    :dryer(ink, dryer) => shop.belt(ink).spot_at(try shop.belt(ink).dryers.get(dryer)).at
    :belt(ink, place, _) => shop.belt(ink).spot_at(try shop.belt(ink).place_for_dryer(place)).at
    :rack_knob => plan.rack_knob(shop.rack_size)
    :parrot => if shop.parrot.burdened() is none { none } else { shop.parrot.at }
  }
}

// The pointer has moved by `step`, and is now at `to`.
pub fn Handle.drag(self, edit shop: Shop, to: Vec2, step: Vec2) {
  match self {
    :knob(ink, knob) => shop.belt(ink).move_knob(knob, to)
    :dryer(ink, dryer) => {
      place = shop.belt(ink).place_nearest(to)
      shop.belt(ink).move_dryer(dryer, place)
    }
    :belt(ink, _, knob) => {
      moved = shop.belt(ink).knobs[knob] + step
      shop.belt(ink).move_knob(knob, moved)
    }
    :parrot => shop.parrot.shoo()
    :rack_knob => {
      rows = ((to.y - plan.rack_knob(0).y) / bay_size).round().to_int_clamped(0, most_bays)
      shop.resize_rack((rows * bays_per_row).clamp(fewest_bays, most_bays))
    }
  }
}

// The only tap that's refused is one that asks for a dryer on a belt that's full.
pub type Outcome = done | belt_is_full

pub fn Handle.tap(self, edit shop: Shop) -> Outcome {
  match self {
    :belt(ink, place, _) => if not shop.belt(ink).add_dryer(place) { return :belt_is_full }
    :dryer(ink, dryer) => shop.belt(ink).remove_dryer(dryer)
    :parrot => shop.parrot.shoo()
    :knob(_, _) | :rack_knob => {}
  }

  :done
}
