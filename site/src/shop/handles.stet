// The things on the floor that a pointer can take hold of, and what dragging or tapping each does.
import shading { Vec2, vec2 }
import ../rules/pieces { Ink }
import ../rules/press { fewest_bays, most_bays }
import ../rules/trip { BeltPlace }
import ./belt { Knob }
import ./figure
import ./plan { bay_size, bays_per_row }
import ./shop { Shop }

// A belt's handle has the knob that a drag brings along, which is chosen as it's taken hold of.
pub type Handle =
  | knob(Ink, Knob)
  | dryer(Ink, Int)
  | belt(Ink, BeltPlace, Knob)
  | rack_knob
  | parrot

const knob_reach: F32 = 3

// A parrot that's in the way comes first, then knobs, dryers and belts. Of each kind the nearest
// wins, or in a tie the one that's drawn on top. `slack` is for a blunt finger, and is 0 for
// the mouse.
pub fn find(shop: Shop, point: Vec2, slack: F32) -> Handle? {
  if shop.parrot.is_out() and is_on_parrot(shop, point, slack) { return :parrot }

  var knobs: List<Handle> = [:rack_knob], dryers = List<Handle>()
  for belt in reverse shop.belts {
    for knob in reverse 0..3 { knobs.push(:knob(belt.ink, knob)) }
    for dryer in reverse 0..belt.dryers.size { dryers.push(:dryer(belt.ink, dryer)) }
  }

  if nearest(knobs, shop, point, reach: knob_reach) is some(knob) { return knob }
  just_missed = nearest(knobs, shop, point, reach: knob_reach + slack)

  // A perched parrot is no handle, but it still hides any dryer or belt that's beneath it.
  if is_on_parrot(shop, point, 0) { return just_missed }

  // Inside a ring, a finger takes the nearer middle. The knobs are listed first, so they win a tie.
  if nearest(dryers, shop, point, reach: plan.dryer_radius) is some(dryer) {
    if slack == 0 { return dryer }
    return nearest(knobs + [dryer], shop, point, reach: plan.dryer_radius)
  }

  if just_missed is some(knob) { return knob }
  nearest_belt(shop, point, reach: plan.belt_width / 2 + slack / 2)
}

// That's anywhere on the bird as it's drawn, or near its middle.
fn is_on_parrot(shop: Shop, point: Vec2, slack: F32) -> Bool {
  (shop.parrot.at - point).length() < 6 + slack
    or figure.of(shop.parrot, shop.seconds()).any(shape => shape.is_near(point, slack / 2))
}

fn nearest(handles: [Handle], shop: Shop, point: Vec2, reach: F32) -> Handle? {
  found = try handles.min_by(handle => handle.distance(shop, point))
  if found.distance(shop, point) < reach { found } else { none }
}

// All the belts that lie right under the point are equally near.
fn nearest_belt(shop: Shop, point: Vec2, reach: F32) -> Handle? {
  from_top = Ink.all.reversed()
  found = try from_top.min_by(ink => max(shop.belt(ink).distance_to(point), plan.belt_width / 2))
  belt = shop.belt(found)
  if belt.distance_to(point) >= reach { return none }
  :belt(found, belt.place_nearest(point), belt.knob_nearest(point))
}

fn Handle.distance(self, shop: Shop, point: Vec2) -> F32 {
  center = @center(shop) else return 1e9
  (center - point).length()
}

// For a belt, it's where a tap would put a dryer. It's none for a belt that's full, for a dryer
// that has since been removed, and for a parrot that isn't on a belt.
pub fn Handle.center(self, shop: Shop) -> Vec2? {
  match self {
    :knob(ink, knob) => shop.belt(ink).knobs[knob]
    :dryer(ink, dryer) => shop.belt(ink).spot_at(try shop.belt(ink).dryers.get(dryer)).at
    :belt(ink, place, _) => shop.belt(ink).spot_at(try shop.belt(ink).place_for_dryer(place)).at
    :rack_knob => plan.rack_knob(shop.rack_size)
    :parrot => if shop.parrot.burdened() is none { none } else { shop.parrot.at }
  }
}

// The pointer has moved by `step`, and is now at `to`.
pub fn Handle.drag(self, edit shop: Shop, to: Vec2, step: Vec2) {
  match self {
    :knob(ink, knob) => shop.belt(ink).move_knob(knob, to)
    :dryer(ink, dryer) => {
      place = shop.belt(ink).place_nearest(to)
      shop.belt(ink).move_dryer(dryer, place)
    }
    :belt(ink, _, knob) => {
      moved = shop.belt(ink).knobs[knob] + step
      shop.belt(ink).move_knob(knob, moved)
    }
    :parrot => shop.parrot.shoo()
    :rack_knob => {
      rows = ((to.y - plan.rack_knob(0).y) / bay_size).round().to_int_clamped(0, most_bays)
      shop.resize_rack((rows * bays_per_row).clamp(fewest_bays, most_bays))
    }
  }
}

// Returns false if the tap asks for a dryer that the belt can't take.
pub fn Handle.tap(self, edit shop: Shop) -> Bool {
  match self {
    :belt(ink, place, _) => return shop.belt(ink).add_dryer(place)
    :dryer(ink, dryer) => shop.belt(ink).remove_dryer(dryer)
    :parrot => shop.parrot.shoo()
    :knob(_, _) | :rack_knob => {}
  }

  true
}
