// The order for clicks: what a click or a tap goes to, where things overlap. Distances are in the
// floor's units.
import shading { Vec2 }
import ../rules/pieces { Ink }
import ./figure
import ./handles { Handle }
import ./plan
import ./shop { Shop }

// A finger is blunt, and may miss what it's aimed at by as much as its slack.
pub type Pointer = mouse | finger(slack: F32)

// The sheet gets whatever nothing else takes, and answers it only where there's a smear.
pub type Target = handle(Handle) | sheet

// These are measured from a knob's middle, and from the parrot's.
const knob_reach: F32 = 3
const parrot_reach: F32 = 6

// The steps are numbered as in README.md. Only the page knows where the parrot's sign is.
pub fn target_at(
  shop: Shop,
  point: Vec2,
  pointer: Pointer,
  is_on_parrots_sign: Bool = false,
) -> Target {
  // 1. The parrot's sign, or the parrot while it's off its perch.
  if is_on_parrots_sign or (shop.parrot.is_out() and is_on_parrot(shop, point, pointer)) {
    return :handle(:parrot)
  }

  // 2. The nearest knob, if the pointer is right on it.
  knob = nearest_knob(shop, point)
  if knob.distance < knob_reach { return :handle(knob.handle) }

  // A perched parrot takes no clicks, but it keeps them from a dryer or a belt that it hides.
  is_hidden = not shop.parrot.is_out() and is_on_parrot(shop, point, :mouse)

  // 3. The nearest dryer whose ring the pointer is in. There a finger takes the nearer middle.
  if not is_hidden
      and nearest_dryer(shop, point) is some(dryer)
      and dryer.distance < plan.dryer_radius {
    takes_knob = pointer is :finger(_) and knob.distance <= dryer.distance
    return :handle(if takes_knob { knob.handle } else { dryer.handle })
  }

  // 4. A knob that a finger narrowly misses.
  if knob.distance < knob_reach + pointer.slack() { return :handle(knob.handle) }

  // 5. The nearest belt, and last the sheet.
  if not is_hidden and belt_under(shop, point, pointer) is some(belt) { return :handle(belt) }
  :sheet
}

// How much farther from a thing's middle this pointer may be than the mouse.
fn Pointer.slack(self) -> F32 {
  match self {
    :mouse => 0
    :finger(slack) => slack
  }
}

// How far it may be beyond the edge of a belt or of the parrot. Those are long, and so easy to hit,
// and the whole slack all along them would take much of the floor by which a finger pans.
fn Pointer.slack_at_edge(self) -> F32 { @slack() / 2 }

// That's near the bird's middle, or anywhere on it as it's drawn.
fn is_on_parrot(shop: Shop, point: Vec2, pointer: Pointer) -> Bool {
  (shop.parrot.at - point).length() < parrot_reach + pointer.slack()
    or figure.of(shop.parrot, shop.seconds())
      .any(shape => shape.is_near(point, pointer.slack_at_edge()))
}

// A knob or a dryer, and how far its middle is from the pointer.
data Candidate { handle: Handle, distance: F32 }

fn nearest_knob(shop: Shop, point: Vec2) -> Candidate {
  var knobs: List<Handle> = [:rack_knob]
  for belt in reverse shop.belts {
    for knob in reverse 0..3 { knobs.push(:knob(belt.ink, knob)) }
  }

  nearest(knobs, shop, point) else panic("the rack has a knob")
}

fn nearest_dryer(shop: Shop, point: Vec2) -> Candidate? {
  var dryers = List<Handle>()
  for belt in reverse shop.belts {
    for dryer in reverse 0..belt.dryers.size { dryers.push(:dryer(belt.ink, dryer)) }
  }

  nearest(dryers, shop, point)
}

// The first wins a tie, so they're listed from the one that's drawn on top.
fn nearest(from_top: [Handle], shop: Shop, point: Vec2) -> Candidate? {
  candidates = from_top.filter_map(handle => {
    middle = try handle.center(shop)
    Candidate { handle, distance: (middle - point).length() }
  })

  candidates.min_by(candidate => candidate.distance)
}

// All the belts that lie right under the point are equally near, so of those it's the upper one.
fn belt_under(shop: Shop, point: Vec2, pointer: Pointer) -> Handle? {
  from_top = Ink.all.reversed()
  found = try from_top.min_by(ink => max(shop.belt(ink).distance_to(point), plan.belt_width / 2))
  belt = shop.belt(found)
  if belt.distance_to(point) >= plan.belt_width / 2 + pointer.slack_at_edge() { return none }
  :belt(found, belt.place_nearest(point), belt.knob_nearest(point))
}
