// One ink's conveyor, as it lies on the floor.
import shading { Vec2 }
import ../rules/pieces { Ink }
import ../rules/trip {
  BeltPlace, Pace, belt_end, fastest_pace, most_dryers, slowest_pace, ticks_per_second,
}
import ./plan
import ./route { Route, Spot }

// Every belt covers this much floor in a second, so the longer ones take longer.
const speed: F32 = 20

// A dryer at either end would stand on the other belts, or on the rack.
const first_dryer_place = belt_end / 10
const last_dryer_place = belt_end * 9 / 10

// This is more than a piece moves in a tick, so none can pass two dryers at once. It doesn't keep
// them from overlapping: on a straight belt it's 4 floor units, and a dryer is 14 across.
const dryer_gap = belt_end / 20

// Which of a belt's three knobs, counting from its start.
pub type Knob = Int where 0 <= it < 3

// The knobs glide toward their `goals`. `traveled` is how far the slats have moved, and starts
// again after each whole length.
pub type Belt {
  pub readonly ink: Ink,
  pub readonly knobs: [Vec2; 3],
  goals: [Vec2; 3],
  pub readonly route: Route,
  pub readonly dryers: List<BeltPlace> = [],
  pub readonly traveled: BeltPlace = 0,
}
  claim @dryers.size <= most_dryers

  // No piece can pass two dryers in one tick, and so miss its turn in one of them.
  claim every later in 0..@dryers.size {
    every earlier in 0..later { (@dryers[earlier] - @dryers[later]).abs() >= fastest_pace }
  }

pub fn Belt.new(ink: Ink, knobs: [Vec2; 3]) -> Belt {
  Belt { ink, knobs, goals: knobs, route: route_through(ink, knobs) }
}

fn route_through(ink: Ink, knobs: [Vec2; 3]) -> Route {
  Route.through(plan.belt_start(ink), knobs, plan.belt_finish(ink), plan.belt_bounds)
}

pub fn Belt.move_knob(edit self, knob: Knob, to: Vec2) {
  @knobs[knob] = plan.yard.nearest(to)
  @goals[knob] = @knobs[knob]
  @route = route_through(@ink, @knobs)
}

pub fn Belt.reroute(edit self, goals: [Vec2; 3]) { @goals = goals }

pub fn Belt.settle(edit self, seconds: F32) {
  if @knobs == @goals { return }
  for k, goal in @goals {
    is_near = (goal - @knobs[k]).length() < 0.05
    @knobs[k] = if is_near { goal } else { goal.mix(@knobs[k], (seconds * -5).exp()) }
  }

  @route = route_through(@ink, @knobs)
}

// Its pace when the parrot isn't on it.
pub fn Belt.usual_pace(self) -> Pace {
  ticks = @route.length / speed * F32(ticks_per_second)
  (F32(belt_end) / ticks).to_int_clamped(slowest_pace, fastest_pace)
}

// How many seconds a piece is on a belt that has this pace, if no dryer holds it.
pub fn delay_at(pace: Pace) -> F64 { F64(belt_end) / F64(pace * ticks_per_second) }

pub fn Belt.move_slats(edit self, pace: Pace) { @traveled = (@traveled + pace) % belt_end }

pub fn Belt.spot_at(self, place: Int) -> Spot { @route.at(F32(place) / F32(belt_end)) }

pub fn Belt.place_nearest(self, point: Vec2) -> BeltPlace { place_at(@route.share_nearest(point)) }

fn place_at(share: F32) -> BeltPlace { (share * F32(belt_end)).to_int_clamped(0, belt_end) }

// The knob that's nearest along the belt to a point on it.
pub fn Belt.knob_nearest(self, point: Vec2) -> Knob {
  shares = @route.knob_shares
  knobs = [place_at(shares[0]), place_at(shares[1]), place_at(shares[2])]
  first_nearest(knobs, place_at(@route.share_beside(point)))
}

fn first_nearest(knobs: [BeltPlace; 3], place: BeltPlace) -> Knob {
  spec least = (knobs[result] - place).abs()

  // None is nearer, and of two that are as near it's the earlier.
  claim every other in 0..3 { (knobs[other] - place).abs() >= least }
  claim every earlier in 0..result { (knobs[earlier] - place).abs() > least }

  var best: Knob = 0
  for knob in 1..3 {
    if (knobs[knob] - place).abs() < (knobs[best] - place).abs() { best = knob }
  }

  best
}

// How far a point is from the belt's middle line.
pub fn Belt.distance_to(self, point: Vec2) -> F32 {
  (@spot_at(@place_nearest(point)).at - point).length()
}

// Where a new dryer would stand, if one were asked for at this place and the belt can take it.
pub fn Belt.place_for_dryer(self, place: BeltPlace) -> BeltPlace? {
  if @dryers.size < most_dryers { free_place_near(place, @dryers) } else { none }
}

// Returns false if the belt has all the dryers that it can take.
pub fn Belt.add_dryer(edit self, place: BeltPlace) -> Bool {
  claim result == (old @dryers.size < 2)
  claim @dryers.size == old @dryers.size + Int(result) and (old @dryers).is_prefix_of(@dryers)

  free = @place_for_dryer(place) else return false
  @dryers.push(free)
  true
}

pub fn Belt.move_dryer(edit self, dryer: Int, place: BeltPlace) {
  if not (0 <= dryer < @dryers.size) { return }
  _ = @dryers.remove(dryer)
  @dryers.insert(dryer, free_place_near(place, @dryers))
}

pub fn Belt.remove_dryer(edit self, dryer: Int) {
  if 0 <= dryer < @dryers.size { _ = @dryers.remove(dryer) }
}

// The middle of the longest stretch that has no dryer.
pub fn Belt.roomiest_place(self) -> BeltPlace {
  var from = 0, best = 0, widest = 0
  for to in @dryers.sorted() + [belt_end] {
    if to - from > widest { (best, widest) = ((from + to) / 2, to - from) }
    from = to
  }

  best
}

// That's the place itself, or else the nearest edge of whatever is in the way.
fn free_place_near(wanted: BeltPlace, dryers: [BeltPlace]) -> BeltPlace {
  proved require dryers.size < most_dryers
  claim never panics
  claim is_free(result, dryers)

  var places: List<Int> = [wanted, first_dryer_place, last_dryer_place]
  for dryer in dryers { places += [dryer - dryer_gap, dryer + dryer_gap] }
  places.retain(place => is_free(place, dryers))
  places.min_by(place => (place - wanted).abs()) else panic("one dryer can't fill a belt")
}

fn is_free(place: Int, dryers: [BeltPlace]) -> Bool {
  first_dryer_place <= place <= last_dryer_place
    and dryers.all(dryer => (dryer - place).abs() >= dryer_gap)
}
