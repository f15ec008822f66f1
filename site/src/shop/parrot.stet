// The shop's own parrot, who sat for the poster. Now and then it leaves its perch to ride a belt,
// which can barely move under its weight.
import math { pi }
import shading { Vec2, direction, mix, vec2 }
import extra/space { signed_angle_between }
import ../rules/pieces { Ink }
import ../rules/trip { BeltPlace, belt_end, ticks_per_second }
import ./belt { Belt }
import ./plan

const ticks_on_perch = 45 * ticks_per_second
const ticks_on_belt = 8 * ticks_per_second
const flying_speed: F32 = 0.6

pub type Seat = perch | belt(Ink, BeltPlace)

// It's sitting at its `seat`, or flying there. `patience` is how many more ticks it will stay, and
// `spread` runs from 0 when its wings are folded to 1 in flight.
pub type Parrot {
  pub readonly at: Vec2 = plan.perch,
  pub readonly heading: F32 = pi,
  pub readonly spread: F32 = 0,
  pub readonly is_loose: Bool = true,
  seat: Seat = :perch,
  is_flying: Bool = false,
  patience: Int = 62 * ticks_per_second,
  outings: Int = 0,
}

pub fn Parrot.new() -> Parrot { Parrot {} }

// The ink of the belt that it's sitting on.
pub fn Parrot.burdened(self) -> Ink? {
  if not @is_flying and @seat is :belt(ink, _) { ink } else { none }
}

pub fn Parrot.is_out(self) -> Bool { @is_flying or @seat != :perch }

pub fn Parrot.shoo(edit self) {
  if @seat != :perch { @fly_to(:perch, ticks_on_perch) }
}

pub fn Parrot.set_loose(edit self, is_loose: Bool) {
  @is_loose = is_loose
  if not is_loose { @shoo() }
}

fn Parrot.fly_to(edit self, seat: Seat, ticks: Int) {
  (@seat, @is_flying, @patience) = (seat, true, ticks)
}

pub fn Parrot.tick(edit self, belts: [Belt; 4]) {
  goal = match @seat {
    :perch => plan.perch
    :belt(ink, place) => belts[Int(ink)].spot_at(place).at
  }

  @spread = mix(@spread, if @is_flying { 1 } else { 0 }, 0.1)
  if @is_flying {
    @steer_toward(goal)
    return
  }

  @at = @at.mix(goal, 0.3)
  if @seat == :perch { @turn_sideways() }
  if @is_loose { @patience -= 1 }
  if @patience > 0 { return }
  if @seat != :perch { @shoo() } else { @go_out(belts) }
}

// Below the rack, there's only room for its tail to the left or the right.
fn Parrot.turn_sideways(edit self) {
  facing = direction(@heading)
  @heading += signed_angle_between(facing, vec2(if facing.x < 0 { -1 } else { 1 }, 0)) * 0.15
}

// It takes the four belts in turn, and lands where it's plain which one it's on.
fn Parrot.go_out(edit self, belts: [Belt; 4]) {
  @outings += 1
  belt = belts[@outings % 4]
  places: List<BeltPlace> = List.filled_by(7, k => belt_end * (k + 2) / 10)
  place = places.max_by(place => clearance(belt, place, belts)) else belt_end / 2
  @fly_to(:belt(belt.ink, place), ticks_on_belt)
}

// How far a place on one belt is from the nearest of the others.
fn clearance(belt: Belt, place: BeltPlace, belts: [Belt; 4]) -> F32 {
  at = belt.spot_at(place).at
  var least: F32 = 1000
  for other in belts {
    if other.ink != belt.ink { least = min(least, other.distance_to(at)) }
  }

  least
}

// It slows down and turns more tightly as it comes near, so it can't circle its goal forever.
fn Parrot.steer_toward(edit self, goal: Vec2) {
  distance = (goal - @at).length()
  speed = min(flying_speed, 0.1 + distance * 0.03) * @spread
  sharpest = 0.025 + speed * 2.5 / max(distance, 0.5)
  @heading += signed_angle_between(direction(@heading), goal - @at).clamp(-sharpest, sharpest)
  @at += direction(@heading) * speed
  if distance < 0.8 { @is_flying = false }
}
