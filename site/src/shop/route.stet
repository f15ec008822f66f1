// The curve that a belt follows through its knobs.
import shading { Vec2, saturate, vec2 }
import ./plan { Area }

pub const segments = 160
const samples_per_leg = 40

// A route that would cross its bounds turns aside within this distance of them.
const verge: F32 = 4

// A point of a route, and the way that the belt runs there.
pub data Spot { at: Vec2, heading: Vec2 }

// The spots are evenly spaced, so that pieces move at an even speed. `knob_shares` has how far
// along the route each knob is, as a share of its length.
pub type Route {
  pub readonly spots: List<Spot>,
  pub readonly length: F32,
  pub readonly knob_shares: List<F32>,
} where spots.size == segments + 1

// The route leaves its start, and reaches its finish, running to the right. It stays within
// `bounds`, and so only meets a knob that's clear of their verge.
pub fn Route.through(start: Vec2, knobs: [Vec2; 3], finish: Vec2, bounds: Area) -> Route {
  outline = trace_curve(start, knobs, finish, bounds)
  var reached: List<F32> = [0]
  for k in 1..outline.size {
    reached.push(reached[k - 1] + (outline[k] - outline[k - 1]).length())
  }

  length = reached[reached.size - 1]
  points = List.filled_by(segments + 1, k => {
    goal = length * F32(k) / F32(segments)
    next = reached.partition_point(distance => distance < goal).clamp(1, outline.size - 1)
    share = (goal - reached[next - 1]) / max(reached[next] - reached[next - 1], 1e-6)
    outline[next - 1].mix(outline[next], share)
  })

  spots = List.filled_by(segments + 1, k => Spot {
    at: points[k],
    heading: toward(points[max(k - 1, 0)], points[min(k + 1, segments)]),
  })

  knob_shares = List.filled_by(knobs.size, k => reached[(k + 1) * samples_per_leg] / length)
  Route { spots, length, knob_shares }
}

fn toward(from: Vec2, to: Vec2) -> Vec2 { (to - from).normalize() else vec2(1, 0) }

// The three knobs divide the curve into four legs.
fn trace_curve(start: Vec2, knobs: [Vec2; 3], finish: Vec2, bounds: Area) -> List<Vec2> {
  leg_ends = [start, knobs[0], knobs[1], knobs[2], finish]
  var points: List<Vec2> = [start]
  for k in 0..4 {
    (from, to) = (leg_ends[k], leg_ends[k + 1])
    (leaving, arriving) = (heading_at(leg_ends, k), heading_at(leg_ends, k + 1))
    first = from + leaving * control_reach(leaving, to - from)
    second = to - arriving * control_reach(arriving, to - from)
    leg = List.filled_by(samples_per_leg, step => {
      t = F32(step + 1) / F32(samples_per_leg)
      middle = first.mix(second, t)
      from.mix(first, t).mix(middle, t).mix(middle.mix(second.mix(to, t), t), t)
    })

    points += kept_within(leg, bounds)
  }

  points
}

// Flattens a leg's bulge just enough to fit. That sets in gradually from the verge's inner edge, so
// it makes no corner, and a leg that fits already is left as it is.
fn kept_within(leg: [Vec2], bounds: Area) -> List<Vec2> {
  clear = bounds.grown(-verge)
  var farthest = verge
  for point in leg {
    beyond = (point - clear.nearest(point)).abs()
    farthest = max(farthest, max(beyond.x, beyond.y))
  }

  if farthest == verge { return leg }
  flattening = 1 / verge - 1 / farthest
  leg.map(point => {
    beyond = point - clear.nearest(point)
    clear.nearest(point) + beyond / (beyond.abs() * flattening + 1)
  })
}

fn heading_at(leg_ends: [Vec2; 5], k: Int) -> Vec2 {
  if k == 0 or k == 4 { return vec2(1, 0) }
  toward(Vec2.zero(), toward(leg_ends[k - 1], leg_ends[k]) + toward(leg_ends[k], leg_ends[k + 1]))
}

// How far out a Bézier curve's control point has to be for it to bend like an arc of a circle. That
// keeps even a hairpin wide enough for a belt.
fn control_reach(heading: Vec2, chord: Vec2) -> F32 {
  chord.length() * 0.66 / (1 + max(heading.dot(chord.normalize_or_zero()), 0))
}

// `share` runs from 0 at the start of the route to 1 at its end.
pub fn Route.at(self, share: F32) -> Spot {
  place = saturate(share) * F32(segments)
  k = place.to_int_clamped(0, segments - 1)
  (before, after, t) = (@spots[k], @spots[k + 1], place - F32(k))
  Spot { at: before.at.mix(after.at, t), heading: before.heading.mix(after.heading, t) }
}

// How far along the route its closest spot to a point is, as a share of its length.
pub fn Route.share_nearest(self, point: Vec2) -> F32 {
  var best = 0
  for k, spot in @spots {
    if (spot.at - point).length_squared() < (@spots[best].at - point).length_squared() { best = k }
  }

  F32(best) / F32(segments)
}

// The same, but it may fall between two spots.
pub fn Route.share_beside(self, point: Vec2) -> F32 {
  share = @share_nearest(point)
  spot = @at(share)
  share + (point - spot.at).dot(spot.heading) / @length
}
