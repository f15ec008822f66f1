// Where a piece is on the floor, at each point of its trip.
import math { pi }
import shading { direction, mix, random, saturate, sin, smoothstep, sqrt, vec2 }
import ../art/shapes { Curve }
import ../rules/pieces { Ink, Piece }
import ../rules/trip { Trip, belt_end, chute_length, dry_enough, hop_length, turn_ticks }
import ../shop/job { lanes }
import ../shop/plan
import ../shop/route { Spot }
import ../shop/shop { Shop }
import ./chips { Chip, piece_size }

const lane_width: F32 = 0.84

// A tile is whole for this share of the chute, until the prism divides it.
const before_prism: F32 = 0.5

pub fn is_divided(trip: Trip) -> Bool { chute_share(trip) >= before_prism }

fn chute_share(trip: Trip) -> F32 { 1 + F32(trip.distance) / F32(chute_length) }

// How far a tile's lane is from the middle of the belt.
pub fn lane_offset(tile: Int) -> F32 { (F32(tile % lanes) - F32(lanes - 1) / 2) * lane_width }

// The way that one ink goes from the prism to its belt.
pub fn beam(ink: Ink) -> Curve {
  start = plan.belt_start(ink)
  Curve { from: plan.prism, via: vec2(start.x - 7, start.y), to: start }
}

pub fn chip_for(piece: Piece, trip: Trip, shop: Shop) -> Chip {
  spot = if trip.distance < 0 {
    in_chute(piece, trip)
  } else if trip.is_on_belt() {
    on_belt(piece, trip, shop)
  } else {
    in_hop(piece, trip, shop)
  }

  Chip {
    at: spot.at,
    facing: spot.heading,
    size: piece_size,
    cell: shop.job.ledger.cells[piece.tile],
    ink: if is_divided(trip) { piece.ink } else { none },
    gloss: saturate(F32(trip.wetness - dry_enough) / 200),
  }
}

// The lanes draw together as they reach the prism, and spread out again after it.
fn in_chute(piece: Piece, trip: Trip) -> Spot {
  share = chute_share(trip)
  if share < before_prism {
    t = share / before_prism
    across = lane_offset(piece.tile) * mix(1, 0.2, smoothstep(0.5, 1, t))
    return Spot { at: plan.gate.mix(plan.prism, t) + vec2(across, 0), heading: vec2(1, 0) }
  }

  t = (share - before_prism) / (1 - before_prism)
  (at, heading) = (beam(piece.ink).at(t), beam(piece.ink).heading(t))
  Spot { at: at + heading.perpendicular() * (lane_offset(piece.tile) * mix(0.2, 1, t)), heading }
}

fn on_belt(piece: Piece, trip: Trip, shop: Shop) -> Spot {
  spot = shop.belt(piece.ink).spot_at(trip.distance)
  in_lane = spot.heading.perpendicular() * lane_offset(piece.tile)
  if trip.turn_left == 0 { return Spot { at: spot.at + in_lane, heading: spot.heading } }

  // A dryer flings the piece outward, whirls it round once, and sets it back in its lane.
  t = 1 - F32(trip.turn_left) / F32(turn_ticks)
  heading = spot.heading.rotate(direction(t * 2 * pi))
  orbit = mix(1.6, plan.dryer_radius - 1.3, sqrt(random(piece.tile)))
  flung = smoothstep(0, 0.45, sin(t * pi))
  Spot { at: spot.at + in_lane.mix(heading * orbit, flung), heading }
}

fn in_hop(piece: Piece, trip: Trip, shop: Shop) -> Spot {
  bay = shop.job.line.press.bay_of(piece.tile) else panic("a piece on its way has a bay")
  from = plan.belt_finish(piece.ink) + vec2(0, lane_offset(piece.tile))
  hop = Curve {
    from,
    via: from + vec2(9, 0),
    to: plan.bay_center(bay) + plan.shelf_offset(piece.ink),
  }

  t = saturate(F32(trip.distance - belt_end) / F32(hop_length))
  Spot { at: hop.at(mix(t, smoothstep(0, 1, t), 0.7)), heading: vec2(1, 0) }
}
