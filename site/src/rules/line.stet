// The whole line, from the gate to the press, for one picture. Other modules can change it only by
// these methods, so its rules hold whatever a person does to the belts, the dryers and the rack.
must only panic explicitly

import ./pieces { Ink, Piece, Wetness }
import ./press { Arrival, Press, RackSize }
import ./trip { Conveyor, Trip, ticks_per_second }

// `riding` has every piece that's between the gate and the rack. `released_at` has the tick at
// which each tile passed the gate, and `shrunk_at` the one at which the rack last shrank.
pub type Line {
  pub readonly tile_count: Size,
  pub readonly press: Press,
  pub readonly riding: Map<Piece, Trip> = Map(),
  pub readonly released_at: List<Int> = [],
  pub readonly now: Int = 0,
  pub readonly shrunk_at: ProofOnly<Int?> = proof_only(none),
}
  // Every tile that has passed the gate was given a bay.
  claim @released_at.size == @press.tiles.size <= @tile_count

  // A shelf is kept empty for each piece on a belt, and each empty shelf's piece is on its way.
  claim every piece: Piece { @riding.has(piece) == @press.awaits(piece) }
  claim every piece, trip in @riding { is_on_schedule(trip, @now - @released_at[piece.tile]) }

  // A tile whose bay is beyond the rack's size was on its way before the rack shrank.
  claim every tile, stage in @press.tiles {
    if stage is :reserved(at) and at >= @press.size {
      @shrunk_at is some(tick) and @released_at[tile] <= tick
    }
  }

  claim every tick in @released_at { tick <= last_release(@released_at) <= @now }
  claim every method {
    @shrunk_at == if @press.size < old @press.size { @now } else { old @shrunk_at }
  }
  claim every method except [resize_rack] {
    @press.size == old @press.size and @press.bays.size == old @press.bays.size
  }

  // No tile passes the gate while as many are on their way as the rack's size, or more.
  claim every method { has_kept_to_rack(old self, self) }

  // A piece stays as wet as it was when it reached the rack, through the press and after it.
  claim every method {
    every piece: Piece {
      if old @press.wetness_of(piece) is some(wetness) { @press.wetness_of(piece) == wetness }
    }
  }

  // Only time moves or dries a piece that's on its way.
  claim every method except [tick] {
    @now == old @now and every piece, trip in old @riding { @riding.get(piece) == trip }
  }

  // What has been printed stays as it is, and so does the time at which each tile was released.
  claim every method {
    (old @released_at).is_prefix_of(@released_at) and every tile, stage in old @press.tiles {
      stage is :reserved(_) or @press.tiles.get(tile) == stage
    }
  }

spec fn is_on_schedule(trip: Trip, waited: Int) -> Bool {
  trip.age == waited and not trip.is_over()
}

// The gate has let out no more tiles than would bring those on their way up to the rack's size, and
// nothing else has added to them.
pub spec fn has_kept_to_rack(before: Line, after: Line) -> Bool {
  sent = after.released_at.size - before.released_at.size
  sent <= max(before.press.size - before.press.on_their_way(), 0)
    and after.press.on_their_way() <= before.press.on_their_way() + sent
}

// The tick at which a tile last passed the gate. Before the first, it's the line's start.
pub spec fn last_release(released_at: [Int]) -> Int { released_at.last() else 0 }

pub fn Line.new(tile_count: Size, rack_size: RackSize) -> Line {
  claim result.tile_count == tile_count and result.press.size == rack_size
  claim result.released_at.is_empty() and result.now == 0 and result.shrunk_at is none

  Line { tile_count, press: Press(rack_size) }
}

pub fn Line.released(self) -> Size {
  claim result == @press.tiles.size

  @released_at.size
}

pub fn Line.is_gate_open(self) -> Bool {
  claim result == (@released_at.size < @tile_count and @press.on_their_way() < @press.size)

  @released() < @tile_count and @press.has_room()
}

// Lets the next tile through the gate, if the rack has room for it. `wetness` is in the order of
// `Ink.all`.
pub fn Line.release(edit self, wetness: [Wetness; 4]) -> Bool {
  claim never panics
  claim result == old @is_gate_open() and @tile_count == old @tile_count
  claim if result { @released_at == old @released_at + [@now] } else { identical(self, old self) }

  // Each piece starts with the wetness that's given for its own ink.
  claim if result {
    every ink: Ink {
      @riding.get(Piece { tile: old @released_at.size, ink }) == Trip(wetness[Int(ink)])
    }
  }

  tile = @released_at.size
  if tile == @tile_count or not @press.reserve() { return false }
  @released_at.push(@now)
  for ink in Ink.all { @riding[Piece { tile, ink }] = Trip(wetness[Int(ink)]) }
  true
}

// Runs the belts for one tick, and returns the tiles that were printed in it. `conveyors` is in the
// order of `Ink.all`.
pub fn Line.tick(edit self, conveyors: [Conveyor; 4]) -> List<Int> {
  claim terminates
  claim never panics except [clock_ran_out]
  claim every later in 0..result.size {
    every earlier in 0..later { result[earlier] != result[later] }
  }

  claim @now == old @now + 1 and @released_at == old @released_at
  claim every tile: Int {
    result.has(tile) == (@press.is_printed(tile) and not old @press.is_printed(tile))
  }

  // Each piece moves by its own ink's conveyor, and reaches the rack as wet as its trip left it.
  claim every piece, trip in old @riding {
    has_become(self, piece, trip.advanced(conveyors[Int(piece.ink)]))
  }

  @now = @now.checked_add(1) else clock_ran_out()
  for piece, edit trip in @riding { trip.advance(conveyors[Int(piece.ink)]) }
  spec moved = @riding
  prove every piece, trip in old @riding {
    moved.get(piece) == trip.advanced(conveyors[Int(piece.ink)])
  }

  var arrived = List<Piece>(), printed = List<Int>()
  for piece, trip in @riding {
    invariant every other, its_trip in @riding {
      _rest.has(other) or not its_trip.is_over() or arrived.has(other)
    }

    invariant every at, early in arrived {
      @riding.has(early) and not _rest.has(early) and not arrived[..at].has(early)
    }

    invariant every early in arrived { @riding[early].is_over() }

    if trip.is_over() { arrived.push(piece) }
  }

  for at, piece in arrived {
    invariant every other, trip in @riding {
      trip.age == @now - @released_at[other.tile]
        and (not trip.is_over() or arrived[at..].has(other))
    }

    invariant every tile: Int {
      printed.has(tile) == (@press.is_printed(tile) and not old @press.is_printed(tile))
    }

    invariant every later in at..arrived.size { @riding.has(arrived[later]) }
    invariant every other, trip in moved {
      if @riding.has(other) {
        @riding[other] == trip
      } else {
        trip.is_over() and @press.wetness_of(other) == trip.wetness
      }
    }

    trip = @riding.swap_remove(piece) else panic("a piece arrives only once")
    if @press.shelve(Arrival { piece, wetness: trip.wetness }) { printed.push(piece.tile) }
  }

  printed
}

// The piece has got as far as `trip` says, which may be to the rack.
pub spec fn has_become(line: Line, piece: Piece, trip: Trip) -> Bool {
  if trip.is_over() {
    line.press.wetness_of(piece) == trip.wetness and not line.riding.has(piece)
  } else {
    line.riding.get(piece) == trip
  }
}

pub fn clock_ran_out() -> never { panic("the line has run for billions of years") }

// One more tile is to pass the gate.
pub fn Line.add_tile(edit self) {
  claim @tile_count == old @tile_count + 1 and has_only_more_tiles(old self, self)

  @tile_count += 1
}

pub spec fn has_only_more_tiles(before: Line, after: Line) -> Bool {
  identical(after, Line { ..before, tile_count: after.tile_count })
}

pub fn Line.resize_rack(edit self, size: RackSize) {
  claim @press.size == size and @press.tiles == old @press.tiles and @now == old @now
  claim @press.bays.size <= max(size, old @press.bays.size)

  @shrunk_at = proof_only(if size < @press.size { @now } else { @shrunk_at })
  @press.resize(size)
}

// No piece is lost or copied. Once its tile has been released, it's in just one place: on its way,
// in the rack or in a printed tile. In the last two, it's with its own tile's pieces.
pub proof fn is_in_one_place(line: Line, piece: Piece) {
  spec is_in_rack = any place in line.press.bays {
    place is some(bay) and holds(bay.shelves, piece)
  }

  spec is_used = any stage in line.press.tiles { stage is :printed(_, used) and holds(used, piece) }

  claim Int(line.riding.has(piece)) + Int(is_in_rack) + Int(is_used)
    == Int(0 <= piece.tile < line.released())
  claim every place in line.press.bays {
    if place is some(bay) and holds(bay.shelves, piece) { bay.tile == piece.tile }
  }

  claim every tile, stage in line.press.tiles {
    if stage is :printed(_, used) and holds(used, piece) { tile == piece.tile }
  }
}

spec fn holds(shelves: [Arrival?; 4], piece: Piece) -> Bool {
  any ink: Ink { shelves[Int(ink)]?.piece == piece }
}

// Nothing waits in the rack forever. A tile is printed within 64 seconds of passing the gate.
pub proof fn prints_in_time(line: Line, tile: Int) {
  require 0 <= tile < line.released()
  claim line.press.is_printed(tile) or line.now - line.released_at[tile] <= 64 * ticks_per_second

  has_piece_coming(line, tile)
}

// The rack's size limits the tiles that are on their way, apart from those that a shrinking left in
// its extra bays. Within 64 seconds, those are gone.
pub proof fn keeps_to_rack_size(line: Line) {
  spec press = line.press
  spec on_their_way = press.on_their_way()
  spec left_over = press.bays[press.size..].count(place => place is not none)

  claim on_their_way <= press.size + left_over <= press.bays.size <= 1000
  claim on_their_way <= press.size
    or (line.shrunk_at is some(tick) and line.now - tick <= 64 * ticks_per_second)

  // The whole of that size can be used.
  claim if on_their_way < press.size and line.released() < line.tile_count { line.is_gate_open() }

  if press.bays[press.size..].first_where(place => place is not none) is some(some(bay)) {
    prints_in_time(line, bay.tile)
  }
}

// The gate is shut only for want of tiles, or while some tile that it let out is still on its way.
pub proof fn reopens_in_time(line: Line) {
  claim line.is_gate_open()
    or line.released() == line.tile_count
    or line.now - last_release(line.released_at) <= 64 * ticks_per_second

  if line.press.bays.first_where(place => place is not none) is some(some(bay)) {
    prints_in_time(line, bay.tile)
  }
}

// The line can't come to a halt. Until the picture is done, the gate is open or a piece is moving.
pub proof fn never_deadlocks(line: Line) {
  claim line.is_gate_open()
    or not line.riding.is_empty()
    or every tile in 0..line.tile_count { line.press.is_printed(tile) }

  prove every tile in 0..line.released() {
    line.press.is_printed(tile) or not line.riding.is_empty()
  } by {
    has_piece_coming(line, tile)
  }
}

// A tile that isn't printed always has a piece still to come.
proof fn has_piece_coming(line: Line, tile: Int) {
  require 0 <= tile < line.released()
  claim line.press.is_printed(tile) or any ink: Ink { line.riding.has(Piece { tile, ink }) }
}
