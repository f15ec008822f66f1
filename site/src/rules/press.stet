// The press, and the rack in which early pieces wait for their partners. Each tile has a bay of
// the rack to itself, from the moment that it's reserved until the tile is printed.
import ./pieces { Ink, Piece, Wetness }

pub const fewest_bays = 20
pub const most_bays = 1000
pub type RackSize = Int where fewest_bays <= it <= most_bays

// A piece that has reached the rack, and how wet it was by then.
pub data Arrival { piece: Piece, wetness: Wetness }

// A bay has one shelf for each ink, in the order of `Ink.all`.
pub data Bay { tile: Int, shelves: [Arrival?; 4] }

// A printed tile keeps the pieces that the press took from its bay.
pub type Stage = reserved(bay: Int) | printed(bay: Int, used: [Arrival?; 4])

// `tiles` has a stage for each tile that has been given a bay. A bay that's none is free. Only the
// first `size` bays take new tiles, and any others close as they empty.
pub type Press {
  pub readonly bays: List<Bay?>,
  pub readonly tiles: List<Stage> = [],
  pub readonly size: RackSize,
}
  claim @size <= @bays.size <= most_bays

  // A tile that isn't printed has a bay, and a bay belongs to just one such tile.
  claim every tile, stage in @tiles {
    if stage is :reserved(at) { 0 <= at < @bays.size and @bays[at]?.tile == tile }
  }

  claim every at, place in @bays {
    if place is some(bay) {
      0 <= bay.tile < @tiles.size and @tiles[bay.tile] == :reserved(at)
    }
  }

  // As many bays are taken as there are tiles on their way.
  claim @bays.count(place => place is not none) == @tiles.count(stage => stage is :reserved(_))

  // No tile is added to as many as the rack's size, or more.
  claim every method {
    @tiles.size == old @tiles.size or old @on_their_way() < @on_their_way() <= @size
  }

  // A bay beyond the rack's size never takes a new tile.
  claim every method {
    every at in @size..@bays.size {
      if @bays[at] is some(bay) { (old @tiles).get(bay.tile) == :reserved(at) }
    }
  }

  // A bay holds only its own tile's pieces, and a full set is never left waiting.
  claim every place in @bays {
    if place is some(bay) { are_own(bay.shelves, bay.tile) and not is_full(bay.shelves) }
  }

  // A tile prints only with its own four pieces.
  claim every tile, stage in @tiles {
    if stage is :printed(_, used) {
      every ink: Ink { used[Int(ink)]?.piece == Piece { tile, ink } }
    }
  }

  // A piece stays as wet as it was when it reached the rack.
  claim every method {
    every piece: Piece {
      if old @wetness_of(piece) is some(wetness) { @wetness_of(piece) == wetness }
    }
  }

  // A printed tile is never changed, or printed again.
  claim every method {
    every tile, stage in old @tiles {
      if stage is :printed(_, _) { @tiles.get(tile) == stage }
    }
  }

spec fn are_own(shelves: [Arrival?; 4], tile: Int) -> Bool {
  every ink: Ink {
    if shelves[Int(ink)] is some(arrival) { arrival.piece == Piece { tile, ink } }
  }
}

fn is_full(shelves: [Arrival?; 4]) -> Bool {
  claim result == every ink: Ink { shelves[Int(ink)] is not none }

  shelves.all(shelf => shelf is not none)
}

pub fn Press.new(size: RackSize) -> Press {
  claim result.size == size and result.tiles.is_empty()

  Press { bays: List.filled(size, none), size }
}

pub fn Press.is_printed(self, tile: Int) -> Bool { @tiles.get(tile) is some(:printed(_, _)) }

// The bay that's reserved for a tile, if it's on its way.
pub fn Press.bay_of(self, tile: Int) -> Int? {
  if @tiles.get(tile) is some(:reserved(at)) { at } else { none }
}

// Whether an empty shelf is being kept for this piece.
pub fn Press.awaits(self, piece: Piece) -> Bool {
  at = @bay_of(piece.tile) else return false
  @bays[at] is some(bay) and bay.shelves[Int(piece.ink)] is none
}

// How wet a piece is, if it's on its shelf or in its printed tile.
pub spec fn Press.wetness_of(self, piece: Piece) -> Wetness? {
  match try @tiles.get(piece.tile) {
    :reserved(at) => (try @bays[at]).shelves[Int(piece.ink)]?.wetness
    :printed(_, used) => used[Int(piece.ink)]?.wetness
  }
}

// The tiles that have been given a bay, and aren't yet printed.
pub spec fn Press.on_their_way(self) -> Int { @tiles.count(stage => stage is :reserved(_)) }

pub fn Press.reserved(self) -> Int {
  claim result == @on_their_way()

  @bays.count(bay => bay is not none)
}

// The tiles in a shrunken rack's extra bays count too, so a bay can be free while there's no room.
pub fn Press.has_room(self) -> Bool { @reserved() < @size }

// Reserves a bay for the next tile, or returns false if there's no room.
pub fn Press.reserve(edit self) -> Bool {
  spec tile = old @tiles.size

  claim result == old @has_room() and @size == old @size
  claim if not result { identical(self, old self) }
  claim if result {
    @tiles.size == tile + 1 and @bay_of(tile) is some(at) and at < @size
  }

  claim every piece: Piece {
    @awaits(piece) == (old @awaits(piece) or (result and piece.tile == tile))
  }

  if not @has_room() { return false }
  prove @bays[..@size].count(bay => bay is not none) < @size
  at = @bays[..@size].find(none) else panic("fewer tiles than bays leave one free")
  @bays[at] = Bay { tile: @tiles.size, shelves: [none; 4] }
  @tiles.push(:reserved(at))
  true
}

// Puts a piece on its shelf. If it's the last of the four, this prints the tile, frees its bay and
// returns true.
pub fn Press.shelve(edit self, arrival: Arrival) -> Bool {
  proved require @awaits(arrival.piece)
  claim never panics
  claim result == @is_printed(arrival.piece.tile)
  claim @wetness_of(arrival.piece) == arrival.wetness
  claim @tiles.size == old @tiles.size and @size == old @size
  claim every tile in 0..@tiles.size {
    tile == arrival.piece.tile or @tiles[tile] == (old @tiles)[tile]
  }

  claim every piece: Piece {
    @awaits(piece) == (old @awaits(piece) and piece != arrival.piece)
  }

  at = @bay_of(arrival.piece.tile) else panic("an awaited piece has a bay")
  var bay = @bays[at] else panic("a reserved bay isn't free")
  bay.shelves[Int(arrival.piece.ink)] = arrival
  if not is_full(bay.shelves) {
    @bays[at] = bay
    return false
  }

  @tiles[bay.tile] = :printed(at, bay.shelves)
  @bays[at] = none
  true
}

// Shrinking the rack turns no tile out. Call this again to close the bays that have since emptied.
pub fn Press.resize(edit self, size: RackSize) {
  claim @size == size and @tiles == old @tiles
  claim @bays.size <= max(size, old @bays.size)
  claim @bays.size == size or @bays[@bays.size - 1] is not none
  claim every piece: Piece { @awaits(piece) == old @awaits(piece) }

  in_use = (@bays.find_last_where(bay => bay is not none) else -1) + 1
  kept = max(size, in_use)
  if kept < @bays.size { @bays.truncate(kept) } else { @bays.grow_by(kept - @bays.size, none) }
  @size = size
}
