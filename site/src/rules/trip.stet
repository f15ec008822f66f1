// One piece's trip from the gate to the rack. It goes down a chute as part of its tile, rides its
// own ink's belt, and hops from the end of that to its shelf. Time is counted in ticks.
import ./pieces { Wetness, soaked }

pub const ticks_per_second = 60

// Every belt runs from 0 to `belt_end`, however it's laid. A longer one has a lower pace, so a belt
// can be rerouted while it's loaded, and its pieces keep their places.
pub const belt_end = 120_000
pub const chute_length = 15_000
pub const hop_length = 6_000
const off_belt_pace = 250

pub const slowest_pace = 40
pub const fastest_pace = 1000
pub type Pace = Int where slowest_pace <= it <= fastest_pace
pub type BeltPlace = Int where 0 <= it <= belt_end

// Two turns in a dryer leave even a soaked piece dry enough.
pub const most_dryers = 2
pub const turn_ticks = 72
const dried_by_air = 1
const dried_by_dryer = 6

// A piece that's wetter than this smears in the press. Dryers let the others go straight through.
pub const dry_enough = 250

// No piece takes longer than this, whatever is done to its belt on the way.
pub const longest_trip = 64 * ticks_per_second

// How a belt is running during one tick.
pub data Conveyor { pace: Pace, dryers: List<BeltPlace> = [] }

// `turn_left` counts down the ticks of a turn in a dryer, and is 0 outside one.
pub type Trip {
  pub readonly age: Size = 0,
  pub readonly distance: Int = -chute_length,
  pub readonly wetness: Wetness,
  pub readonly turn_left: Int = 0,
  turns: Int = 0,
}
  claim 0 <= @turns <= most_dryers and 0 <= @turn_left <= turn_ticks
  claim @wetness <= soaked - (@turns * turn_ticks - @turn_left) * dried_by_dryer
  claim @distance < belt_end + hop_length + fastest_pace

  // Each tick that isn't spent in a dryer brings a piece nearer to the rack.
  claim (@age - (@turns * turn_ticks - @turn_left)) * slowest_pace <= @distance + chute_length
  claim @age <= longest_trip

pub fn Trip.new(wetness: Wetness) -> Trip {
  claim result.age == 0 and not result.is_over()
  claim result.wetness == wetness and result.distance == -chute_length and result.turn_left == 0

  Trip { wetness }
}

pub fn Trip.is_on_belt(self) -> Bool { 0 <= @distance < belt_end }
pub fn Trip.is_over(self) -> Bool { @distance >= belt_end + hop_length }

pub fn Trip.advance(edit self, conveyor: Conveyor) {
  proved require not @is_over()
  spec was = old self
  spec is_riding = was.turn_left == 0 and 0 <= was.distance < belt_end

  claim @age == old @age + 1 and @wetness <= old @wetness
  claim if not is_riding and was.turn_left == 0 { @wetness == was.wetness }
  claim if is_riding { @distance == was.distance + conveyor.pace }
  claim if was.turn_left > 0 {
    @distance == was.distance and @turn_left == was.turn_left - 1
  }

  // A dryer takes a piece just when it comes by wet.
  claim if was.turn_left == 0 {
    (@turn_left > 0)
      == (is_riding
        and @wetness > dry_enough
        and any place in conveyor.dryers { was.distance < place <= @distance })
  }

  @age += 1
  if @turn_left > 0 {
    @turn_left -= 1
    @wetness = max(@wetness - dried_by_dryer, 0)
  } else if 0 <= @distance < belt_end {
    (from, to) = (@distance, @distance + conveyor.pace)
    @distance = to
    @wetness = max(@wetness - dried_by_air, 0)

    // The turns are counted, or a dryer that was dragged along the belt could catch a piece
    // forever.
    needs_turn = @wetness > dry_enough and @turns < most_dryers
    if needs_turn and conveyor.dryers.any(place => from < place <= to) {
      @turns += 1
      @turn_left = turn_ticks
    }
  } else {
    @distance += off_belt_pace
  }
}

// The trip as it is a tick later. Claims use this, since they can't call what edits.
pub fn Trip.advanced(self, conveyor: Conveyor) -> Trip {
  proved require not @is_over()

  var later = copy self
  later.advance(conveyor)
  later
}
