// Tiles that were pulled together, as they're seen to fly to the bin. The ledger has them there
// already.
import shading { mix, random, saturate }
import ./tiling { Cell }

// They all leave at once, and each takes its own time, in seconds.
const quickest: F32 = 0.7
const slowest: F32 = 1.6

pub data Toss { cells: List<Cell>, seconds: F32 = 0 }

// Each toss is drawn by itself, so tiles that are pulled between the same two frames share one.
pub fn throw(edit tosses: List<Toss>, take cells: List<Cell>) {
  if tosses.last() is some(last) and last.seconds == 0 {
    tosses[tosses.size - 1].cells.append(cells)
  } else {
    tosses.push(Toss { cells })
  }
}

pub fn Toss.is_over(self) -> Bool { @seconds >= slowest }

// About how many haven't yet come down.
pub fn Toss.in_the_air(self) -> Int {
  share = saturate((slowest - @seconds) / (slowest - quickest))
  (F32(@cells.size) * share).ceil().to_int_clamped(0, @cells.size)
}

// How far this cell's tile has flown, from 0 to 1.
pub fn share_flown(cell: Cell, seconds: F32) -> F32 {
  saturate(seconds / mix(quickest, slowest, random(cell)))
}
