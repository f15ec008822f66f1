// Keeps track of the space on the canvas that's free for signs, in whole CSS pixels.

// A sign stays this far from the edge, and from anything else.
const gap = 2

pub data Rect { left: Int, top: Int, right: Int, bottom: Int }

fn Rect.moved(self, across: Int, down: Int) -> Rect {
  Rect { left: @left + across, top: @top + down, right: @right + across, bottom: @bottom + down }
}

fn Rect.grown(self, by: Int) -> Rect {
  Rect { left: @left - by, top: @top - by, right: @right + by, bottom: @bottom + by }
}

fn Rect.is_within(self, outer: Rect) -> Bool {
  outer.left <= @left and @right <= outer.right and outer.top <= @top and @bottom <= outer.bottom
}

fn Rect.is_clear_of(self, other: Rect) -> Bool {
  @right <= other.left or other.right <= @left or @bottom <= other.top or other.bottom <= @top
}

pub fn Rect.has(self, x: Int, y: Int) -> Bool { @left <= x < @right and @top <= y < @bottom }

// `taken` has the things that no sign may cover, and then the signs that have been placed.
pub type FreeSpace { bounds: Rect, taken: List<Rect> }
  claim every method { @bounds == old @bounds and (old @taken).is_prefix_of(@taken) }

pub fn FreeSpace.new(bounds: Rect, keep_clear: [Rect]) -> FreeSpace {
  claim result.bounds == bounds and result.taken == keep_clear

  FreeSpace { bounds, taken: keep_clear }
}

// Gives a sign the free place that's nearest to where it's wanted. It's none if that would be more
// than `reach` away, across and down together.
pub fn FreeSpace.place(edit self, wanted: Rect, reach: Int) -> Rect? {
  // No pixel of the sign is cut off, or covers what was there before.
  claim if result is some(sign) {
    every x: Int {
      every y: Int {
        if sign.has(x, y) {
          @bounds.has(x, y) and every other in old @taken { not other.has(x, y) }
        }
      }
    }
  }

  // It keeps its size, and no later sign can have its place.
  claim if result is some(sign) {
    sign.right - sign.left == wanted.right - wanted.left
      and sign.bottom - sign.top == wanted.bottom - wanted.top
      and @taken == old @taken + [sign]
  }

  (across, down) = try @shortest_move(wanted.grown(gap), reach)
  sign = wanted.moved(across, down)
  @taken.push(sign)
  sign
}

// In each direction, the shortest move is either nothing or just enough to clear some edge.
fn FreeSpace.shortest_move(self, rect: Rect, reach: Int) -> (Int, Int)? {
  claim if result is some((across, down)) { @is_free(rect.moved(across, down)) }

  if @is_free(rect) { return (0, 0) }
  var acrosses: List<Int> = [0, @bounds.left - rect.left, @bounds.right - rect.right]
  var downs: List<Int> = [0, @bounds.top - rect.top, @bounds.bottom - rect.bottom]
  for other in @taken {
    acrosses += [other.left - rect.right, other.right - rect.left]
    downs += [other.top - rect.bottom, other.bottom - rect.top]
  }

  var best: (Int, Int)? = none, shortest = reach + 1
  for across in acrosses {
    for down in downs {
      distance = across.abs() + down.abs()
      if distance < shortest and @is_free(rect.moved(across, down)) {
        (best, shortest) = ((across, down), distance)
      }
    }
  }

  best
}

fn FreeSpace.is_free(self, rect: Rect) -> Bool {
  rect.is_within(@bounds) and @taken.all(other => rect.is_clear_of(other))
}
