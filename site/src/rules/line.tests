import ./trip { BeltPlace, Pace }

const evenly_wet: [Wetness; 4] = [900; 4]

fn at_paces(paces: [Pace; 4]) -> [Conveyor; 4] {
  [
    Conveyor { pace: paces[0] },
    Conveyor { pace: paces[1] },
    Conveyor { pace: paces[2] },
    Conveyor { pace: paces[3] },
  ]
}

fn release_all(edit line: Line) -> Int {
  var count = 0
  while line.release(evenly_wet) { count += 1 }
  count
}

test "the gate lets through as many tiles as the rack has bays" {
  var line = Line(100, 20)
  expect release_all(edit line) == 20
  expect line.riding.size == 80

  line.resize_rack(35)
  expect release_all(edit line) == 15
}

test "after the rack shrinks, the gate counts the tiles in the extra bays too" {
  var line = Line(100, 40)
  conveyors = at_paces([1000; 4])

  // These fill the bays in order, and will be printed in three batches.
  for batch in [20, 1, 19] {
    for _ in 0..batch { expect line.release(evenly_wet) }
    _ = line.tick(conveyors)
  }

  line.resize_rack(20)
  while not line.press.is_printed(19) { _ = line.tick(conveyors) }
  expect line.press.reserved() == 20 and not line.is_gate_open() and release_all(edit line) == 0

  expect line.tick(conveyors) == [20]
  expect release_all(edit line) == 1 and line.press.bay_of(40) == 0
}

test "three early pieces wait in the rack for the slowest one" {
  var line = Line(1, 20)
  expect release_all(edit line) == 1
  conveyors = at_paces([1000, 600, 300, 1000])
  for _ in 1..484 { expect line.tick(conveyors).is_empty() }
  expect line.riding.keys() == [Piece { tile: 0, ink: :yellow }]
  expect line.tick(conveyors) == [0]
}

test "each piece is printed as wet as its own belt left it" {
  var line = Line(1, 20)
  expect line.release([900, 800, 700, 0])
  while line.tick(at_paces([1000, 600, 300, 1000])).is_empty() {}
  :printed(_, used) = line.press.tiles[0] else panic("the tile was printed")
  expect used.filter_map(shelf => shelf?.wetness) == [780, 600, 300, 0]
}

test "a dryer holds and dries only the ink whose belt it's on" {
  dried = each(Ink.cyan, Ink.magenta, Ink.yellow, Ink.black)
  var line = Line(1, 20), conveyors = at_paces([1000; 4])
  conveyors[Int(dried)].dryers.push(30_000)
  expect line.release(evenly_wet)
  for _ in 0..60 + 120 + 24 { _ = line.tick(conveyors) }
  expect line.riding.keys() == [Piece { tile: 0, ink: dried }]

  while line.tick(conveyors).is_empty() {}
  :printed(_, used) = line.press.tiles[0] else panic("the tile was printed")
  for ink in Ink.all {
    expect used[Int(ink)]?.wetness == if ink == dried { 780 - 72 * 6 } else { 780 }
  }
}

type FewBays = Int where 20 <= it <= 40
type Meddling = resize(FewBays) | set_pace(Ink, Pace) | add_dryer(Ink, BeltPlace) | wait(u8)

// Each tile's ink differs from its neighbors', so that dryers let some pieces overtake others.
fn release_and_tick(edit line: Line, conveyors: [Conveyor; 4], edit printed: List<Int>) {
  should_open = line.released() < 50 and line.released() - printed.size < line.press.size
  expect line.release([line.released() * 370 % 1000; 4]) == should_open
  printed.append(line.tick(conveyors))
  expect line.released() - printed.size == line.press.bays.count(bay => bay is not none)
}

test "every tile is printed once, whatever is done meanwhile" (meddlings: List<Meddling>) {
  var line = Line(50, 20), conveyors = at_paces([1000; 4]), printed = List<Int>()
  for meddling in meddlings {
    match meddling {
      :resize(size) => line.resize_rack(size)
      :set_pace(ink, pace) => conveyors[Int(ink)].pace = pace
      :add_dryer(ink, place) => conveyors[Int(ink)].dryers.push(place)
      :wait(ticks) => for _ in 0..ticks { release_and_tick(edit line, conveyors, edit printed) }
    }
  }

  for edit conveyor in conveyors { conveyor.pace = 1000 }
  for _ in 0..2000 { release_and_tick(edit line, conveyors, edit printed) }
  expect printed.sorted() == List.filled_by(50, tile => tile)
}
