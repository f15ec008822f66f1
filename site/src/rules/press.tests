fn shelve(edit press: Press, tile: Int, ink: Ink) -> Bool {
  piece = Piece { tile, ink }
  if not press.awaits(piece) { panic("the test brought a piece that has no shelf") }
  press.shelve(Arrival { piece, wetness: 0 })
}

fn print(edit press: Press, tile: Int) {
  for ink in Ink.all { _ = shelve(edit press, tile, ink) }
}

fn full_press(size: RackSize) -> Press {
  var press = Press(size)
  for _ in 0..size { expect press.reserve() }
  press
}

test "four inks from different tiles print nothing" {
  var press = full_press(20)
  for tile, ink in Ink.all { expect not shelve(edit press, tile, ink) }
  expect not press.has_room()
}

test "a tile prints when its last piece comes, and the next tile gets its bay" {
  var press = full_press(20)
  expect not press.reserve()
  for ink in [Ink.black, Ink.cyan, Ink.yellow] { expect not shelve(edit press, 7, ink) }
  expect shelve(edit press, 7, :magenta)
  expect press.is_printed(7) and not press.awaits(Piece { tile: 7, ink: :magenta })

  expect press.reserve()
  expect press.bay_of(20) == 7
}

test "a rack that shrinks keeps a bay until its tile is printed" {
  var press = full_press(22)
  press.resize(20)
  expect press.bays.size == 22

  print(edit press, 21)
  expect not press.reserve()
  press.resize(20)
  expect press.bays.size == 21
}

test "a rack of 40 that's shrunk to 20 has no room until 21 tiles have printed" {
  var press = full_press(40)
  press.resize(20)
  for tile in 0..20 { print(edit press, tile) }
  expect press.bays[..20].all(bay => bay is none) and not press.reserve()

  print(edit press, 33)
  expect press.reserve() and not press.reserve()
  expect press.bay_of(40) == 0
}
