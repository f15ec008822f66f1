import ../art/separation
import ./pieces { Piece, Wetness }

fn mark_of(wetness: [Wetness; 4]) -> Mark {
  mark_for([
    Arrival { piece: Piece { tile: 0, ink: :cyan }, wetness: wetness[0] },
    Arrival { piece: Piece { tile: 0, ink: :magenta }, wetness: wetness[1] },
    Arrival { piece: Piece { tile: 0, ink: :yellow }, wetness: wetness[2] },
    Arrival { piece: Piece { tile: 0, ink: :black }, wetness: wetness[3] },
  ])
}

// Cyan has the low byte. A smear starts at a fifth of the worst, which it reaches at 610.
test mark_of {
  [0, 250, 0, 250]      => 0x01_01_01_01
  [251, 0, 0, 0]        => 0x01_01_01_34
  [0, 385, 0, 0]        => 0x01_01_80_01
  [0, 0, 609, 610]      => 0xff_fe_01_01
  [1000, 1000, 0, 1000] => 0xff_01_ff_ff
}

test "a sheet counts its tiles and its smeared ones, and is full with the last" {
  var sheet = Sheet(3)
  for (cell, mark) in [(2, mark_of([0; 4])), (0, mark_of([900; 4])), (1, mark_of([250; 4]))] {
    expect not sheet.is_full()
    sheet.paste(cell, mark)
  }

  expect sheet.is_full() and (sheet.pasted, sheet.smeared) == (3, 1)
  expect sheet.marks == [0xff_ff_ff_ff, crisp, crisp]
}

test "a smear is drawn in the ink that made it" {
  expect smear_of(0x01_01_01_01).length() < 0.001
  for ink in Ink.all {
    mark: Mark = 0x01_01_01_01 | (u32(0xff) << (8 * Int(ink)))
    expect Ink.all.filter(other => is_smeared(mark, other)) == [ink]
    expect (smear_of(mark) - separation.only(ink)).length() < 0.001
  }
}
