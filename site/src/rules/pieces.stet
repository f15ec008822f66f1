// A tile of the picture divides into four pieces, one for each ink.

pub table Ink | label: Str {
  cyan        | "Cyan"
  magenta     | "Magenta"
  yellow      | "Yellow"
  black       | "Black"
}

// Tiles are numbered from 0, in the order in which they pass the gate.
pub data Piece { tile: Int, ink: Ink }

// A piece that's solid with fresh ink is this wet, and a dry one is 0.
pub const soaked = 1000
pub type Wetness = Int where 0 <= it <= soaked
