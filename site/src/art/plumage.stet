// Each edition of the poster shows another kind of macaw.
import shading { Rgb, srgb }

pub table Species | label: Str {
  scarlet         | "Scarlet macaw"
  blue_and_gold   | "Blue-and-gold macaw"
  great_green     | "Great green macaw"
  hyacinth        | "Hyacinth macaw"
}

pub fn of_edition(edition: Size) -> Species { Species.all[edition % Species.all.size] }

// `coverts` are the band of feathers across the wing, between its shoulder and its long flights.
pub data Plumage {
  crown: Rgb,
  back: Rgb,
  breast: Rgb,
  coverts: Rgb,
  covert_tips: Rgb,
  flights: Rgb,
  tail: Rgb,
  face: Rgb,
  beak: Rgb,
  sky: Rgb,
  horizon: Rgb,
  sun: Rgb,
}

pub fn Species.plumage(self) -> Plumage {
  match self {
    :scarlet => Plumage {
      crown: srgb(0xf8402a),
      back: srgb(0xe01e26),
      breast: srgb(0xf5452a),
      coverts: srgb(0xffd21c),
      covert_tips: srgb(0x58b43c),
      flights: srgb(0x1272d6),
      tail: srgb(0xe8242a),
      face: srgb(0xfff4ea),
      beak: srgb(0xf8e8cc),
      sky: srgb(0x08a0b4),
      horizon: srgb(0x8cf0d4),
      sun: srgb(0xffdc50),
    }
    :blue_and_gold => Plumage {
      crown: srgb(0x4cbc50),
      back: srgb(0x0c94dc),
      breast: srgb(0xffb80c),
      coverts: srgb(0x14a8e4),
      covert_tips: srgb(0x68d4ec),
      flights: srgb(0x1660c4),
      tail: srgb(0x1484d8),
      face: srgb(0xfff8f0),
      beak: srgb(0x3a3844),
      sky: srgb(0xec3c80),
      horizon: srgb(0xffb878),
      sun: srgb(0xffecc0),
    }
    :great_green => Plumage {
      crown: srgb(0xf03028),
      back: srgb(0x58b428),
      breast: srgb(0xa4d42c),
      coverts: srgb(0xc8d424),
      covert_tips: srgb(0x38a848),
      flights: srgb(0x14a4d4),
      tail: srgb(0xe84c28),
      face: srgb(0xffe4dc),
      beak: srgb(0x484450),
      sky: srgb(0x38247c),
      horizon: srgb(0xe868a0),
      sun: srgb(0xffd8c4),
    }
    :hyacinth => Plumage {
      crown: srgb(0x3c80e8),
      back: srgb(0x2450c4),
      breast: srgb(0x3474e0),
      coverts: srgb(0x3468dc),
      covert_tips: srgb(0x70a8f4),
      flights: srgb(0x2c38a4),
      tail: srgb(0x3048bc),
      face: srgb(0xffd414),
      beak: srgb(0x34323c),
      sky: srgb(0xfc7c1c),
      horizon: srgb(0xffe070),
      sun: srgb(0xfff8e0),
    }
  }
}
