// The sheet on which a poster's tiles are pasted. It has a mark for each cell of the picture.
import shading { Rgba, Vec4, vec4 }
import ./pieces { Ink }
import ./press { Arrival }
import ./trip { dry_enough }

// A mark has a byte for each ink, so that a whole sheet is quick to send to the GPU. The byte is 0
// on bare paper, 1 where the ink is crisp, and more where it's smeared.
pub type Mark = u32
pub const blank: Mark = 0
const crisp: Mark = 0x01_01_01_01

// `pasted` counts the filled cells, and `smeared` those of them that had a wet piece.
pub type Sheet {
  pub readonly marks: List<Mark>,
  pub readonly pasted: Int = 0,
  pub readonly smeared: Int = 0,
}
  claim @pasted == @marks.count(mark => mark != blank)
  claim @smeared == @marks.count(mark => mark != blank and mark != crisp)

  claim every method { has_lost_only_smears(old @marks, @marks) }

// Nothing is ever pasted over a tile, and only a smeared one comes off again.
pub spec fn has_lost_only_smears(before: [Mark], after: [Mark]) -> Bool {
  after.size == before.size and every cell, mark in before {
    mark == blank or after[cell] == mark or (mark != crisp and after[cell] == blank)
  }
}

pub fn Sheet.new(cell_count: Size) -> Sheet {
  claim result.marks.size == cell_count and every mark in result.marks { mark == blank }

  Sheet { marks: List.filled(cell_count, blank) }
}

pub fn Sheet.is_full(self) -> Bool {
  claim result == every mark in @marks { mark != blank }

  @pasted == @marks.size
}

pub fn Sheet.paste(edit self, cell: Int, mark: Mark) {
  proved require 0 <= cell < @marks.size and @marks[cell] == blank and mark != blank
  claim never panics
  claim @marks == (old @marks).with_item_at(cell, mark)

  @marks[cell] = mark
  @pasted += 1
  if mark != crisp { @smeared += 1 }
}

pub fn Sheet.pull(edit self, cell: Int) {
  proved require 0 <= cell < @marks.size and has_smear(@marks[cell])
  claim @marks == (old @marks).with_item_at(cell, blank)
  claim @pasted == old @pasted - 1 and @smeared == old @smeared - 1

  @marks[cell] = blank
  @pasted -= 1
  @smeared -= 1
}

pub fn has_smear(mark: Mark) -> Bool { mark != blank and mark != crisp }

// The mark that a tile leaves, given the pieces that it was printed with.
pub fn mark_for(used: [Arrival?; 4]) -> Mark {
  proved require every ink: Ink { used[Int(ink)] is not none }
  claim never panics
  claim result != blank

  // An ink is smeared just when its own piece was too wet, and a tile when any of its inks is.
  claim every ink: Ink { is_smeared(result, ink) == was_too_wet(used[Int(ink)]) }
  claim (result != crisp) == any ink: Ink { was_too_wet(used[Int(ink)]) }

  byte_for(used[0])
    + byte_for(used[1]) * 0x100
    + byte_for(used[2]) * 0x1_0000
    + byte_for(used[3]) * 0x100_0000
}

spec fn was_too_wet(shelf: Arrival?) -> Bool {
  shelf is some(arrival) and arrival.wetness > dry_enough
}

// Even a piece that's only just too wet gets a fifth of the worst smear, so that it can be seen.
fn byte_for(shelf: Arrival?) -> u32 {
  proved require shelf is not none
  claim 1 <= result <= 255 and (result > 1) == was_too_wet(shelf)

  arrival = shelf else panic("a printed tile has all four pieces")
  if arrival.wetness <= dry_enough { return 1 }
  share = min(90 + arrival.wetness - dry_enough, 450)
  u32(1 + (share * 254 + 225) / 450)
}

pub fn is_smeared(mark: Mark, ink: Ink) -> Bool { u8.wrap(mark >> (8 * Int(ink))) > 1 }

// How badly each ink is smeared, from 0 to 1. The poster's shader unpacks each mark with this.
pub fn smear_of(mark: Mark) -> Vec4 {
  bytes = Rgba.from_bytes(mark)
  ((vec4(bytes.r, bytes.g, bytes.b, bytes.a) * 255 - 1) / 254).max(Vec4.zero())
}
