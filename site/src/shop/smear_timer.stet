// The timer behind "Smearing", which a belt's card says for a while after its ink has smeared a
// tile.
import ../rules/pieces { Ink }
import ../rules/sheet { Mark, is_smeared }
import ../rules/trip { ticks_per_second }

const warning_ticks = 3 * ticks_per_second

// It has the tick of each ink's last smear, in the order of `Ink.all`.
pub type SmearTimer { last_smeared_at: [Int?; 4] }

pub fn SmearTimer.new() -> SmearTimer { SmearTimer { last_smeared_at: [none; 4] } }

// A tile has just landed, and left this mark.
pub fn SmearTimer.note(edit self, mark: Mark, now: Int) {
  for ink in Ink.all {
    if is_smeared(mark, ink) { @last_smeared_at[Int(ink)] = now }
  }
}

pub fn SmearTimer.is_running(self, ink: Ink, now: Int) -> Bool {
  @last_smeared_at[Int(ink)] is some(tick) and now - tick < warning_ticks
}
