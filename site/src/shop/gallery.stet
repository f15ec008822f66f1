// The last few posters that were finished, which hang in a corner of the floor.
import shading { vec2 }
import ../art/artwork
import ../rules/sheet { Mark }
import ./job { Job }
import ./plan { Area }

pub const hooks = 4

pub data Poster { edition: Size, marks: List<Mark>, smeared: Int, seconds: Int }

pub fn Poster.of(job: Job) -> Poster {
  Poster {
    edition: job.edition,
    marks: job.sheet.marks,
    smeared: job.sheet.smeared,
    seconds: job.seconds(),
  }
}

// Once every hook is taken, a new poster replaces the oldest.
pub fn hook_for(edition: Size) -> Area {
  hook = edition % hooks
  Area {
    top_left: vec2(3.5 + F32(hook % 2) * 13.5, 77 + F32(hook / 2) * 18.5),
    size: artwork.size * 0.135,
  }
}
