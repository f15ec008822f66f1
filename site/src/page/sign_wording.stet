// The signs that stand on the floor: what each says, and where it would like to be.
import shading { Vec2, vec2 }
import ../rules/pieces { Ink, Piece }
import ../shop/gallery { Poster }
import ../shop/job { Job }
import ../shop/plan
import ../shop/shop { Shop }
import ./readouts { minutes_and_seconds }

// Signs get their places in this order. One may stand as far as `reach` from its own spot, in the
// floor's units. Beyond that it's shortened, and then it's left out, unless it has to stay.
pub table Kind | look: Literal | reach: F32 | must_stay: Bool {
  gate         | "stacked"     | 10         | true
  rack         | ""            | 10         | true
  bin          | "plaque"      | 10         | true
  parrot       | "squawk"      | 30         | true
  label        | ""            | 5          | false
  caption      | "caption"     | 5          | false
  story        | ""            | 30         | false
}

// The wordings get shorter.
pub data Sign { kind: Kind, at: Vec2, wordings: List<Text> }

// What's written under each poster in the gallery.
pub type Captions = times_and_smears | times_only

pub fn all(shop: Shop, captions: Captions, is_wide: Bool) -> List<Sign> {
  var signs: List<Sign> = [
    Sign { kind: :label, at: plan.original.center() - vec2(0, 16.5), wordings: ["Original"] },
    Sign { kind: :gate, at: plan.gate + vec2(-7.6, -6.4), wordings: [state_of_gate(shop)] },
  ]

  if shop.job.followed < shop.job.line.tile_count {
    wordings: List<Text> = [story_of_followed(shop.job), name_of(shop.job.followed)]
    signs.push(Sign { kind: :story, at: vec2(66, 3), wordings })
  }

  above_rack = plan.rack(0).center() - vec2(0, 3.4)
  signs.push(Sign { kind: :label, at: plan.press - vec2(0, 11), wordings: ["Press"] })
  signs.push(Sign { kind: :rack, at: above_rack, wordings: [state_of_rack(shop, is_wide)] })
  if not shop.job.ledger.bin.is_empty() {
    at = plan.bin.center() + vec2(-1, plan.bin.size.y / 2 + 2.4)
    signs.push(Sign {
      kind: :bin,
      at,
      wordings: ["Spoiled: {shop.job.ledger.bin.size.with_commas()}"],
    })
  }

  if shop.parrot.burdened() is some(ink) {
    wordings: List<Text> = [
      "The parrot is on the {ink.name} belt. Shoo it!",
      "Shoo the parrot!",
      "Shoo!",
    ]
    signs.push(Sign { kind: :parrot, at: shop.parrot.at - vec2(0, 10), wordings })
  }

  if shop.gallery.is_empty() {
    signs.push(Sign { kind: :label, at: vec2(15.3, 93), wordings: ["Finished posters", "Posters"] })
  }

  for finished in shop.gallery {
    at = gallery.hook_for(finished.edition).center() + vec2(0, 9.3)
    signs.push(Sign { kind: :caption, at, wordings: [caption_for(finished, captions)] })
  }

  signs
}

fn caption_for(finished: Poster, captions: Captions) -> Text {
  time = minutes_and_seconds(finished.seconds)
  if captions == :times_only { return time }
  if finished.smeared == 0 {
    "{time}\nclean"
  } else {
    "{time}\n{finished.smeared.with_commas()} smeared"
  }
}

fn state_of_gate(shop: Shop) -> Text {
  if shop.job.ledger.queued(0) is none { return "All sent" }
  if shop.gate_opening > 0.5 { "Gate open" } else { "Gate shut" }
}

fn state_of_rack(shop: Shop, is_wide: Bool) -> Text {
  (reserved, size) = (shop.job.line.press.reserved(), shop.rack_size)
  if reserved > size { return "Rack: emptying to {size.with_commas()}" }
  count = "Rack: {reserved.with_commas()} of {size.with_commas()}"
  if is_wide { "{count} reserved" } else { count }
}

fn name_of(tile: Int) -> Text { "Tile {(tile + 1).with_commas()}" }

fn story_of_followed(job: Job) -> Text {
  tile = job.followed
  name = name_of(tile)
  if tile == job.line.released() { return "{name} is at the gate" }
  missing = Ink.all.filter(ink => job.line.press.awaits(Piece { tile, ink })).map(ink => ink.name)
  match missing {
    [] => "{name} has all four pieces"
    [only] => "{name} is waiting for {only}"
    [first, second] => "{name} is waiting for {first} and {second}"
    [first, second, third] => "{name} is waiting for {first}, {second} and {third}"
    else => "{name} has a bay, and is on its way"
  }
}
