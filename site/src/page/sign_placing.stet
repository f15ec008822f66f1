// Decides where on the canvas each sign goes, and which of its wordings there's room for.
import shading { Vec2, vec2 }
import ../scene/intake
import ../scene/poster
import ../shop/plan { Area }
import ../shop/shop { Shop }
import ./free_space { FreeSpace, Rect }
import ./sign_wording { Kind, Sign }
import ./viewpoint { Viewpoint }

// `number` is the sign's place in the order in which they're read.
pub data Placed { key number: Int, kind: Kind, text: Text, rect: Rect }

// A canvas that's narrower than this, in CSS pixels, is a phone's.
const wide = 768.0

// `measure` gives the width and height that a sign would have, in CSS pixels.
pub fn arrange(
  shop: Shop,
  viewpoint: Viewpoint,
  measure: fn(Kind, Str) -> (Int, Int),
) -> List<Placed> {
  // The captions are shortened together, or one poster's smears could crowd out another's time.
  is_wide = viewpoint.width >= wide
  placed = place_all(sign_wording.all(shop, :times_and_smears, is_wide), shop, viewpoint, measure)
  if placed.count(sign => sign.kind == :caption) == shop.gallery.size { return placed }
  place_all(sign_wording.all(shop, :times_only, is_wide), shop, viewpoint, measure)
}

// Each kind gets its places in turn. They're returned in the order in which they're read.
fn place_all(
  signs: [Sign],
  shop: Shop,
  viewpoint: Viewpoint,
  measure: fn(Kind, Str) -> (Int, Int),
) -> List<Placed> {
  var space = space_for(shop, viewpoint), placed = List<Placed>()
  for kind in Kind.all {
    for number, sign in signs {
      if sign.kind == kind
          and place_one(sign, edit space, viewpoint, measure) is some((text, rect)) {
        placed.push(Placed { number, kind, text, rect })
      }
    }
  }

  placed.sorted_by(sign => sign.number)
}

// A reach that's larger than any canvas.
const anywhere = 1_000_000

// Finds the longest wording that there's room for within the sign's reach. Failing that, a sign
// that must stay has its shortest, in the nearest free place however far off.
fn place_one(
  sign: Sign,
  edit space: FreeSpace,
  viewpoint: Viewpoint,
  measure: fn(Kind, Str) -> (Int, Int),
) -> (Text, Rect)? {
  reach = whole(viewpoint.place_of(vec2(sign.kind.reach, 0)).0 - viewpoint.place_of(Vec2.zero()).0)
  last = sign.wordings.size - 1
  for text in sign.wordings[..last] {
    wanted = rect_around(sign.at, measure(sign.kind, text), viewpoint)
    if space.place(wanted, reach) is some(rect) { return (text, rect) }
  }

  shortest = sign.wordings[last]
  wanted = rect_around(sign.at, measure(sign.kind, shortest), viewpoint)
  (shortest, try space.place(wanted, if sign.kind.must_stay { anywhere } else { reach }))
}

fn rect_around(middle: Vec2, size: (Int, Int), viewpoint: Viewpoint) -> Rect {
  (x, y) = viewpoint.place_of(middle)
  (width, height) = size
  (left, top) = (whole(x - F64(width) / 2.0), whole(y - F64(height) / 2.0))
  Rect { left, top, right: left + width, bottom: top + height }
}

// Close up, the shop runs past the canvas's edges, and its signs go with it.
fn space_for(shop: Shop, viewpoint: Viewpoint) -> FreeSpace {
  stage = rect_of(viewpoint.stage(), viewpoint)
  bounds = Rect {
    left: min(stage.left, 0),
    top: min(stage.top, 0),
    right: max(stage.right, whole(viewpoint.width)),
    bottom: max(stage.bottom, whole(viewpoint.height)),
  }

  lamps = Area { top_left: intake.lamp, size: (plan.gate - intake.lamp) * 2 }
  var keep_clear: List<Area> = [lamps.grown(2.2), viewpoint.poster().grown(poster.margin)]
  if shop.parrot.burdened() is not none {
    keep_clear.push(Area { top_left: shop.parrot.at, size: Vec2.zero() }.grown(4))
  }

  FreeSpace(bounds, keep_clear.map(area => rect_of(area, viewpoint)))
}

fn rect_of(area: Area, viewpoint: Viewpoint) -> Rect {
  (left, top) = viewpoint.place_of(area.top_left)
  (right, bottom) = viewpoint.place_of(area.top_left + area.size)
  Rect { left: whole(left), top: whole(top), right: whole(right), bottom: whole(bottom) }
}

fn whole(pixels: F64) -> Int { pixels.round().to_int_clamped() }
